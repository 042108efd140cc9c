.panel, .tray { display: grid; grid-template-columns: minmax(0, 1fr); gap: 0.7rem }

header { display: flex; align-items: center }
header div { flex: 1 }
h1 { font-size: 1.8rem; font-weight: 500; font-style: italic; line-height: 1.15 }

.rounds { flex-wrap: wrap; gap: 0.3rem; margin: 0; border: none; box-shadow: none }

.rounds :global([role="tab"]) {
  flex: auto;
  padding-inline: 0.2rem;
  border-radius: var(--radius);
  box-shadow: none;
  font-size: clamp(0.68rem, 3.3vw, 1rem);
}

.rounds :global([aria-selected="true"]) { background: var(--chalk); border-color: var(--ink) }
.tray { margin: 0; padding: 0 }

.seats { display: flex; gap: 0.4rem; margin: 0; padding: 0 }

.seats li {
  flex: 1;
  display: grid;
  grid-template-columns: auto minmax(0, 1fr);
  align-items: center;
  column-gap: 0.45rem;
  min-width: 0;
  margin: 0;
  padding: 0.3rem 0.4rem;
  border-bottom: 3px solid transparent;
  border-radius: var(--radius) var(--radius) 0 0;
  color: var(--seat);
  line-height: 1.15;
  transition: background 0.3s, border-color 0.3s;
}

.seats li[aria-current="true"] { background: var(--paper); border-color: var(--seat) }
.seats :global(.portrait) { grid-row: span 2 }
.name { overflow: hidden; text-overflow: ellipsis; white-space: nowrap; font-size: 0.95rem }
.standing { display: flex; flex-wrap: wrap; align-items: baseline; column-gap: 0.25rem }
.score { font-size: 1.25rem }
.comber { font-size: 0.72rem; font-style: italic }

/* This has to match `phone_or_tablet` in worktable.stet. */
@media (max-width: 1180px) {
  .seats { gap: 0.1rem; --portrait: 1.8rem }
  .seats li { column-gap: 0.25rem; padding-inline: 0.2rem }
  h1 { font-size: 1.4rem }
}
