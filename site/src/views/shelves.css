section { display: grid; gap: 0.35rem }
header { display: flex; align-items: baseline; justify-content: space-between; column-gap: 0.6rem }
h2 { white-space: nowrap }
.hopeless { color: var(--madder) }

.shelf { display: grid; grid-auto-flow: column; grid-auto-columns: minmax(0, 1fr); gap: 0.35rem }

.tile {
  position: relative;
  display: flex;
  flex-direction: column;
  align-items: center;
  justify-content: center;
  gap: 0.15rem;
  min-height: 4.6rem;
  padding: 0.25rem 0.1rem;
  border-radius: var(--radius);
  font-size: 0.78rem;
  line-height: 1.1;
  text-align: center;
  white-space: normal;
  transition: background 0.15s, box-shadow 0.15s;
}

.comb {
  border: 1.5px solid var(--seam);
  color: var(--ink);
  background: var(--paper);
  box-shadow: 0 1px 2px #3c250f26;
}

.comb:hover { border-color: var(--ink) }
.comb[aria-pressed="true"] { background: var(--chalk); box-shadow: 0 0 0 2px var(--ink) }

/* This has to match `phone_or_tablet` in worktable.stet. */
@media (max-width: 1180px) {
  header { flex-direction: column }
}

@media (max-width: 480px) {
  .tile { min-height: 3.9rem; font-size: 0.72rem }
}
