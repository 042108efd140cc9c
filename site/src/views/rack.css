section { display: grid; gap: 0.35rem }
header { display: flex; align-items: baseline; justify-content: space-between; column-gap: 0.6rem }
h2 { white-space: nowrap }
.hopeless { color: var(--madder) }

.shelf { display: grid; grid-auto-flow: column; grid-auto-columns: minmax(0, 1fr); gap: 0.35rem }

.comb, .slot, .face-down {
  position: relative;
  display: flex;
  flex-direction: column;
  align-items: center;
  justify-content: center;
  gap: 0.15rem;
  min-height: 4.6rem;
  padding: 0.25rem 0.1rem;
  border-radius: var(--radius);
  font-size: 0.78rem;
  line-height: 1.1;
  text-align: center;
  white-space: normal;
  transition: background 0.15s, box-shadow 0.15s;
}

.slot { border: 1.5px dashed var(--seam); color: var(--faded) }

.comb {
  border: 1.5px solid var(--seam);
  color: var(--ink);
  background: var(--paper);
  box-shadow: 0 1px 2px #3c250f26;
}

/* The back of the cloth, which looks the same whatever is on the front. */
.face-down {
  color: var(--paper);
  font-size: 1rem;
  background: repeating-linear-gradient(45deg, #ffffff12 0 2px, transparent 2px 7px), var(--indigo);
}

.face-down:hover { background-color: #2a3150 }

button.comb:hover, .inviting { border-color: var(--ink) }
.inviting:hover { background: var(--chalk) }
.comb[aria-pressed="true"] { background: var(--chalk); box-shadow: 0 0 0 2px var(--ink) }

svg { flex: none; width: var(--swatch, 2.8rem); aspect-ratio: 1 }
.caption span { white-space: nowrap }

.call { height: auto; padding-inline: 0.3rem; line-height: 1.15; white-space: normal }

.ordinal { position: absolute; top: 0.25rem; left: 0.4rem; font-size: 1rem; font-weight: 700 }

@media (max-width: 1180px) {
  header { flex-direction: column }
  .caption span { display: block }
}

@media (max-width: 480px) {
  svg { width: 2.2rem }
  .comb, .slot { min-height: 3.9rem; font-size: 0.72rem }
  .face-down { min-height: 3.9rem }
}
