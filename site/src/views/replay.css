.replay { display: grid; gap: 0.5rem; --swatch: 4.2rem }

ol {
  display: grid;
  grid-auto-flow: column;
  grid-auto-columns: minmax(0, 1fr);
  gap: 0.35rem;
  margin: 0;
  padding: 0;
}

li {
  display: grid;
  justify-items: center;
  align-content: start;
  gap: 0.25rem;
  margin: 0;
  padding: 0.6rem 0.2rem;
  border: 1.5px solid var(--seam);
  border-radius: var(--radius);
  background: var(--paper);
  font-size: 0.88rem;
  line-height: 1.15;
  text-align: center;
  transition: background 0.2s;
}

li[aria-current="true"] { background: var(--chalk); border-color: var(--ink) }

label, input { width: 100%; max-width: none }

/* The last pass is undone first, so the thumb starts on the right, under that pass. */
input { direction: rtl }
