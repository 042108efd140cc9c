@import "stet/look";

@palette { color: #a8362a; gray: warm }

:root {
  --font-sans: "Iowan Old Style", "Palatino Linotype", Palatino, Charter, Georgia, serif;
  --font-heading: var(--font-sans);
  --font-size: 17px;
  --radius: 9px;
  --linen: #ece2ce;
  --paper: #fbf6ea;
  --ink: #2b2533;
  --faded: #655a50;
  --seam: #bfa983;
  --madder: #a8362a;
  --indigo: #1b2036;
  --chalk: #fff0a0;
}

/* Two sets of faint lines make the weave of the tablecloth. */
body, .worktable {
  color: var(--ink);
  background:
    repeating-linear-gradient(0deg, #7a5c2e0d 0 1px, transparent 1px 4px),
    repeating-linear-gradient(90deg, #7a5c2e0d 0 1px, transparent 1px 3px),
    var(--linen);
}

h1, h2, p { margin: 0 }

h2 {
  color: var(--faded);
  font-size: 0.76rem;
  font-weight: 600;
  letter-spacing: 0.1em;
  text-transform: uppercase;
}

dialog.confirm { color: var(--ink); background: var(--paper) }

dialog.confirm h2 {
  color: inherit;
  font: italic 500 1.5rem var(--font-heading);
  letter-spacing: normal;
  text-transform: none;
}

button:where(:not(.primary, .danger, .ghost, .plain, .link)) {
  color: var(--ink);
  background: #fffdf6;
  border: 1px solid var(--seam);
}

button:where(:not(.primary, .danger, .ghost, .plain, .link, :disabled):hover) {
  background: #f7e9c8;
}

.aside { color: var(--faded); font-size: 0.92rem; font-weight: 400; line-height: 1.3 }

/* A piece of pale cloth with a running stitch around its edge. */
.patch {
  padding: 0.9rem 1.05rem;
  border-radius: var(--radius);
  background: var(--paper);
  outline: 1.5px dashed var(--seam);
  outline-offset: -6px;
  box-shadow: 0 1px 3px #3c250f33;
}

.portrait { flex: none; width: var(--portrait, 2.6rem); height: var(--portrait, 2.6rem) }

.seat-0 { --seat: #b02e26 }
.seat-1 { --seat: #1c6b5e }
.seat-2 { --seat: #2d56a6 }
.seat-3 { --seat: #7a3b8f }

.worktable {
  display: grid;
  grid-template-columns: minmax(0, calc(100dvh - 1.5rem)) clamp(24rem, 41vw, 33rem);
  justify-content: center;
  align-content: start;
  align-items: start;
  gap: clamp(1rem, 2.5vw, 3rem);
  box-sizing: border-box;
  min-height: 100dvh;
  padding: 0.75rem 1.25rem;
  overflow-x: clip;
}

/* The hoop stays in sight while the rest scrolls, since every control draws on it. */
.stand { position: sticky; top: 0.75rem }

.hoop {
  position: relative;
  aspect-ratio: 1;
  border-radius: 50%;
  outline-offset: -2px; /* Any further in, and the wood of a small hoop would hide it. */
  user-select: none;
  -webkit-tap-highlight-color: transparent;
}

@media (max-width: 860px) and (orientation: portrait), (max-width: 640px) {
  :root:has(.panel) { scroll-padding-top: min(100vw, 47dvh) }
  .stand:has(+ .lobby) { position: static }

  /* If a result needs more than the room under the hoop, the hoop shrinks for it. */
  #news { scroll-margin-top: min(0px, 53dvh - var(--result-height)) }

  .worktable { display: block; padding: 0 0.75rem 1rem }

  .stand {
    top: 0;
    z-index: 1;
    margin: 0 -0.75rem 0.6rem;
    padding-inline: max(0px, 50vw - 23dvh, 50vw - (100dvh - var(--result-height) - 0.5rem) / 2);
    background: var(--linen);
    border-bottom: 1.5px dashed var(--seam);
  }
}
