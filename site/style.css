@import "stet/look";

@palette { color: #a8362a; gray: warm }

:root {
  --font-sans: "Iowan Old Style", "Palatino Linotype", Palatino, Charter, Georgia, serif;
  --font-heading: var(--font-sans);
  --font-size: 17px;
  --radius: 9px;
  --linen: #ece2ce;
  --paper: #fbf6ea;
  --ink: #2b2533;
  --faded: #655a50;
  --seam: #bfa983;
  --madder: #a8362a;
  --indigo: #1b2036;
  --chalk: #fff0a0;
}

/* Two sets of faint lines make the weave of the tablecloth. */
body, .worktable {
  color: var(--ink);
  background:
    repeating-linear-gradient(0deg, #7a5c2e0d 0 1px, transparent 1px 4px),
    repeating-linear-gradient(90deg, #7a5c2e0d 0 1px, transparent 1px 3px),
    var(--linen);
}

h1, h2, p { margin: 0 }

h2 {
  color: var(--faded);
  font-size: 0.76rem;
  font-weight: 600;
  letter-spacing: 0.1em;
  text-transform: uppercase;
}

dialog.confirm { color: var(--ink); background: var(--paper) }

dialog.confirm h2 {
  color: inherit;
  font: italic 500 1.5rem var(--font-heading);
  letter-spacing: normal;
  text-transform: none;
}

button:where(:not(.primary, .danger, .ghost, .plain, .link)) {
  color: var(--ink);
  background: #fffdf6;
  border: 1px solid var(--seam);
}

button:where(:not(.primary, .danger, .ghost, .plain, .link, :disabled):hover) {
  background: #f7e9c8;
}

.aside { color: var(--faded); font-size: 0.92rem; font-weight: 400; line-height: 1.3 }

/* A piece of pale cloth with a running stitch around its edge. */
.patch {
  padding: 0.9rem 1.05rem;
  border-radius: var(--radius);
  background: var(--paper);
  outline: 1.5px dashed var(--seam);
  outline-offset: -6px;
  box-shadow: 0 1px 3px #3c250f33;
}

.portrait { flex: none; width: var(--portrait, 2.6rem); height: var(--portrait, 2.6rem) }

.seat-0 { --seat: #b02e26 }
.seat-1 { --seat: #1c6b5e }
.seat-2 { --seat: #2d56a6 }
.seat-3 { --seat: #7a3b8f }

.hoop {
  position: relative;
  aspect-ratio: 1;
  border-radius: 50%;
  outline-offset: -2px; /* Any further in, and the wood of a small hoop would hide it. */
  user-select: none;
  -webkit-tap-highlight-color: transparent;
}
