@import "stet/look";

@palette { color: #a8362a; gray: warm }

:root {
  --font-sans: "Iowan Old Style", "Palatino Linotype", Palatino, Charter, Georgia, serif;
  --font-heading: var(--font-sans);
  --font-size: 17px;
  --radius: 9px;
  --linen: #ece2ce;
  --paper: #fbf6ea;
  --ink: #2b2533;
  --faded: #655a50;
  --seam: #bfa983;
  --madder: #a8362a;
  --indigo: #1b2036;
  --chalk: #ffe45e;
}

/* Two sets of faint lines make the weave of the tablecloth. */
body {
  color: var(--ink);
  background:
    repeating-linear-gradient(0deg, #7a5c2e0d 0 1px, transparent 1px 4px),
    repeating-linear-gradient(90deg, #7a5c2e0d 0 1px, transparent 1px 3px),
    var(--linen);
}

h1, h2, p { margin: 0 }

.worktable {
  display: grid;
  grid-template-columns: minmax(0, calc(100dvh - 1.5rem)) minmax(26rem, 33rem);
  justify-content: center;
  align-items: start;
  gap: clamp(1rem, 2.5vw, 3rem);
  padding: 0.75rem 1.25rem;
  overflow-x: clip;
}

/* The hoop stays in sight while the rest scrolls, since every control draws on it. */
.stand { position: sticky; top: 0.75rem }

@media (max-width: 860px) and (orientation: portrait), (max-width: 640px) {
  .worktable { display: block; padding: 0 0.75rem 1rem }

  .stand {
    top: 0;
    z-index: 1;
    margin: 0 -0.75rem 0.6rem;
    padding-inline: max(0px, calc(50vw - 23dvh));
    background: var(--linen);
    border-bottom: 1.5px dashed var(--seam);
  }
}
