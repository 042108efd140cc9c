.lobby { display: grid; gap: 1.3rem; align-self: center; max-width: none }

h1 { font-size: clamp(2rem, 3.7vw, 3.1rem); font-weight: 500; line-height: 1.05 }
h1 em { color: var(--madder) }

.pitch { font-size: 1.15rem; line-height: 1.45 }

.row button { height: 2.9rem; padding-inline: 1rem; font-size: 1.1rem }

.people { display: grid; gap: 0.5rem }
.person { display: flex; align-items: center; gap: 0.6rem; color: var(--seat) }
.person input { flex: 1; min-width: 0; width: 0; color: var(--ink) }

.rivals { display: grid; grid-template-columns: repeat(3, 1fr); gap: 0.5rem; --portrait: 4.2rem }
.rivals :global(.portrait) { color: var(--seam) }
.rivals h2 { grid-column: 1 / -1 }

.rivals label {
  position: relative;
  display: flex;
  flex-direction: column;
  align-items: center;
  gap: 0.15rem;
  width: auto;
  padding-inline: 0.7rem;
  text-align: center;
  cursor: pointer;
}

.rivals input { position: absolute; top: 0.7rem; left: 0.7rem }
.rivals label:has(:checked) { outline-color: var(--madder) }
.rivals label:not(:has(:checked)) { background: none; box-shadow: none }
.rivals label:has(:disabled) { cursor: not-allowed }

.turns { display: flex; flex-wrap: wrap; align-items: center; gap: 0 0.5rem }
