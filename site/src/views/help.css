.help { width: min(40rem, 100vw - 1.5rem); max-width: none; color: var(--ink); background: var(--paper) }

h3 { margin: 0 0 0.5rem; font-size: 1.5rem; font-weight: 500; font-style: italic; outline: none }

dl { display: grid; grid-template-columns: auto 1fr; gap: 0.6rem 1rem; margin: 1rem 0 }
dt { color: var(--madder); font-weight: 700; white-space: nowrap }
dt, dd { margin: 0; line-height: 1.35 }
