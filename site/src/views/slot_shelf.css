.slot:not(.comb) { border: 1.5px dashed var(--seam); color: var(--faded) }
.slot.inviting { border-color: var(--ink) }
.inviting:hover { background: var(--chalk) }

.ordinal { position: absolute; top: 0.25rem; left: 0.4rem; font-size: 1rem; font-weight: 700 }

.call { height: auto; padding-inline: 0.3rem; line-height: 1.15; white-space: normal }
