.ledger { display: grid; gap: 0.2rem }

ol { margin: 0; padding: 0 }

/* "Look again" goes under the mark, since a phone has no room for them side by side. */
li {
  display: grid;
  grid-template: "name clue mark" auto "name clue link" 1fr / auto 1fr auto;
  align-items: baseline;
  column-gap: 0.6rem;
  margin: 0;
  border-bottom: 1px dashed var(--seam);
  font-size: 0.95rem;
  line-height: 1.3;
}

li:hover { background: var(--paper) }
strong { grid-area: name; min-width: 3.6rem; color: var(--seat) }
.clue { grid-area: clue; padding-block: 0.22rem }
.link { grid-area: link; justify-self: end; margin-block: 0.22rem }

.mark {
  grid-area: mark;
  justify-self: end;
  color: #1d6232;
  font-size: 0.85rem;
  font-weight: 700;
  white-space: nowrap;
}

.mark:empty { display: none }

/* The clear border shows when the device forces its own colors. */
.misfit {
  padding: 0.05rem 0.45rem;
  border: 1px solid transparent;
  border-radius: 1rem;
  color: #fff;
  background: var(--madder);
}
