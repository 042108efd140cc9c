.ledger { display: grid; gap: 0.2rem }

ol { margin: 0; padding: 0 }

li {
  display: flex;
  align-items: baseline;
  gap: 0.6rem;
  margin: 0;
  border-bottom: 1px dashed var(--seam);
  font-size: 0.95rem;
  line-height: 1.3;
}

li:hover { background: var(--paper) }
strong { flex: none; min-width: 3.6rem; color: var(--seat) }
.clue { flex: 1; padding-block: 0.22rem }
