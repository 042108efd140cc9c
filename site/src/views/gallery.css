.gallery { display: grid; gap: 0.5rem }

ol { display: grid; grid-template-columns: repeat(5, minmax(0, 1fr)); gap: 0.6rem; margin: 0; padding: 0 }

li {
  display: grid;
  align-content: start;
  margin: 0;
  font-size: clamp(0.7rem, 2.8vw, 0.88rem);
  line-height: 1.25;
  text-align: center;
  overflow-wrap: anywhere;
}

svg {
  box-sizing: border-box;
  width: 100%;
  margin-bottom: 0.35rem;
  border: 4px solid #d4a468;
  border-radius: 50%;
  background: var(--paper);
  box-shadow: 0 0 0 1px #9a6c36, 2px 3px 6px #3c250f55;
}

.taker { color: var(--seat) }
