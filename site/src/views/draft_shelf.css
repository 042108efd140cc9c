/* The back of the cloth, which looks the same whatever is on the front. */
.tile.face-down {
  color: var(--paper);
  font-size: 1rem;
  background: repeating-linear-gradient(45deg, #ffffff12 0 2px, transparent 2px 7px), var(--indigo);
}

.tile.face-down:hover { background-color: #2a3150 }
