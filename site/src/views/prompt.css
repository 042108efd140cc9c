/* Its height is steady, so that the rack doesn't move under the pointer as the turns go by. */
.prompt { display: grid; align-content: space-between; gap: 0.45rem; min-height: 7.8rem }

h3 { margin: 0; font-size: 1.25rem; line-height: 1.25 }
h3, p { overflow-wrap: anywhere }

.outcome { color: var(--madder); font-size: 1.5rem }

.row { --gap: 0.4rem }

.banter {
  flex: 1;
  display: flex;
  align-items: center;
  gap: 0.4rem;
  color: var(--seat);
  font-style: italic;
  line-height: 1.1;
  --portrait: 2rem;
}

/* This has to match `phone_or_tablet` in worktable.stet. */
@media (max-width: 1180px) {
  .prompt { font-size: 0.86rem; min-height: 7.4rem }
  .row { --gap: 0.25rem }
  button { padding-inline: 0.35rem; font-size: 0.86rem }
}
