svg { flex: none; width: var(--swatch, 2.8rem); aspect-ratio: 1 }
.caption span { white-space: nowrap }

/* This has to match `phone_or_tablet` in worktable.stet. */
@media (max-width: 1180px) {
  .caption span { display: block }
}

@media (max-width: 480px) {
  svg { width: 2.2rem }
}
