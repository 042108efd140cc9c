.worktable {
  display: grid;
  grid-template-columns: minmax(0, calc(100dvh - 1.5rem)) clamp(24rem, 41vw, 33rem);
  justify-content: center;
  align-content: start;
  align-items: start;
  gap: clamp(1rem, 2.5vw, 3rem);
  box-sizing: border-box;
  min-height: 100dvh;
  padding: 0.75rem 1.25rem;
  overflow-x: clip;
}

/* The hoop stays in sight while the rest scrolls, since every control draws on it. */
.stand { position: sticky; top: 0.75rem }

.news { display: grid; grid-template-columns: minmax(0, 1fr); gap: 0.7rem }

/* In a narrow window there's one column, which scrolls under the stand. */
@media (max-width: 860px) and (orientation: portrait), (max-width: 640px) {
  :global(:root) {
    /* The hoop takes less than half of the window, or its width if that's smaller. */
    --largest-hoop: 46dvh;
    --tallest-stand: calc(var(--largest-hoop) + 1dvh); /* This allows for the seam under it. */
    --room-under-stand: calc(100dvh - var(--tallest-stand));
  }

  /* Whatever is scrolled into view stops below the stand. */
  :global(:root:has(.panel)) { scroll-padding-top: min(100vw, var(--tallest-stand)) }

  .worktable { display: block; padding: 0 0.75rem 1rem }

  /* The hoop is as wide as the padding leaves it. It shrinks if a result needs more room, and
     worktable.stet measures that as --result-height, which is otherwise 0. */
  .stand {
    --room-over-result: calc(100dvh - var(--result-height) - 0.5rem);
    top: 0;
    z-index: 1;
    margin: 0 -0.75rem 0.6rem;
    padding-inline: max(0px, 50vw - min(var(--largest-hoop), var(--room-over-result)) / 2);
    background: var(--linen);
    border-bottom: 1.5px dashed var(--seam);
  }

  .in-lobby { position: static }

  /* Such a result may then go higher, by as much as it overflowed. */
  .news { scroll-margin-top: min(0px, var(--room-under-stand) - var(--result-height)) }
}
