/* The board is as large as it can be without making the page scroll. */
main {
  --board-width: max(560px, (100dvh - 196px) * 1000 / 640);

  display: grid;
  grid-template-columns: minmax(0, var(--board-width)) 284px;
  justify-content: center;
  gap: 10px 20px;
  padding: 12px 16px;
}

.stage, aside { display: flex; flex-direction: column; gap: 10px; min-width: 0; }
aside { gap: 14px; }
.actions { display: grid; gap: 14px 8px; outline: none; }

/* On an upright screen, the desert is turned (state/camera.stet), and the rest goes under it. */
@media (orientation: portrait) {
  /* The desert gets the height that the top bar and a borrowed run's notice leave, whether or not
     that shows. top_bar.css and borrowed.css each give their own height, and phone.tests checks the
     fit. Its size doesn't follow the browser's bars as they slide away. */
  main {
    --button-height: 2rem; /* Stet's look sets this size, and the one for a finger below. */
    --spacing-height: 2.25rem; /* The padding at the top and the foot, and two gaps between rows. */
    --spare-height: 0.75rem; /* With the foot's padding, a fourth line of the notice in a wide font. */
    --board-height: calc(
      100svh - var(--top-bar-height) - var(--notice-height) - var(--spacing-height) - var(--spare-height)
    );
    --board-width: max(200px, var(--board-height) * 640 / 1000);

    grid-template-columns: minmax(0, max(400px, var(--board-width)));
    padding: 8px 10px;
  }

  .stage, aside { display: contents; }
  .stage :global(.board) { justify-self: center; width: min(100%, var(--board-width)); }
  .stage :global(.timeline), aside :global(:is(.results, .tile-box)) { order: 1; }

  /* The notice shares a row with Push, right under the desert, so the coach goes below them. */
  .has-notice .actions { grid-template-columns: auto minmax(0, 1fr); }
  .has-notice :global(.coach) { order: 1; }
}

@media (orientation: portrait) and (pointer: coarse) {
  main { --button-height: 2.75rem; }
}
