/* The board is as large as it can be without making the page scroll. */
main {
  --board-width: max(560px, (100dvh - 196px) * 1000 / 640);

  display: grid;
  grid-template-columns: minmax(0, var(--board-width)) 284px;
  justify-content: center;
  gap: 10px 20px;
  padding: 12px 16px;
}

.stage, aside { display: flex; flex-direction: column; gap: 10px; min-width: 0; }
aside { gap: 14px; }
.actions { display: grid; gap: 14px 8px; outline: none; }

/* On an upright screen, the desert is turned (state/camera.stet), and the rest goes under it. */
@media (orientation: portrait) {
  /* The desert gets the height that the top bar and a borrowed run's notice leave. Each of those
     has a row of buttons. Its size doesn't follow the browser's bars as they slide away. */
  main {
    --board-width: max(200px, (100svh - 9.75rem - 2 * var(--button-height)) * 640 / 1000);
    --button-height: 2rem;

    grid-template-columns: minmax(0, max(400px, var(--board-width)));
    padding: 8px 10px;
  }

  .stage, aside { display: contents; }
  .stage :global(.board) { justify-self: center; width: min(100%, var(--board-width)); }
  .stage :global(.timeline), aside :global(:is(.results, .tile-box)) { order: 1; }

  /* A borrowed run's notice shares a row with Push, so both fit and the desert doesn't move. */
  .actions:has(:global(.borrowed)) { grid-template-columns: 80px minmax(0, 1fr); }
  .actions:has(:global(.borrowed)) :global(.push) { flex-direction: column; height: auto; padding: 0; white-space: normal; }
  .actions:has(:global(.borrowed)) :global(.paired) { grid-template: minmax(0, 1fr) 44px / minmax(0, 1fr); }
  .actions:has(:global(.borrowed)) :global(.paired button) { min-height: 0; padding: 0; font-size: 1rem; line-height: 1.1; }
  .actions:has(:global(.borrowed)) :global(.paired svg) { display: none; }
  main:has(:global(.borrowed)) :global(.coach) { order: 1; }
}

@media (orientation: portrait) and (pointer: coarse) {
  main { --button-height: 2.75rem; }
}
