/* The board is as large as it can be without making the page scroll. */
main {
  --board-width: max(560px, (100dvh - 196px) * 1000 / 640);

  display: grid;
  grid-template-columns: minmax(0, var(--board-width)) 284px;
  justify-content: center;
  gap: 10px 20px;
  padding: 12px 16px;
}

.stage, aside { display: flex; flex-direction: column; gap: 10px; min-width: 0; }
aside { gap: 14px; }
.actions { display: grid; gap: 14px 8px; outline: none; }

/* On an upright screen, the desert is turned (state/camera.stet), and the rest goes under it. */
@media (orientation: portrait) {
  main { grid-template-columns: minmax(0, max(340px, (100dvh - 220px) * 640 / 1000)); padding: 8px 10px; }
  .stage, aside { display: contents; }
  .stage :global(.timeline), aside :global(:is(.results, .tile-box)) { order: 1; }

  /* A borrowed run's notice shares a row with Push, so both fit and the desert doesn't move. */
  .actions:has(:global(.borrowed)) { grid-template-columns: 80px minmax(0, 1fr); }
  .actions:has(:global(.borrowed)) :global(.push) { flex-direction: column; height: auto; padding: 0; white-space: normal; }
  .actions:has(:global(.borrowed)) :global(.paired) { grid-template: minmax(0, 1fr) 40px / minmax(0, 1fr); }
  .actions:has(:global(.borrowed)) :global(.paired button) { min-height: 0; padding: 0; font-size: 1rem; line-height: 1.1; }
  .actions:has(:global(.borrowed)) :global(.paired svg) { display: none; }
  main:has(:global(.borrowed)) :global(.coach) { order: 1; }
}
