/* The board is as large as it can be without making the page scroll. */
main {
  --board-width: max(560px, (100dvh - 196px) * 1000 / 640);

  display: grid;
  grid-template-columns: minmax(0, var(--board-width)) 284px;
  justify-content: center;
  gap: 10px 20px;
  padding: 12px 16px;
}

.stage, aside { display: flex; flex-direction: column; gap: 10px; min-width: 0; }
aside { gap: 14px; }
