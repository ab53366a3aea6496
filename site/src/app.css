/* The board is as large as it can be without making the page scroll. */
main {
  --board-width: max(560px, (100dvh - 196px) * 1000 / 640);

  display: grid;
  grid-template-columns: minmax(0, var(--board-width)) 284px;
  justify-content: center;
  gap: 10px 20px;
  padding: 12px 16px;
}

header { grid-column: 1 / -1; display: flex; flex-wrap: wrap; align-items: center; gap: 4px 16px; }
h1 { margin: 0 auto 0 0; font-size: 1.7rem; font-weight: 600; }
h1 em { color: var(--gold); font-weight: 400; }
.stage, aside { display: flex; flex-direction: column; gap: 10px; min-width: 0; }
aside { gap: 14px; }
