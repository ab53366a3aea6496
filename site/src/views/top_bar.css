header { grid-column: 1 / -1; display: flex; flex-wrap: wrap; align-items: center; gap: 4px 16px; }
h1 { margin: 0 auto 0 0; font-size: 1.7rem; font-weight: 600; }
h1 em { color: var(--gold); font-weight: 400; }
.buttons { display: flex; align-items: center; gap: 2px; }

@media (max-width: 600px), (orientation: portrait) {
  header { justify-content: space-between; }
  h1 { width: 100%; font-size: 1.3rem; }
}

/* app.css takes this from the desert, so change it with the bar's sizes. The 1.75rem is the title's
   line (23px) and the gap under it (4px). The picker and the buttons have to share the next row. */
@media (orientation: portrait) {
  :global(main) { --top-bar-height: calc(1.75rem + var(--button-height)); }
}
