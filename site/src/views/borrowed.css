.borrowed {
  display: flex;
  flex-wrap: wrap;
  gap: 6px;
  padding: 8px 10px 10px;
  border: 1px solid var(--gold);
  border-radius: 14px;
  background: var(--card);
}

p { width: 100%; margin: 0; font-size: 0.85rem; }
strong { display: block; color: var(--gold); }
button { flex: auto; padding-inline: 6px; }

/* On an upright screen the buttons share one row, and Push stands beside the notice (push.css). */
@media (orientation: portrait) {
  /* app.css takes this from the desert, so change it with the notice's sizes or its words. The 5rem
     is three lines of text (53px), the padding and the border (20px), and one gap (6px). */
  :global(main) { --notice-height: calc(5rem + var(--button-height)); }

  .borrowed { display: grid; grid-template-columns: auto auto; }
  p { grid-column: 1 / -1; line-height: 1.3; }
  button { font-size: 0.875rem; line-height: 1; white-space: normal; }
}
