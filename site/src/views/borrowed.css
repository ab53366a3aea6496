.borrowed {
  display: flex;
  flex-wrap: wrap;
  gap: 6px;
  padding: 8px 10px 10px;
  border: 1px solid var(--gold);
  border-radius: 14px;
  background: var(--card);
}

p { width: 100%; margin: 0; font-size: 0.85rem; }
strong { display: block; color: var(--gold); }
button { flex: auto; padding-inline: 6px; }

/* On a phone the buttons share one row, which is all that app.css leaves room for. */
@media (orientation: portrait) {
  .borrowed { display: grid; grid-template-columns: auto auto; }
  p { grid-column: 1 / -1; line-height: 1.3; }
  button { font-size: 0.875rem; line-height: 1; white-space: normal; }
}
