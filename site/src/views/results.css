.results { padding: 4px 14px 0; border-radius: 14px; background: var(--card); }
.results :global(table) { table-layout: fixed; }
.results :global(:is(th, td)) { width: 33%; padding: 5px 0; background: var(--card); text-align: start; }
.verdict { color: var(--tone); font-weight: 600; }
.foreseen :global(td:not(:first-child)), .foreseen .verdict { font-style: italic; font-weight: 400; }

.coin {
  display: inline-grid;
  place-items: center;
  width: 24px;
  height: 24px;
  border-radius: 50%;
  background: var(--gold);
  color: var(--primary-foreground);
  font-weight: 800;
}

.outcome { display: flex; align-items: center; gap: 8px; min-height: 44px; font-size: 0.9rem; }
.onward { width: 100%; margin-bottom: 14px; border-color: var(--gold); color: var(--gold); }
.stars, .stars span { display: inline-flex; color: #7d6f93; }
.stars .earned { color: var(--gold); }
.earned :global(svg) { fill: currentColor; }
