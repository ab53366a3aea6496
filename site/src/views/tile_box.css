.tile-box { display: grid; gap: 8px; padding: 12px 14px; border-radius: 14px; background: var(--card); }
h2 { margin: 0; font-size: 1.1rem; }
.down { color: var(--gold); }
.up { color: var(--early); }
.boxed { color: var(--foreground); }

/* The mask cuts the bar into a row of tiles. */
.bar { display: flex; height: 20px; mask: repeating-linear-gradient(90deg, #000 0 4px, #0000 4px 6px); }
.bar span { background: currentColor; }

dl { display: grid; grid-template-columns: repeat(3, 1fr); margin: 0; }
dt { color: var(--muted-foreground); font-size: 0.8rem; }
dd { margin: 0; color: inherit; font-size: 1.3rem; font-weight: 700; font-variant-numeric: tabular-nums; }
