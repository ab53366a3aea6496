.coach { display: flex; align-items: center; gap: 10px; min-height: 30px; margin: 0; padding: 0 6px; font-size: 1rem; }
.coach :global(svg) { flex: none; color: var(--gold); }
