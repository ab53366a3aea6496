.picker { display: flex; align-items: center; border-radius: var(--radius); background: var(--card); }
