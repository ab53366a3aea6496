.pushes { display: grid; gap: 6px 8px; }
.paired { grid-template-columns: minmax(0, 1fr) 100px; }
button { min-height: 52px; border-radius: 14px; font-size: 1.2rem; font-weight: 700; }
.flick { color: var(--gold); }
