.help { width: min(52rem, 100vw - 24px); max-width: none; }
header { display: flex; align-items: center; justify-content: space-between; margin-bottom: 12px; }
h2 { font-size: 1.6rem; }
.rules { display: grid; align-content: start; gap: 12px; }
p { margin: 0; }
b { color: var(--gold); }
ul { margin: 0; padding: 0; }
li { display: flex; align-items: center; gap: 10px; }
