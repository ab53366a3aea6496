.tools { display: grid; gap: 4px; }
.tools > div { display: flex; width: 100%; }
button { flex: 1; padding-inline: 6px; }
