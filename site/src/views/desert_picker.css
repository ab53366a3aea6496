.picker { display: flex; align-items: center; border-radius: var(--radius); background: var(--card); }

/* The stars go under the name, so that the top bar's buttons fit in one row at a finger's size.
   Together they're no taller than a button, which top_bar.css counts on. */
@media (orientation: portrait) and (pointer: coarse) {
  .current { flex-direction: column; gap: 0; padding: 0 6px; font-size: 0.9rem; }
}
