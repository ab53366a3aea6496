.coach { display: flex; align-items: center; gap: 10px; min-height: 30px; margin: 0; padding: 0 6px; font-size: 1rem; }
.coach :global(svg) { flex: none; color: var(--gold); }

/* There's room for two lines, so that the buttons below don't move as the advice changes. */
@media (orientation: portrait) {
  .coach { min-height: 2lh; font-size: 0.85rem; }
}
