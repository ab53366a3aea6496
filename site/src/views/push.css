.pushes { display: grid; gap: 6px 8px; }
.paired { grid-template-columns: minmax(0, 1fr) 100px; }
button { min-height: 52px; border-radius: 14px; font-size: 1.2rem; font-weight: 700; }
.flick { color: var(--gold); }

/* On an upright screen, these make a narrow column beside a borrowed run's notice, and are as tall as
   that is. A wider column could wrap the notice's words past the height that borrowed.css gives. */
@media (orientation: portrait) {
  .beside-notice { width: 80px; }
  .beside-notice .push { flex-direction: column; height: auto; padding: 0; white-space: normal; }
  .beside-notice.paired { grid-template: minmax(0, 1fr) 44px / minmax(0, 1fr); }
  .beside-notice.paired button { min-height: 0; padding: 0; font-size: 1rem; line-height: 1.1; }
  .beside-notice.paired :global(svg) { display: none; }
}
