@import "stet/look";

@palette { color: #f2b544; gray: cool }

/* The desert glows against a night sky, whatever the device's theme. */
:root:has(.dark) {
  --gold: #ffcf5e;
  --early: #8cc8ff;
  --late: #ff9d8a;
  --good: #7fe0b0;

  --background: #1c1529;
  --foreground: #fbf0dc;
  --card: #281f39;
  --popover: #281f39;
  --sidebar: #281f39;
  --muted: #281f39;
  --muted-foreground: #bfb0c9;
  --accent: #3a2e50;
  --secondary: #342947;
  --border: #403456;
  --primary: #ffcf5e;
  --primary-text: #ffcf5e;
  --primary-foreground: #33190a;

  --radius: 10px;
  --font-heading: "Iowan Old Style", "Palatino Linotype", Palatino, Georgia, serif;
}

/* A verdict has the same color wherever it shows. */
[data-verdict] { --tone: var(--muted-foreground); }
[data-verdict="early"] { --tone: var(--early); }
[data-verdict="late"] { --tone: var(--late); }
[data-verdict="on_beat"] { --tone: var(--good); }
[data-verdict="perfect"] { --tone: var(--gold); }

/* Push is at the foot of an upright screen, so a toast that stays goes over the top bar instead. */
@media (orientation: portrait) {
  .toasts:has(.toast[data-kind="error"]) { --toasts-inset: 0.5rem 1rem auto auto; }
  .toast[data-kind="error"] { font-size: 0.85rem; }
  .toast[data-kind="error"] kbd { display: none; }
}
