@import "stet/look";

@palette { color: #f2b544; gray: warm }

/* The desert glows against a night sky, whatever the device's theme. */
:root {
  --gold: #ffcf5e;
  --early: #8cc8ff;
  --late: #ff9d8a;
  --good: #7fe0b0;

  --background: #1c1529;
  --foreground: #fbf0dc;
  --card: #281f39;
  --popover: #281f39;
  --muted: #281f39;
  --muted-foreground: #bfb0c9;
  --accent: #3a2e50;
  --border: #403456;
  --primary: #ffcf5e;
  --primary-foreground: #33190a;

  --radius: 10px;
  --font-heading: "Iowan Old Style", "Palatino Linotype", Palatino, Georgia, serif;
}
