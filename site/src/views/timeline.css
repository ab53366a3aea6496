.timeline { display: grid; padding: 6px 24px; border-radius: 14px; background: var(--card); }
.timeline:has(:focus-visible) { outline: 2px solid var(--gold); }
.timeline > * { grid-area: 1 / 1; height: 56px; }
svg { width: 100%; overflow: visible; }

/* The slider is unseen, and overhangs by half of its thumb so that it lines up with the beats. */
input { width: calc(100% + 16px); max-width: none; margin: 0 -8px; opacity: 0; }
input:enabled { cursor: ew-resize; }

text { font-size: 14px; text-anchor: middle; }
.axis { stroke: #6b5c84; }
.count { fill: var(--muted-foreground); }
.window { fill: var(--good); opacity: 0.2; }
.due { fill: var(--gold); }
.due-number { fill: var(--primary-foreground); font-weight: 800; }
.strike { fill: var(--tone); stroke: var(--tone); stroke-width: 1.5; }
.playhead { stroke: var(--foreground); stroke-width: 5; stroke-linecap: round; }
