rect { fill: var(--background); opacity: 0.92; }
text { fill: var(--tone, var(--foreground)); font-size: 15px; font-weight: 700; text-anchor: middle; }
