.face { fill: currentColor; stroke: color-mix(in srgb, currentColor 50%, black); stroke-width: 0.05; }
.fallen .face { stroke: #fff8e8; }
.side { fill: color-mix(in srgb, currentColor 55%, black); }
.top { fill: #fff8e8; stroke: currentColor; stroke-width: 0.6; }
.divider { stroke: #fff8e8; stroke-width: 0.05; }
.pips { stroke: #fff8e8; stroke-width: 0.18; stroke-linecap: round; }
.shadows { fill: #5b2a45; stroke: #5b2a45; stroke-width: 2; stroke-linejoin: round; opacity: 0.3; }
