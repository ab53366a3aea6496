text { font-size: 13px; font-weight: 800; text-anchor: middle; }
.crossing { stroke: #fbf0d9; stroke-width: 20; stroke-linecap: round; }
.tip { fill: #fffbe866; stroke: #fffbe8; stroke-width: 2; }
.pin { fill: #ffcf5e; stroke: #4d2430; stroke-width: 2.5; }
.forecast { fill: #4d2430; opacity: 0.6; }
.beat-mark circle { fill: #fff6df; opacity: 0.85; }
.beat-mark text { fill: #5e3410; }
.warning-sign { fill: #c8102e; stroke: #fff; stroke-width: 2; stroke-linejoin: round; }
.warning-sign text { fill: #fff; stroke: none; font-size: 16px; }
.mirage { fill: none; stroke: #c9f4ff; stroke-width: 15; stroke-linecap: round; opacity: 0.6; }
