.scenery { display: block; width: 100%; }
.sunlight path { fill: #fff0c4; fill-opacity: 0.1; }
.shade path { fill: #87394a; fill-opacity: 0.085; }
.contours { fill: none; stroke: #7b3d2a; stroke-width: 0.7; opacity: 0.16; }
.rock-shadow { fill: #5b2a45; opacity: 0.33; }
.plinth { fill: #fbf0d9; stroke: #a9744a; }
.plinth-pattern { fill: none; stroke: #23479b; stroke-width: 3; stroke-dasharray: 3.14; }
