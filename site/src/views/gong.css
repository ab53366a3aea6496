.shadow { fill: #5b2a45; opacity: 0.3; }
.frame { stroke: #4d2430; stroke-width: 4.5; stroke-linecap: round; }
.beam { fill: #8f2230; }
.cords { stroke: #4d2430; stroke-width: 1.3; }
.rim { fill: #c4831d; stroke: #5e3410; stroke-width: 1.5; }
.plate { fill: #ffd35c; stroke: #96600f; stroke-width: 0.8; }
.gleam { fill: none; stroke: #fff3c4; stroke-width: 1.8; stroke-linecap: round; }
text { fill: #40200a; font-size: 23px; font-weight: 800; text-anchor: middle; }
