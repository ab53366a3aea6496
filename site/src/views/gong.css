.shadow { fill: #5b2a45; opacity: 0.3; }
.frame { stroke: #4d2430; stroke-width: 4.5; stroke-linecap: round; }
.beam { fill: #8f2230; }
.cords { stroke: #4d2430; stroke-width: 1.3; }
.rim { fill: #c4831d; stroke: #5e3410; stroke-width: 1.5; }
.plate { fill: #ffd35c; stroke: #96600f; stroke-width: 0.8; }
.gleam { fill: none; stroke: #fff3c4; stroke-width: 1.8; stroke-linecap: round; }
text { fill: #40200a; font-size: 23px; font-weight: 800; text-anchor: middle; }

.ripple { fill: none; stroke: #fffbe8; stroke-width: 2.5; opacity: 0; }

@media (prefers-reduced-motion: no-preference) {
  .rung .disc { transform-origin: 0 -29px; animation: swing 1.8s ease-out; }
  .rung .ripple { animation: spread 1.5s ease-out; }
  .rung .ripple + .ripple { animation-delay: 0.2s; }
}

.rung .plate { fill: #fff3b8; }
.rung .rim { fill: #f0ae2c; }

@keyframes swing {
  10% { rotate: -17deg; scale: 1.15; }
  30% { rotate: 12deg; }
  50% { rotate: -7deg; }
  75% { rotate: 3deg; }
}

@keyframes spread {
  from { opacity: 1; }
  to { scale: 6; stroke-width: 0.3; }
}
