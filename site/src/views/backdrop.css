.star { fill: #e9e6ff; opacity: 0.7 }
.moon { fill: #f6ecd0 }
.far-hills { fill: #2d2a55 }
.near-hills { fill: #22234a }
.cliff { fill: #2b2e47 }
.cliff-edge { fill: #373a58 }
.cracks { fill: none; stroke: #1b1d33; stroke-width: 2 }
.sconce { fill: #15131f }

@media (prefers-reduced-motion: no-preference) {
  .flame { animation: flicker 0.9s ease-in-out infinite alternate }
}

@keyframes flicker {
  from { transform: scale(1, 0.9) skewX(4deg) }
  to { transform: scale(0.92, 1.1) skewX(-5deg) }
}
