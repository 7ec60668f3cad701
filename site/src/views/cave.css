.arch { fill: none; stroke: #1b1d33; stroke-width: 38 }
.arch-stones { fill: none; stroke: #4d4d6b; stroke-width: 33; stroke-linecap: butt; stroke-dasharray: 25 3 }
.mouth { fill: #0a0710 }
.hoard { fill: #d99429 }
.coins { stroke: #ffe49a; stroke-width: 3 }
.eye { fill: #b9f26b }
.pupils { stroke: #0a0710; stroke-width: 2 }
.eyes { transform-box: fill-box; transform-origin: center }

@media (prefers-reduced-motion: no-preference) {
  .eyes { animation: blink 5s infinite }
}

@keyframes blink {
  0%, 92%, 100% { transform: none }
  96% { transform: scaleY(0.05) }
}
