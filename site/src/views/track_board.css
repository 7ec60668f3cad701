.shade { fill: #161a2f; opacity: 0.72 }
.axle-line { stroke: var(--brass); stroke-width: 1.5 }
.divider { stroke: var(--brass); stroke-dasharray: 2 5; opacity: 0.7 }
.repeat { fill: var(--brass); font-size: 15px; text-anchor: middle }
.spoke { stroke: var(--stone); stroke-width: 2 }
.stepper { display: flex; align-items: center; gap: 0.4rem; margin-inline-start: auto }
output { min-width: 8rem; text-align: center; font-variant-numeric: tabular-nums }

@media (width < 640px) {
  .repeat { font-size: 38px; translate: 0 -10px }
}
