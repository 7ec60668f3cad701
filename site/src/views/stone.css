.stone { fill: var(--stone); stroke: #f4e7cc; stroke-width: 1 }
.pits { stroke: var(--stone-line); stroke-width: 1.8; opacity: 0.4 }
.groove { fill: none; stroke: var(--stone-line); stroke-width: 1.6; opacity: 0.75 }
.boss { fill: #c9af82; stroke: var(--stone-line); stroke-width: 1.6 }
.rays { stroke: var(--stone-line); stroke-width: 2.2; opacity: 0.75 }
.axle { fill: var(--brass); stroke: #5c3d12; stroke-width: 2 }
.axle-pin { fill: #5c3d12 }
.cut { fill: none; stroke: var(--corrected); stroke-width: 3.5 }
