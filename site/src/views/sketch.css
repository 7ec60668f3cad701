.sketch { pointer-events: none }

/* Violet and red mean something else. The halo keeps these inks clear on the pale stone. */
.add { --ink: #4fe08b; --wash: #4fe08b4d }
.remove { --ink: #4fc8ff; --wash: #0b2a4066 }
.halo { fill: none; stroke: var(--night); stroke-width: 6 }

.crosshair { stroke: var(--ink, #fff); stroke-width: 2 }
.center .halo { stroke-width: 4.5 }
.doing { fill: var(--ink); stroke: var(--night); stroke-width: 5; paint-order: stroke; font-size: 18px; font-weight: 600 }
