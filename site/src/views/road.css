.clay { fill: var(--clay) }
.glaze { fill: var(--glaze) }
.bedrock { fill: #3d2225 }
.beads { fill: none; stroke: #f7e3b5; stroke-width: 5; stroke-dasharray: 0 13 }
.echo { fill: none; stroke: var(--clay-dark); stroke-width: 3 }
.surface { fill: none; stroke: #f0a868; stroke-width: 1.5 }
.corrected { fill: #6b4bb0; stroke: var(--corrected); stroke-width: 5.5 }
.gouge { fill: none; stroke: var(--dig); stroke-width: 3 }
.flags { fill: var(--dig); stroke: #ffd9dc; stroke-width: 1.2 }
