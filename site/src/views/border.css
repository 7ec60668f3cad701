#border { display: block; max-width: none; box-sizing: content-box; border-block: 1px solid #8a6a33; background: #0f1122 }
.lower { fill: var(--clay) }
.upper { fill: var(--glaze) }
.pebble { fill: var(--stone) }
.pin { fill: var(--clay-dark) }
.bead { fill: var(--brass) }
