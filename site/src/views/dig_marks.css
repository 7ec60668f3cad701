.overlap, .buried { fill: var(--dig) }
.ground { fill: var(--clay-dark) }
.rim { fill: var(--stone) }
.glass { fill: #22234a }
.ring, .leader { fill: none; stroke: #fff; stroke-width: 1.8 }
