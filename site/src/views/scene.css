#scene { display: block; width: 100%; margin-inline: auto; cursor: ew-resize; touch-action: pan-y pinch-zoom; user-select: none }

/* A window scrolls by whole pixels, and this makes it round toward showing all of the scene. */
#scene { scroll-margin-block: 0.5px }

.level { stroke: var(--brass); stroke-dasharray: 2 7; opacity: 0.6 }
.level-so-far { stroke: var(--brass); stroke-width: 1.5 }
.plumb { stroke: #5c3d12; stroke-width: 1.2; stroke-dasharray: 3 3 }
.contact { fill: #fff; stroke: #5c3d12 }
