.handle { cursor: grab; outline: none }
.grip { fill: transparent }
.axle-handle .grip { stroke: #5c3d12; stroke-dasharray: 2 4 }
.handle:hover .grip, .handle:focus-visible .grip { stroke: #fff; stroke-width: 2; stroke-dasharray: none }
.hatching { fill: var(--corrected); opacity: 0.55 }
.hidden-outline, .sliver { fill: none; stroke: var(--corrected); stroke-width: 2.5 }
.ruler { fill: none; stroke: #78809f }
.ruler-label { fill: #9aa2c2; font-size: 12px; text-anchor: middle }
