.handle { cursor: grab; outline: none }
.grip { fill: transparent }
.axle-handle .grip { stroke: #5c3d12; stroke-dasharray: 2 4 }
.handle:hover .grip, .handle:focus-visible .grip { stroke: #fff; stroke-width: 2; stroke-dasharray: none }
