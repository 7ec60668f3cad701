.peg { stroke: #9b6a3a; stroke-width: 4 }
.chalk { stroke: #23263d; stroke-width: 1.5 }
.curve { fill: none; stroke-width: 1.8; stroke-dasharray: 23 2.5 9 2.2 41 2.8 }
.dust { fill: none; stroke-width: 5; opacity: 0.18 }

.tray { display: flex; align-items: center; gap: 2px }
.tray p { flex: 1 }
.slot { width: 1.8rem; min-width: 0; padding: 0 }
.slot[aria-pressed=true] { background: var(--rule) }
.stick { width: 0.42rem; height: 1.25rem; border-radius: 2px; rotate: 25deg; opacity: 0.45 }
[aria-pressed=true] .stick { opacity: 1 }
