.shelf { display: flex; gap: 2px }
button { flex: 1; min-width: 0; height: 2.5rem; padding: 0.3rem }
button[aria-pressed=true] { background: var(--rule) }
svg { width: 100%; height: 100% }
.small-stone { fill: var(--stone) }
.small-ground { fill: var(--clay) }
