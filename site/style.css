@import "stet/look";

@palette { color: #e9a94a; gray: cool }

/* The page is always dark, since chalk needs a dark wall. */
:root {
  color-scheme: dark;
  --font-heading: "Iowan Old Style", "Palatino Linotype", Palatino, Georgia, serif;

  /* On a short screen the page narrows, so that the cave and both boards show at once. */
  --page-width: clamp(74rem, (100dvh - 17rem) * 2.36, 110rem);

  --night: #14172b;
  --slate: #1c2138;
  --rule: #343b5c;
  --stone: #dcc7a1;
  --stone-line: #8f7650;
  --clay: #b4623a;
  --clay-dark: #6e3526;
  --brass: #f3bd5b;
  --glaze: #2f7f83;
  --corrected: #b78cff;
  --dig: #ff4d5e;
}

html, body { background: var(--night) }

svg { stroke-linejoin: round; stroke-linecap: round }

.page { min-height: 100dvh; background: var(--night) }

.masthead, .benches { max-width: var(--page-width); margin-inline: auto; padding-inline: 1.25rem }

.masthead {
  display: flex;
  flex-wrap: wrap;
  align-items: center;
  justify-content: space-between;
  gap: 0.5rem 1rem;
  padding-block: 0.7rem;

  hgroup { display: flex; flex-wrap: wrap; align-items: baseline; gap: 0 1rem }
  h1 { color: var(--stone); font-size: 1.7rem; font-weight: 600 }
  p { margin: 0; color: var(--muted-foreground) }
  .row { --gap: 0.1rem }
}

.panel {
  min-width: 0;
  overflow: hidden;
  border: 1px solid var(--rule);
  border-radius: 0.75rem;
  background: var(--slate);
}

.benches {
  display: grid;
  grid-template: "stone scene" auto "stone track" 1fr / minmax(18rem, 1fr) 2.15fr;
  gap: 0.8rem;
  padding-block: 0.8rem;
}

.scene-panel { grid-area: scene }
.stone-panel { grid-area: stone; display: flex; flex-direction: column }
.track-panel { grid-area: track }

.panel > header, .panel > footer {
  display: flex;
  flex-wrap: wrap;
  align-items: center;
  gap: 0.2rem 0.8rem;
  padding: 0.45rem 0.9rem;

  h2 { margin: 0; color: var(--stone); font: 600 1.2rem var(--font-heading) }
  p { margin: 0; color: var(--muted-foreground); font-size: 0.85rem }
}

.stone-panel > header p { flex: 1; line-height: 1.2 }
.panel > footer > * { flex: 1 1 100% }

.panel button.small { background: var(--rule); &:hover:enabled { background: #454e78 } }

/* What the two drawing boards share. */
.board {
  display: block;
  width: 100%;
  background: radial-gradient(#39416a 1px, transparent 1.3px) center / 20px 20px, #161a2f;
  cursor: crosshair;
  touch-action: none;
  user-select: none;

  .work { transition: opacity 150ms }
  .faded { opacity: 0.18 }
  .pencil { fill: none; stroke: var(--ink, #fff); stroke-width: 3 }
  .closing { fill: var(--wash, #ffffff14); stroke: var(--ink, #fff8); stroke-width: 1.5; stroke-dasharray: 3 6 }
}

@media (width < 56rem) {
  .masthead, .benches { padding-inline: 0.7rem }
  .masthead button { padding-inline: 0.45rem }
  .benches { grid-template: "scene" "stone" "track" / minmax(0, 1fr) }
}

@media (40rem < width < 56rem) {
  #stone-board { max-width: 30rem; margin-inline: auto }
}
