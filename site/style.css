@import "stet/look";

@palette { color: #e9a94a; gray: cool }

/* The page is always dark, since chalk needs a dark wall. */
:root {
  color-scheme: dark;
  --font-heading: "Iowan Old Style", "Palatino Linotype", Palatino, Georgia, serif;

  --night: #14172b;
  --slate: #1c2138;
  --rule: #343b5c;
  --stone: #dcc7a1;
  --stone-line: #8f7650;
  --clay: #b4623a;
  --clay-dark: #6e3526;
  --brass: #f3bd5b;
  --glaze: #2f7f83;
  --corrected: #b78cff;
  --dig: #ff4d5e;
}

body { background: var(--night) }

svg { stroke-linejoin: round; stroke-linecap: round }
