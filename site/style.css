@import "stet/look";

@palette { color: #c8402f; gray: warm }

/* The page is a printed comic, so it stays on paper in the dark too. */
:root {
  color-scheme: only light;
  --ink: #2b2130;
  --paper: #fffaf0;
  --newsprint: #f6ecd8;
  --faded: #6b5d66;
  --mango: #ffc247;
  --rust: #b5351f;
  --leaf: #22703b;
  --rule: 2.5px solid var(--ink);
  --font-heading: "Iowan Old Style", "Palatino Linotype", Georgia, "Liberation Serif", serif;
}

html, body { background: var(--newsprint); color: var(--ink); }

main { max-width: 1180px; margin: 0 auto; padding: 0 16px 48px; }

.masthead { display: flex; flex-wrap: wrap; align-items: center; gap: 4px 20px; padding: 10px 0; }
.masthead h1 { font-size: 1.75rem; font-style: italic; font-weight: 700; margin: 0 auto 0 0; }

.stage { position: relative; margin-bottom: 14px; }

.stage canvas {
  display: block;
  width: 100%;
  aspect-ratio: 1280 / 520;
  outline: var(--rule);
  border-radius: 4px;
}
