@import "stet/look";
@import "./layouts.css";

@palette { color: #c8402f; gray: warm }

/* The page is a printed comic, so it stays on paper in the dark too. */
:root {
  color-scheme: only light;
  --ink: #2b2130;
  --paper: #fffaf0;
  --newsprint: #f6ecd8;
  --faded: #6b5d66;
  --mango: #ffc247;
  --rust: #b5351f;
  --pen: #23408e;
  --leaf: #22703b;
  --rule: 2.5px solid var(--ink);
  /* The words, the hint and the button go by this size, which a passing may shrink. */
  --type: 1rem;
  --font-heading: "Iowan Old Style", "Palatino Linotype", Georgia, "Liberation Serif", serif;
}

html, body { background: var(--newsprint); color: var(--ink); }

main { margin: 0 auto; padding: 0 16px 48px; }

/* When this is scrolled into view it keeps a margin above it, and has the rest of the screen. */
.play { --margin: 8px; --screenful: calc(100dvh - var(--margin)); display: flex; flex-direction: column; scroll-margin-top: var(--margin); }
.play > .alert { margin: 0 0 10px; }

h1, h2 { font-family: var(--font-heading); font-weight: 700; letter-spacing: 0; }

.main-button {
  flex: none;
  min-width: calc(12.5 * var(--type));
  height: 46px;
  border: 2px solid var(--ink);
  border-radius: 10px;
  background: var(--rust);
  box-shadow: 0 3px 0 var(--ink);
  color: #fff;
  font-size: calc(1.05 * var(--type));
  font-weight: 700;
}
.main-button:active { box-shadow: none; translate: 0 3px; }
.main-button[aria-disabled="true"] { background: #d9cfc4; color: var(--faded); box-shadow: none; opacity: 1; }

dialog { max-width: min(36rem, 100vw - 24px); border: var(--rule); background: var(--paper); color: var(--ink); }

/* High-contrast mode drops the page's colors, so each sheet gives its states the system's. */
@media (forced-colors: active) {
  button:disabled, .main-button[aria-disabled="true"] { border-color: GrayText; color: GrayText; opacity: 1; }
}
