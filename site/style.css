@import "stet/look";

@palette { color: #c8402f; gray: warm }

/* The page is a printed comic, so it stays on paper in the dark too. */
:root {
  color-scheme: only light;
  --ink: #2b2130;
  --paper: #fffaf0;
  --newsprint: #f6ecd8;
  --faded: #6b5d66;
  --mango: #ffc247;
  --rust: #b5351f;
  --pen: #23408e;
  --leaf: #22703b;
  --rule: 2.5px solid var(--ink);
  --type: 1rem;
  --font-heading: "Iowan Old Style", "Palatino Linotype", Georgia, "Liberation Serif", serif;
}

html, body { background: var(--newsprint); color: var(--ink); }

/* The stage shrinks on a short screen, to leave room for the desk under it. */
main { max-width: clamp(1000px, (100dvh - 320px) * 2.46, 1320px); margin: 0 auto; padding: 0 16px 48px; }

/* There's no time to scroll while the train passes, so the stage gets only the height that the words leave. */
.play { display: flex; flex-direction: column; scroll-margin-top: 8px; }
.play.passing { max-height: max(100dvh - 8px, 312px); }
.play > .alert { margin: 0 0 10px; }

/* The words, the hint and the button go by --type. While the train passes, larger type shrinks to
   suit the screen, but not below its ordinary size. */
.play.passing { --type: min(1rem, max(16px, min(100dvh / 38, 100vw / 44))); }

/* On a screen that's smaller than any phone's, scrolling is better than having no stage. */
@media (max-width: 560px) {
  .play.passing { max-height: max(100dvh - 8px, 480px); }
}

@media (min-width: 861px) and (min-height: 501px) {
  .play.parted { max-height: calc(100dvh - 8px); }
}

h1, h2 { font-family: var(--font-heading); font-weight: 700; letter-spacing: 0; }

.main-button {
  flex: none;
  min-width: calc(12.5 * var(--type));
  height: 46px;
  border: 2px solid var(--ink);
  border-radius: 10px;
  background: var(--rust);
  box-shadow: 0 3px 0 var(--ink);
  color: #fff;
  font-size: calc(1.05 * var(--type));
  font-weight: 700;
}
.main-button:active { box-shadow: none; translate: 0 3px; }
.main-button[aria-disabled="true"] { background: #d9cfc4; color: var(--faded); box-shadow: none; opacity: 1; }

dialog { max-width: min(36rem, 100vw - 24px); border: var(--rule); background: var(--paper); color: var(--ink); }

/* High-contrast mode drops the page's colors, so each sheet gives its states the system's. */
@media (forced-colors: active) {
  button:disabled, .main-button[aria-disabled="true"] { border-color: GrayText; color: GrayText; opacity: 1; }
}
