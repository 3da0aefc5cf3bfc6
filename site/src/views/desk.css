.desk { display: grid; grid-template-columns: min(27rem, 38%) minmax(0, 1fr); gap: 20px; }

h2 { display: flex; align-items: baseline; justify-content: space-between; gap: 8px; margin: 0; font-size: 1.15rem; }
.wish { font: 600 0.85rem var(--font-sans); letter-spacing: 0; color: var(--rust); }

.choices { display: grid; gap: 7px; align-content: start; }

.choice {
  display: flex;
  align-items: center;
  gap: 10px;
  min-height: 46px;
  padding: 4px 10px;
  border: 2px solid var(--ink);
  border-radius: 10px;
  background: var(--paper);
  box-shadow: 0 2px 0 var(--ink);
  text-align: start;
  line-height: 1.15;
}
.choice:disabled { opacity: 0.55; }
.choice:enabled:hover { background: #fff; }
.choices .choice[aria-pressed="true"] { background: #ffe9b0; box-shadow: none; translate: 0 2px; }

.place { display: grid; place-items: center; flex: none; width: 24px; height: 24px; border-radius: 50%; font-weight: 700; }
[aria-pressed="true"] .place { background: var(--ink); color: var(--paper); }
.wording { display: grid; flex: 1; }
.clause { font-size: 0.98rem; font-weight: 600; }
.tone { padding: 2px 7px; border-radius: 99px; font-size: 0.75rem; color: var(--faded); }
.tone.wished { background: var(--rust); color: #fff; font-weight: 600; }

/* Yesterday's clause is in the blue of her pen. */
.fifth-choice { border: 2px dashed var(--pen); background: #e9effc; box-shadow: 0 2px 0 var(--pen); }
.fifth-choice .wording { color: var(--pen); }
.fifth-choice small { font-size: 0.78rem; font-weight: 400; color: inherit; }

.draft { display: flex; flex-direction: column; gap: 7px; }

.outlook { display: flex; flex-wrap: wrap; gap: 2px 22px; margin: 0; min-height: 1.5rem; font-size: 0.92rem; }
.outlook div, .outlook dt { display: flex; align-items: center; gap: 6px; }
.outlook dt { color: var(--faded); font-weight: 400; }
.outlook dd { margin: 0; font-weight: 700; }

.sentence { display: grid; flex: 1; align-content: center; min-height: calc(8.5 * var(--type)); padding: 8px 12px; border: 2px solid var(--ink); border-radius: 22px; background: #fff; }

/* However short the screen is, the button stays within reach. */
footer {
  position: sticky;
  bottom: 0;
  display: flex;
  align-items: center;
  justify-content: space-between;
  gap: 16px;
  padding-block: 3px 7px;
  background: var(--newsprint);
}
footer :global(p) { margin: 0; font-size: calc(0.85 * var(--type)); }

/* The main button's target is in here, and has to cover the rest of the page. */
.passing footer { z-index: 1; }

/* The footer hides whatever is behind it, so a line that's scrolled into view stays --footer-room
   above the foot of the screen. The button's row is its 46 pixels, the padding and 8 to spare. A
   layout that reshapes the footer changes the room in the same place. */
.draft { --button-row: 4rem; --footer-room: var(--button-row); }

@media (forced-colors: active) {
  .choice:disabled { opacity: 1; }
  .choices .choice[aria-pressed="true"] { border-color: ButtonText; outline-color: CanvasText; background: Highlight; color: HighlightText; }
  [aria-pressed="true"] .place { background: HighlightText; color: Highlight; }
  .choice :is(.wording, .tone) { background: none; color: inherit; }
  .tone.wished { outline: 1px solid; }
}
