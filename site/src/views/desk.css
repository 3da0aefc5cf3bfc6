.desk { display: grid; grid-template-columns: 25rem minmax(0, 1fr); gap: 20px; }

h2 { display: flex; align-items: baseline; justify-content: space-between; gap: 8px; margin: 0; font-size: 1.15rem; }
.wish { font: 600 0.85rem var(--font-sans); letter-spacing: 0; color: var(--rust); }

.hand { display: grid; gap: 7px; align-content: start; }

.choice {
  display: flex;
  align-items: center;
  gap: 10px;
  min-height: 46px;
  padding: 4px 10px;
  border: 2px solid var(--ink);
  border-radius: 10px;
  background: var(--paper);
  box-shadow: 0 2px 0 var(--ink);
  text-align: start;
  line-height: 1.15;
}
.choice:hover { background: #fff; }
.choice[aria-pressed="true"] { background: #ffe9b0; box-shadow: none; translate: 0 2px; }

.place { display: grid; place-items: center; flex: none; width: 24px; height: 24px; border-radius: 50%; font-weight: 700; }
[aria-pressed="true"] .place { background: var(--ink); color: var(--paper); }
.clause { flex: 1; font-size: 0.98rem; font-weight: 600; }
.tone { padding: 2px 7px; border-radius: 99px; font-size: 0.75rem; color: var(--faded); }
.tone.wished { background: var(--rust); color: #fff; font-weight: 600; }

.draft { display: flex; flex-direction: column; gap: 7px; }

.outlook { display: flex; flex-wrap: wrap; gap: 2px 22px; margin: 0; min-height: 1.5rem; font-size: 0.92rem; }
.outlook div, .outlook dt { display: flex; align-items: center; gap: 6px; }
.outlook dt { color: var(--faded); font-weight: 400; }
.outlook dd { margin: 0; font-weight: 700; }

.sentence { display: grid; flex: 1; align-content: center; min-height: 8.5rem; padding: 8px 12px; border: 2px solid var(--ink); border-radius: 22px; background: #fff; }
.sentence :global(ul) { gap: 6px; }
.sentence :global(li) { max-width: 100%; padding: 2px 6px 0 0; gap: 0; border-radius: 10px; }
.prompt { max-width: 32rem; margin: auto; text-align: center; color: var(--faded); font-size: 1rem; }
.prompt strong { display: block; color: var(--ink); }

.words { display: flex; flex-wrap: wrap; align-items: start; }
.word { display: grid; text-align: center; }
.spoken { padding: 2px 3px; font-size: 1rem; font-weight: 600; line-height: 1.3; }
.word:hover .mark { outline: 2px solid var(--ink); border-radius: 4px; }

.sure .spoken, .key.sure::before { background: #cdeccb; border-bottom: 3px solid #2f7d46; }
.maybe .spoken, .key.maybe::before { background: #ffe9b0; border-bottom: 3px dotted #a86a00; }
.lost .spoken, .key.lost::before { background: #f0edee; border-bottom: 3px solid transparent; color: var(--faded); font-weight: 400; }

.mark { font-size: 0.82rem; font-weight: 800; line-height: 1.5; color: var(--leaf); }
.mark.baffling { color: var(--faded); font-weight: 400; }
.mark.blunt, .mark.hurtful { color: var(--rust); }

.cry { margin: 3px 5px; padding: 1px 5px; rotate: -5deg; background: var(--ink); color: var(--mango); font-size: 0.75rem; font-weight: 800; }

footer { display: flex; align-items: center; justify-content: space-between; gap: 16px; min-height: 46px; }
footer p { margin: 0; font-size: 0.85rem; }
.legend { display: flex; flex-wrap: wrap; gap: 0 14px; color: var(--faded); }
.key::before { content: ""; display: inline-block; width: 18px; height: 12px; margin-inline-end: 5px; vertical-align: -1px; }

@media (max-width: 860px) {
  .desk { grid-template-columns: minmax(0, 1fr); gap: 14px; }
  footer { flex-direction: column; align-items: stretch; gap: 10px; }
}
