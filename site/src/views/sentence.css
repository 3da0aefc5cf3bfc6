.prompt { margin: auto; text-align: center; color: var(--faded); font-size: 1rem; }
.prompt strong { display: block; color: var(--ink); }

.words { display: flex; flex-wrap: wrap; align-items: start; font-size: var(--type); }
.word { display: grid; text-align: center; }
.spoken { padding: 2px 3px; font-size: 1em; font-weight: 600; line-height: 1.3; }
.trial { display: block; border-radius: 4px; scroll-margin-bottom: 6rem; }
.word:hover .mark, .trial:focus-visible .tried .mark { outline: 2px solid var(--ink); border-radius: 4px; }

.sure .spoken, .key.sure::before { background: #cdeccb; border-bottom: 3px solid #2f7d46; }
.maybe .spoken, .key.maybe::before { background: #ffe9b0; border-bottom: 3px dotted #a86a00; }
.lost .spoken, .key.lost::before { background: #f0edee; border-bottom: 3px solid transparent; color: var(--faded); font-weight: 400; }

.mark { font-size: 0.82em; font-weight: 800; line-height: 1.5; color: var(--leaf); }
.mark.baffling { color: var(--faded); font-weight: 400; }
.mark.blunt, .mark.hurtful { color: var(--rust); }

.cry { margin: 3px 5px; padding: 1px 5px; rotate: -5deg; background: var(--ink); color: var(--mango); font-size: 0.75em; font-weight: 800; }

/* The clauses can't be moved any more, but their handles and borders keep their room. */
.prompter { pointer-events: none; }
.prompter :global(li) { border-color: transparent; }
.prompter :global(.sortable-handle) { visibility: hidden; }
.word.said .spoken { background: var(--ink); color: var(--paper); }

.legend { display: flex; flex-wrap: wrap; gap: 0 14px; color: var(--faded); }
.key::before { content: ""; display: inline-block; width: 18px; height: 12px; margin-inline-end: 5px; vertical-align: -1px; }

/* With no colors, the line under a word has to tell its chance alone. */
@media (forced-colors: active) {
  :is(.sure, .maybe) .spoken, .key:is(.sure, .maybe)::before { border-color: CanvasText; }
  .lost .spoken, .key.lost::before { margin-bottom: 2px; border-bottom: 1px dashed GrayText; }
  .word.said .spoken { forced-color-adjust: none; background: Highlight padding-box; color: HighlightText; }
  .cry { outline: 1px solid; }
}
