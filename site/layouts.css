/* Every rule that depends on the size of the screen is in this file.

   A screen has one of two layouts all day, and a phone adds to the second.

     Side by side       over 860 wide and over 500 tall   a laptop, or a tablet held sideways
     Stacked            any other                         a phone, or a tablet held upright
       Upright phone    up to 700 wide, and upright
       Sideways phone   up to 500 tall, and sideways

   There's no time to scroll while the train passes, so the second half of this file then makes
   room for the stage, the words and the button, and gives up more as the screen gets smaller.
   A phone of 390 by 664 is left with the stage, the packed words, the hint and the button, from
   top to bottom. Held sideways it has no hint, and the button is beside the words.

   This file is loaded before the views' own sheets, so its selectors begin with an id to outweigh
   theirs. #play has a class for the phase: arranging, passing, parted or ended. */

/* The stage is 2.46 times as wide as it's tall, and shrinks on a short screen so as to leave
   320 pixels for the masthead and the desk. */
main { max-width: clamp(1000px, (100dvh - 320px) * 2.46, 1320px); }

/* ---- Side by side: her card and the caption lie on the sky, and the choices are beside the
   sentence. The views' sheets are written for this layout. */

@media (min-width: 861px) and (min-height: 501px) {
  /* Five choices take the room that four did. */
  #play.has-fifth-choice .choices { gap: 5px; }
  #play.has-fifth-choice .choice { min-height: 34px; padding-block: 2px; }

  /* The stage shrinks to show the outcome under it. */
  #play.parted { max-height: var(--screenful); }
}

/* ---- Stacked: the stage, her card, the caption, the choices and the sentence are in one column. */

@media (max-width: 860px), (max-height: 500px) {
  #play .notes { --sky: 0px; order: 0; flex-direction: column; align-items: stretch; gap: 10px; padding: 12px 0 0; }
  #play .notes > * { width: auto; max-width: none; margin: 0; }
  #play .reply p:first-of-type { font-size: 1.1rem; }

  #play .desk { grid-template-columns: minmax(0, 1fr); gap: 14px; }
  #play.parted .draft { order: -1; }

  /* The hint goes above the button, which adds its line and a gap to the footer. */
  #play footer { flex-direction: column; align-items: stretch; gap: 10px; }
  #play .draft { --footer-room: calc(var(--button-row) + 1.75rem); }
  #play.arranging footer { position: static; }
}

/* If it's narrow too, the closeness bar has a row of its own. */
@media (max-width: 860px) {
  #masthead { column-gap: 0; }
  #masthead h1 { font-size: 1.3rem; }
  #masthead .closeness { order: 1; width: 100%; padding-bottom: 4px; }
  #masthead .track { flex: 1; }
}

/* ---- Upright phone: the stage shows 760 of its 1280 units, and follows her window. */

@media (max-width: 700px) and (orientation: portrait) {
  #play .picture { aspect-ratio: 760 / 520; }
}

/* ---- Sideways phone: there's no room under the words, so the button goes beside them. */

@media (max-height: 500px) and (orientation: landscape) {
  /* The stage leaves 145 pixels, for three rows of words, unless it would be under 120 itself. */
  #play .stage { margin-bottom: 8px; }
  #play .picture { max-height: max(100dvh - 145px, 120px); }

  #play.parted .outlook { display: none; }
  #play:is(.passing, .parted) .draft { --footer-room: 4px; flex-direction: row; align-items: start; gap: 10px; }
  #play:is(.passing, .parted) .sentence { min-height: 0; padding: 4px 8px; border-radius: 12px; }
  #play:is(.passing, .parted) footer { position: static; padding: 0; }
  #play:is(.passing, .parted) footer p { display: none; }
  #play:is(.passing, .parted) .main-button { width: calc(6 * var(--type)); min-width: 0; height: calc(4.5 * var(--type)); padding-inline: 4px; white-space: normal; line-height: 1.2; }
}

/* ==== Making room while the train passes ====

   Each limit is about where the longest sentence, of fifty words, would leave too little of the
   stage. layouts.tests and test/large_type.py try screens close to them. */

/* On any screen, the stage gets only the height that the words leave. Under --least-height it's
   better to scroll than to have no stage. 312 is a screenful of the smallest phone held sideways,
   which is 320 pixels tall. */
#play.passing { --least-height: 312px; max-height: max(var(--screenful), var(--least-height)); }

/* Narrower than that phone's 568, the words and the button take up to 400 pixels, and 480 leaves
   a little for the stage. */
@media (max-width: 560px) {
  #play.passing { --least-height: 480px; }
}

/* Larger type shrinks until the screen is 38 times as tall as it and 44 times as wide, but never
   below the ordinary 16 pixels. That leaves the stage two thirds of its ordinary height, with some
   to spare. So type of 24 pixels keeps its size from 1056 by 912 upward. */
#play.passing { --type: min(1rem, max(16px, min(100dvh / 38, 100vw / 44))); }

/* 1. The choices go. The limits in ems are the same with ordinary type, and grow with larger. */
@media (max-width: 860px), (max-height: 720px), (max-width: 53.75em), (max-height: 45em) {
  #play.passing .choices { display: none; }
  #play.passing .desk { grid-template-columns: minmax(0, 1fr); }
}

/* 2. So does the line that gives the train's pace and the market's noise. */
@media (max-width: 860px), (max-height: 720px) {
  #play.passing .outlook { display: none; }
}

/* 3. The words give up their handles' room, and may change rows. A tablet, at 768, keeps them.
   With a --slack of 1 they're larger and spaced out, and with 0 they're packed. */
@media (max-width: 767px), (max-height: 720px) {
  #play .prompter { --slack: 1; }
  #play .prompter .sortable-handle { display: none; }
  #play .prompter .lines { gap: calc(12px * var(--slack)) calc(14px + 8px * var(--slack)); padding-inline: calc(12px * var(--slack)); }
  #play .prompter .lines li { min-height: 0; padding: 0; border: 0; }
  #play .prompter .spoken { padding: calc(2px * var(--slack)) calc(2px + 1px * var(--slack)); font-size: calc(0.9em + 0.2em * var(--slack)); }
  #play .prompter .mark { line-height: calc(1.15 + 0.35 * var(--slack)); }
}

/* 4. They're packed on all but a tall phone or a wide window. */
@media (max-width: 860px) and (max-height: 720px), (max-height: 500px), (max-width: 359px) {
  #play .prompter { --slack: 0; }
}

/* 5. On a morning with a fifth choice they're packed on any phone, and closer still, so that four
   rows fit on one that's held sideways. */
@media (max-width: 560px), (max-height: 500px) {
  #play.has-fifth-choice .prompter { --slack: 0; }
  #play.has-fifth-choice .prompter .spoken { line-height: 1.2; }
}

/* 6. The hint beside the button goes. */
@media (max-width: 860px) and (max-height: 600px) {
  #play.passing footer p { display: none; }
}
