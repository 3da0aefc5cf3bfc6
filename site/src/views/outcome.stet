// What came of today, once the train has gone.
import ../game
import ../rules/comic { remainder }
import ../rules/fifth_choice { missed_words }
import ../rules/punctuation { written_out }
import ../rules/scoring { effect_of, worth_of_day, worth_of_remark }
import ./scrolling
import ./wording { seconds, signed, verdict }

pub view WhatWasHeard() {
  live kept_for_tomorrow = game.diary.fifth_choice(game.day_index + 1).map(missed_words) else []

  <div class="outcome">
    <p>"In {seconds(game.run?.earshot() else 0)} seconds, she heard"</p>
    <p class="heard">
      if game.reading.remarks.is_empty() {
        "nothing at all."
      } else {
        "“{written_out(game.reading)}”"
      }
    </p>
    if not @kept_for_tomorrow.is_empty() {
      <p id="tomorrow" class="tomorrow" on.mount={scrolling.show_tomorrow()}>
        "Tomorrow you can finish with “{@kept_for_tomorrow.join(" ")}”."
      </p>
    }
    if game.run?.passing() is some(passing) and passing.unheard.size > @kept_for_tomorrow.size {
      lost = remainder(game.day.phrases, passing, skipped: @kept_for_tomorrow.size)
      <p class="unheard">"She'll never know about “{lost}”."</p>
    }
  </div>
}

pub view Remarks() {
  <section class="remarks" aria-labelledby="remarks-title">
    <h2 id="remarks-title">
      "How she took it" <span class="total">{signed(worth_of_day(game.reading))}</span>
    </h2>
    if game.reading.remarks.is_empty() { <p>"Silence is a puzzle too, and costs nothing."</p> }
    <ul>
      for at, remark in game.reading.remarks key at {
        effect = effect_of(game.reading, at)
        <li>
          <div>
            <q>{remark.words.join(" ")}</q> " " <small>{verdict(remark, effect)}</small>
          </div>
          <strong class={effect.name}>{signed(worth_of_remark(game.reading, at))}</strong>
        </li>
      }
    </ul>
  </section>
}
