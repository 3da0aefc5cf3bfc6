// What came of today, once the train has gone.
import ../game
import ../rules/comic { remainder }
import ../rules/reading { Reading }
import ./wording { seconds, signed, verdict }

live passing = game.diary.passings.get(game.day_index)
live reading: Reading = game.day.phrases.read(@passing?.heard else [])

pub view WhatWasHeard() {
  <div class="outcome">
    <p>"In {seconds(game.run?.earshot() else 0)} seconds, she heard"</p>
    <p class="heard">
      if @reading.remarks.is_empty() { "nothing at all." } else { "“{@reading.sentence()}”" }
    </p>
    if @passing is some(passing) and not passing.unheard.is_empty() {
      <p class="unheard">"She'll never know about “{remainder(game.day, passing)}”."</p>
    }
  </div>
}

pub view Remarks() {
  <section class="remarks" aria-labelledby="remarks-title">
    <h2 id="remarks-title">
      "How she took it" <span class="total">{signed(@reading.warmth())}</span>
    </h2>
    if @reading.remarks.is_empty() { <p>"Silence is a puzzle too, and costs nothing."</p> }
    <ul>
      for at, remark in @reading.remarks key at {
        effect = @reading.effect(at)
        <li>
          <div>
            <q>{remark.words.join(" ")}</q> " " <small>{verdict(remark.tone, effect)}</small>
          </div>
          <strong class={effect.name}>{signed(effect.warmth)}</strong>
        </li>
      }
    </ul>
  </section>
}
