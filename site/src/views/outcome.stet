// What came of today, once the train has gone.
import ../game
import ../rules/comic { remainder }
import ./wording { seconds, signed, verdict }

pub view WhatWasHeard() {
  <div class="outcome">
    <p>"In {seconds(game.run?.earshot() else 0)} seconds, she heard"</p>
    <p class="heard">
      if game.reading.remarks.is_empty() {
        "nothing at all."
      } else {
        "“{game.reading.sentence()}”"
      }
    </p>
    if game.run?.passing() is some(passing) and not passing.unheard.is_empty() {
      <p class="unheard">"She'll never know about “{remainder(game.day.phrases, passing)}”."</p>
    }
  </div>
}

pub view Remarks() {
  <section class="remarks" aria-labelledby="remarks-title">
    <h2 id="remarks-title">
      "How she took it" <span class="total">{signed(game.reading.warmth())}</span>
    </h2>
    if game.reading.remarks.is_empty() { <p>"Silence is a puzzle too, and costs nothing."</p> }
    <ul>
      for at, remark in game.reading.remarks key at {
        effect = game.reading.effect(at)
        <li>
          <div>
            <q>{remark.words.join(" ")}</q> " " <small>{verdict(remark, effect)}</small>
          </div>
          <strong class={effect.name}>{signed(game.reading.warmth_of(at))}</strong>
        </li>
      }
    </ul>
  </section>
}
