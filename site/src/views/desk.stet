// Where the player arranges a sentence while the train waits at the signal.
import icons { Icon }
import ../game
import ../rules/earshot { Conditions, fastest_whim, slowest_whim }
import ../rules/reading { Phrase }
import ../rules/rehearsal { Stop }
import ./main_button { MainButton }
import ./outcome { Remarks, WhatWasHeard }
import ./sentence { Consequence, Legend, Prompter, Sentence }
import ./wording { a_tone, seconds }

pub view Desk() {
  var tried: Stop? = none

  task forget_what_was_tried {
    restart on game.sentence

    @tried = none
  }

  <div class="desk {game.phase.name}">
    if game.phase == :parted { <Remarks/> } else { <Choices/> }
    <section class="draft" aria-label="Your sentence">
      <Outlook conditions={game.day.conditions}/>
      <div class="sentence">
        match game.phase {
          :arranging => <Sentence on.point={@tried = value}/>
          :passing => <Prompter/>
          :parted | :ended => <WhatWasHeard/>
        }
      </div>
      <footer>
        <Hint tried={@tried}/>
        <MainButton/>
      </footer>
    </section>
  </div>
}

view Choices() {
  // The story lists its best ideas first, so the order here is alphabetical.
  live clauses = game.day.phrases.clauses
    .filter(clause => not clause.is_fifth_choice())
    .sorted_by(clause => clause.text().lower_ascii())

  <section class="choices" aria-labelledby="choices-title">
    <h2 id="choices-title">
      "On your mind" <small class="wish">"She's hoping for {a_tone(game.day.phrases.wish)}"</small>
    </h2>
    for clause in @clauses key clause.text() { <Choice clause={clause}/> }
    if game.fifth_choice is some(clause) { <Choice clause={clause}/> }
  </section>
}

view Choice(clause: Phrase) {
  live place = game.sentence.find(clause)
  live reminder =
    clause.yesterday.map(yesterday => "Yesterday she heard “{yesterday.beginning.join(" ")}—”")

  <button
    class="plain choice"
    class.fifth-choice={clause.is_fifth_choice()}
    aria-label="{clause.text()} ({clause.tone.label})"
    aria-describedby={if @reminder is not none { "reminder" } else { none }}
    aria-pressed={@place is not none}
    disabled={game.phase != :arranging}
    on.click={game.toggle(clause)}
  >
    <span class="place">
      if @place is some(at) { "{at + 1}" } else { <Icon name={icons.plus}/> }
    </span>
    <span class="wording">
      if @reminder is some(reminder) { <small id="reminder">{reminder}</small> }
      <span class="clause">{clause.text()}</span>
    </span>
    <span
      class="tone"
      class.wished={not clause.is_fifth_choice() and clause.tone == game.day.phrases.wish}
    >
      {clause.tone.label}
    </span>
  </button>
}

view Outlook(conditions: Conditions) {
  <dl class="outlook">
    <div><dt><Icon name={icons.train_front}/>"Train"</dt><dd>{conditions.pace.label}</dd></div>
    <div><dt><Icon name={icons.megaphone}/>"Market"</dt><dd>{conditions.din.label}</dd></div>
    <div>
      <dt><Icon name={icons.ear}/>"In earshot"</dt>
      <dd>
        "{seconds(conditions.earshot(fastest_whim))} to {seconds(conditions.earshot(slowest_whim))} s"
      </dd>
    </div>
  </dl>
}

view Hint(tried: Stop?) {
  match game.phase {
    :arranging => if tried is some(stop) { <Consequence stop={stop}/> } else { <Legend/> }
    :passing => <p>
      "Watch her window. If the next clause won't fit, you can stop after the word you're on."
    </p>
    :parted | :ended => <p>"She'll think it over, and answer tomorrow."</p>
  }
}
