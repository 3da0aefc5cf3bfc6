// Where the player arranges a sentence while the train waits at the signal.
import icons { Icon }
import extra/sortable { Sortable }
import ../game
import ../rules/earshot { Chance, Conditions, fastest_whim, slowest_whim }
import ../rules/reading { Phrase }
import ../rules/rehearsal { Line, Stop, rehearse }
import ./wording { a_tone, seconds, signed, verdict }

pub view Desk() {
  <div class="desk">
    <Hand/>
    <section class="draft" aria-label="Your sentence">
      <Outlook conditions={game.day.conditions}/>
      <Sentence/>
    </section>
  </div>
}

view Hand() {
  // The story lists its best ideas first, so the order here is alphabetical.
  live clauses = game.day.phrases.clauses.sorted_by(clause => clause.text().lower_ascii())

  <section class="hand" aria-labelledby="hand-title">
    <h2 id="hand-title">
      "On your mind" <small class="wish">"She's hoping for {a_tone(game.day.phrases.wish)}"</small>
    </h2>
    for clause in @clauses key clause.text() { <Choice clause={clause}/> }
  </section>
}

view Choice(clause: Phrase) {
  live place = game.sentence.find(clause)

  <button
    class="plain choice"
    aria-label="{clause.text()} ({clause.tone.label})"
    aria-pressed={@place is not none}
    on.click={game.toggle(clause)}
  >
    <span class="place">
      if @place is some(at) { "{at + 1}" } else { <Icon name={icons.plus}/> }
    </span>
    <span class="clause">{clause.text()}</span>
    <span class="tone" class.wished={clause.tone == game.day.phrases.wish}>
      {clause.tone.label}
    </span>
  </button>
}

view Outlook(conditions: Conditions) {
  <dl class="outlook">
    <div><dt><Icon name={icons.train_front}/>"Train"</dt><dd>{conditions.pace.label}</dd></div>
    <div><dt><Icon name={icons.megaphone}/>"Market"</dt><dd>{conditions.din.label}</dd></div>
    <div>
      <dt><Icon name={icons.ear}/>"In earshot"</dt>
      <dd>
        "{seconds(conditions.earshot(fastest_whim))} to {seconds(conditions.earshot(slowest_whim))} s"
      </dd>
    </div>
  </dl>
}

view Sentence() {
  var tried: Stop? = none
  live lines = rehearse(game.day, game.sentence)

  task forget_what_was_tried {
    restart on game.sentence

    @tried = none
  }

  <div class="sentence">
    if @lines.is_empty() {
      <p class="prompt">
        "Choose what to say, and in what order. She'll hear only as far as you get. "
        <strong>"A confession needs a compliment before it."</strong>
      </p>
    } else {
      <Sortable
        items={@lines}
        id={line => line.clause.text()}
        name={line => line.clause.text()}
        label="Clauses, in the order you'll say them"
        flow={:across}
        on.move={game.reorder(value)}
      >
        view row(line) { <Words line={line} on.point={@tried = value}/> }
      </Sortable>
    }
  </div>
  <footer>
    if @tried is some(stop) { <Consequence stop={stop}/> } else { <Legend/> }
  </footer>
}

table chance_label(chance: Chance) -> Str {
  :sure  => "sure to be heard"
  :maybe => "up to the driver"
  :lost  => "too late"
}

view Words(line: Line, on.point: Stop?) {
  <span class="words" on.pointerleave={if not event.touch { on.point(none) }}>
    for at, stop in line.stops key at {
      if stop.waits_for_cry and game.day.conditions.cry is some(cry) {
        <span class="cry">{cry.words}</span>
      }
      <span
        class="word {stop.chance.name}"
        role="img"
        aria-label="{stop.word}: {chance_label(stop.chance)}, {verdict(stop.tone, stop.effect)}"
        on.pointerenter={on.point(stop)}
      >
        <span class="spoken">{stop.word}</span>
        <span class="mark {stop.effect.name}">
          match stop.tone {
            :puzzle => "?"
            :mix_up => "?!"
            else => "{signed(stop.effect.warmth)}"
          }
        </span>
      </span>
    }
  </span>
}

view Consequence(stop: Stop) {
  <p class="consequence">
    "Cut off after “{stop.word}”, she's left with "
    <strong>{verdict(stop.tone, stop.effect)}</strong>
    ". That's {signed(stop.reading.warmth())} for the day."
  </p>
}

view Legend() {
  <p class="legend">
    for chance in Chance.all {
      <span class="key {chance.name}">{chance_label(chance)}</span>
    }
    <span>"Under each word is how she'd take it if you got no further."</span>
  </p>
}
