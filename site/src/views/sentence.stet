// The sentence word by word, with each word's chance of being heard and what it would leave her
// with.
import ../game
import ../rules/earshot { Chance }
import ../rules/rehearsal { Line, Stop }
import ../rules/scoring { worth_of_day }
import ./clause_list { ClauseList }
import ./wording { signed, verdict }

pub view Sentence(on.point: Stop?) {
  if game.sentence.is_empty() {
    <p class="prompt">
      "Choose what to say, and in what order. She'll hear only as far as you get. "
      <strong>"A confession needs a compliment before it."</strong>
    </p>
  } else {
    <ClauseList>
      view row(line) { <Trial line={line} on.point={on.point(value)}/> }
    </ClauseList>
  }
}

// A clause whose words can be tried as places to stop, by the pointer or by the arrow keys.
view Trial(line: Line, on.point: Stop?) {
  var tried = 0

  fn try_word(at: Int) {
    @tried = at.clamp(0, line.stops.size - 1)
    on.point(line.stops[@tried])
  }

  <span
    class="trial"
    role="group"
    tabindex="0"
    aria-label="Places to stop in “{line.clause.text()}”"
    on.focus={try_word(@tried)}
    on.keydown.left.prevent={try_word(@tried - 1)}
    on.keydown.right.prevent={try_word(@tried + 1)}
    on.keydown={if event.key == "Tab" { on.point(none) }}
    on.pointerleave={if not event.touch { on.point(none) }}
  >
    <Words line={line} tried={@tried} on.point={try_word(value)}/>
  </span>
}

// The same words while they're being said.
pub view Prompter() {
  live begun = game.run?.begun().size else 0

  <div class="prompter">
    <ClauseList>
      view row(line) { <Words line={line} begun={@begun}/> }
    </ClauseList>
  </div>
}

table chance_label(chance: Chance) -> Str {
  :sure  => "sure to be heard"
  :maybe => "up to the driver"
  :lost  => "too late"
}

view Words(line: Line, begun: Int = 0, tried: Int? = none, on.point: Int) {
  <span class="words">
    for at, stop in line.stops key at {
      if stop.waits_for_cry and game.day.conditions.cry is some(cry) {
        <span class="cry">{cry.words}</span>
      }
      <span
        class="word {stop.chance.name}"
        class.said={line.first_word + at < begun}
        class.tried={tried == at}
        role="img"
        aria-label="{stop.word}: {chance_label(stop.chance)}, {verdict(stop.remark, stop.effect)}"
        on.pointerenter={on.point(at)}
      >
        <span class="spoken">{stop.word}</span>
        <span class="mark {stop.effect.name}">
          match stop.remark.tone {
            :puzzle => "?"
            :mix_up => "?!"
            else => "{signed(stop.worth)}"
          }
        </span>
      </span>
    }
  </span>
}

pub view Consequence(stop: Stop) {
  <p class="consequence">
    "Cut off after “{stop.word}”, she's left with "
    <strong>{verdict(stop.remark, stop.effect)}</strong>
    ". That's {signed(worth_of_day(stop.reading))} for the day."
  </p>
}

pub view Legend() {
  <p class="legend">
    for chance in Chance.all {
      <span class="key {chance.name}">{chance_label(chance)}</span>
    }
    <span>"Under each word is how she'd take it if you got no further."</span>
  </p>
}
