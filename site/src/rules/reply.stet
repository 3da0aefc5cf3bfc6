// The card that the passenger writes overnight, and the face that she makes. Both are worked out
// from a reading and nothing else.
import ./reading { Reading, Tone }
import ./scoring {
  comes_after_compliment, effect_of, effects_of, has_heard, worth, worth_of_remark, worth_unmended,
}
import ./word_lists { capitalized }

pub data Card { message: Text, postscript: Text? = none }

pub fn Card.text(self) -> Text {
  // It leaves out neither part.
  claim result.starts_with(@message)
  claim if @postscript is some(postscript) { result.ends_with(postscript) }

  if @postscript is some(postscript) { "{@message} P.S. {postscript}" } else { @message }
}

const silence = "You took a big breath, and kept it. I thought about that all the way to the sea."

// In these, a # stands for the words that she heard.
const puzzlements: List<Text> = [
  "“#” WHAT? I didn't sleep.",
  "“#…” I asked the conductor, and he doesn't know either.",
  "“#…” I have thought of eleven endings. Two are rude.",
  "I got as far as “#”, and then it was all durians.",
  "“#…” and then a wall.",
  "“#…” The monk says that it's complete as it is.",
  "“#…” I leaned out for the rest, and got a face full of awning.",
  "I have put “#” in my diary, and left the page blank after it.",
]

// A guess may be wrong, and may be her last card, so none of these is sure or asks for the rest.
fn lines_for(guess: Tone?) -> List<Text> {
  match guess else :puzzle {
    :compliment => [
      "“#…” I suspect a compliment, and have blushed on account.",
      "“#…” A compliment, I think. I sat up straighter in case.",
      "“#…” That smelled like a compliment. The hat assumes so.",
    ]
    :question => [
      "“#…” That was turning into a question. I say “possibly”.",
      "“#…” A question, I think. I tried it on the monk.",
      "“#…” I suspect a question. I had such a good answer, too.",
    ]
    :joke => [
      "“#…” I expect that was a joke, so I laughed on credit.",
      "“#…” That had the look of a joke. The awnings got the end.",
      "“#…” A joke, I think. The conductor very nearly smiled.",
    ]
    :offer => [
      "“#…” That had the makings of an offer. I've cleared a space.",
      "“#…” An offer, I think. I was brought up to refuse twice.",
      "“#…” I suspect an offer. I held out my hand for a mile.",
    ]
    :confession => [
      "“#…” That sounded like a confession. I held on to my hat.",
      "“#…” A confession, I think. I shan't tell the conductor.",
      "“#…” I suspect a confession. The monk looked away, politely.",
    ]
    :slight | :mix_up | :puzzle => puzzlements
  }
}

const rebuffs: List<Text> = [
  "“#.” Just like that? You might have said something nice first.",
  "“#”, with no warning. I swallowed a cough drop whole.",
  "“#”, and not one compliment first? One works up to these things.",
]

// She answers the whole remark that moved her most, and adds a line about any unfinished one.
pub fn reply_to(reading: Reading) -> Card {
  // Every reading has a card.
  claim never panics
  claim terminates
  claim if reading.remarks.is_empty() { result == Card { message: silence } }

  // The finished remarks come first, since `Phrasebook.read` leaves only the last one unfinished.
  spec finished = reading.remarks.count(remark => remark.is_whole)
  claim if finished > 0 {
    any at in 0..finished {
      moved_her_most(reading, finished, at) and result.message == answer(reading, at)
    }
  }

  // An unfinished remark gets the postscript, or the whole card if it's all that she heard.
  claim if reading.remarks.last() is some(last) {
    about_last = answer(reading, reading.remarks.size - 1)
    if finished == 0 {
      result == Card { message: about_last }
    } else {
      result.postscript == if last.is_whole { none } else { some(about_last) }
    }
  }

  last = reading.remarks.last() else return Card { message: silence }
  last_at = reading.remarks.size - 1
  weightiest = weightiest_whole_remark(reading)
    else return Card { message: answer(reading, last_at) }
  postscript = if last.is_whole { none } else { some(answer(reading, last_at)) }
  Card { message: answer(reading, weightiest), postscript }
}

// Of the first `count` remarks, none is worth more either way, and no later one is worth as much.
spec fn moved_her_most(reading: Reading, count: Int, at: Int) -> Bool {
  require 0 <= at < count <= reading.remarks.size

  weight = worth(reading, at).abs()
  every other in 0..count {
    worth(reading, other).abs() < weight or (worth(reading, other).abs() == weight and other <= at)
  }
}

// Of two that weigh the same, she remembers the later.
fn weightiest_whole_remark(reading: Reading) -> Int? {
  whole = List.filled_by(reading.remarks.count(remark => remark.is_whole), at => at)
  whole.max_by(at => (worth_of_remark(reading, at).abs(), at))
}

fn answer(reading: Reading, at: Int) -> Text {
  // She gives the reply that was written for it, unless it was a puzzle or a blunt confession.
  // A puzzle gets one of the lines for her guess at it.
  // If it finished yesterday's clause, she says that she sees, and answers the whole of that.
  spec heard = reading.remarks[at]
  spec understood = heard.yesterday?.whole else heard.words
  spec expected = if is_blunt(reading, at) {
    quote(understood, rebuffs)
  } else {
    heard.reply else quote(understood, lines_for(heard.guess))
  }

  claim if heard.yesterday is none {
    result == expected
  } else {
    result == "Oh, I SEE. " + expected
  }

  remark = reading.remarks[at]
  words = remark.yesterday?.whole else remark.words
  usual = if effect_of(reading, at) == :blunt {
    quote(words, rebuffs)
  } else {
    remark.reply else quote(words, lines_for(remark.guess))
  }

  if remark.is_fifth_choice() { "Oh, I SEE. {usual}" } else { usual }
}

spec fn is_blunt(reading: Reading, at: Int) -> Bool {
  require 0 <= at < reading.remarks.size

  reading.remarks[at].tone == :confession and not comes_after_compliment(reading, at)
}

// The length of the words picks the line, so that she doesn't often repeat herself.
fn quote(heard: [Text], lines: [Text]) -> Text {
  words = capitalized(heard.join(" "))
  lines[words.size % lines.size].replace("#", words)
}

pub type Mood = calm | pleased | smitten | puzzled | startled | cross

pub fn mood_of(reading: Reading) -> Mood {
  // Every reading has a face.
  claim never panics
  claim terminates

  // A slight outweighs a blunt confession, and that outweighs a softened one.
  spec count = reading.remarks.size
  claim result
    == if has_heard(reading, :slight, count) {
      :cross
    } else if any at in 0..count { is_blunt(reading, at) } {
      :startled
    } else if has_heard(reading, :confession, count) {
      :smitten
    } else if count == 0 or reading.remarks[count - 1].tone is :puzzle | :mix_up {
      :puzzled
    } else {
      :pleased
    }

  // She looks upset exactly when some remark has cost the player something, before any mending.
  claim (result is :cross | :startled) == any at in 0..count { worth_unmended(reading, at) < 0 }

  effects = effects_of(reading)
  if effects.has(:hurtful) { return :cross }
  if effects.has(:blunt) { return :startled }
  if effects.has(:cushioned) { return :smitten }
  if effects.is_empty() or effects.last() == :baffling { :puzzled } else { :pleased }
}
