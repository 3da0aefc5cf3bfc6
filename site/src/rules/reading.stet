// What the passenger makes of the words that she has heard. Nothing here is told which clauses the
// player chose, so two sentences that begin alike can't be told apart until they differ.

pub table Tone | label: Str {
  compliment   | "compliment"
  question     | "question"
  joke         | "joke"
  offer        | "offer"
  confession   | "confession"
  slight       | "slight"
  mix_up       | "mix-up"
  puzzle       | "puzzle"
}

pub type Words = List<Text> where it.size > 0

// Some words that mean something to her, and what she'd write back.
pub data Phrase { words: Words, tone: Tone, reply: Text }

pub fn Phrase.text(self) -> Text { @words.join(" ") }

// What can be understood on one day. A beginning is a clause cut short that means something else.
pub data Phrasebook { clauses: List<Phrase>, beginnings: List<Phrase>, wish: Tone }

// One part of what she heard. A puzzle has no reply ready.
pub data Remark { words: List<Text>, tone: Tone, reply: Text?, is_whole: Bool }

pub data Reading { remarks: List<Remark>, wish: Tone }

pub fn Phrasebook.read(self, heard: [Text]) -> Reading {
  // Any words at all have a reading, which accounts for each of them once and in order.
  claim never panics
  claim terminates
  claim result.remarks.flat_map(remark => remark.words) == heard
  claim result.wish == @wish

  // Only the last remark can be unfinished.
  claim every i, remark in result.remarks { remark.is_whole or i == result.remarks.size - 1 }

  // A remark has a meaning only if she heard every word of a phrase that has that meaning.
  claim every remark in result.remarks {
    if remark.is_whole {
      any phrase in @clauses { is_taken_as(remark, phrase) }
    } else if remark.reply is not none {
      any phrase in @beginnings { is_taken_as(remark, phrase) }
    } else {
      remark.tone == :puzzle
        and every phrase in @beginnings + @clauses { phrase.words != remark.words }
    }
  }

  var remarks = List<Remark>(), at = 0
  while at < heard.size {
    decreases heard.size - at

    remark = @first_remark(heard[at..])
    at += remark.words.size
    remarks.push(remark)
  }

  Reading { remarks, wish: @wish }
}

spec fn is_taken_as(remark: Remark, phrase: Phrase) -> Bool {
  remark.words == phrase.words and remark.tone == phrase.tone and remark.reply == phrase.reply
}

fn Phrasebook.first_remark(self, rest: [Text]) -> Remark {
  if @clauses.first_where(clause => begins_with(rest, clause.words)) is some(clause) {
    return Remark { words: clause.words, tone: clause.tone, reply: clause.reply, is_whole: true }
  }

  if @beginnings.first_where(beginning => beginning.words == rest) is some(beginning) {
    return Remark { words: rest, tone: beginning.tone, reply: beginning.reply, is_whole: false }
  }

  Remark { words: rest, tone: :puzzle, reply: none, is_whole: false }
}

fn begins_with(words: [Text], start: [Text]) -> Bool {
  start.size <= words.size and words[..start.size] == start
}

// How a remark lands, given those before it.
pub table Effect | warmth: Int {
  welcome        | 1
  wished_for     | 3
  cushioned      | 3
  blunt          | -2
  hurtful        | -2
  baffling       | 0
}

pub fn Reading.effect(self, at: Int) -> Effect {
  require 0 <= at < @remarks.size
  claim result.warmth == worth(self, at)

  // A confession warms her if she has already heard a compliment, and otherwise it chills her.
  claim if @remarks[at].tone == :confession {
    result.warmth == if (any i in 0..at { @remarks[i].tone == :compliment }) { 3 } else { -2 }
  }

  // Merely puzzling her never costs anything, and a slight never pays.
  claim if @remarks[at].tone is :puzzle | :mix_up { result.warmth == 0 }
  claim if @remarks[at].tone == :slight { result.warmth < 0 }

  tone = @remarks[at].tone
  earlier = @remarks[..at]
  match tone {
    :confession => if earlier.any(remark => remark.tone == :compliment) {
      :cushioned
    } else {
      :blunt
    }
    :slight => :hurtful
    :mix_up | :puzzle => :baffling
    _ if tone == @wish and not earlier.any(remark => remark.tone == tone) => :wished_for
    else => :welcome
  }
}

pub fn Reading.effects(self) -> List<Effect> { List.filled_by(@remarks.size, at => @effect(at)) }

pub fn Reading.warmth(self) -> Int {
  // Every reading has a worth, which is that of its remarks added up.
  claim never panics
  claim terminates
  claim result == range_list(0, @remarks.size).sum(at => worth(self, at))
  claim -2 * @remarks.size <= result <= 3 * @remarks.size

  @effects().sum(effect => effect.warmth)
}

// What a remark is worth, in README.md's words and numbers.
pub spec fn worth(reading: Reading, at: Int) -> Int {
  require 0 <= at < reading.remarks.size

  tone = reading.remarks[at].tone
  match tone {
    :puzzle | :mix_up => 0
    :slight => -2
    :confession => if has_heard(reading, :compliment, at) { 3 } else { -2 }
    :compliment | :question | :joke | :offer => if tone == reading.wish
        and not has_heard(reading, tone, at) {
      3
    } else {
      1
    }
  }
}

// Whether one of the first `count` remarks has this tone.
pub spec fn has_heard(reading: Reading, tone: Tone, count: Int) -> Bool {
  require count <= reading.remarks.size

  any i in 0..count { reading.remarks[i].tone == tone }
}

// The words as they'd be written down, with a capital letter, and a comma between remarks.
pub fn Reading.punctuated(self) -> List<Text> {
  claim result.size == @remarks.flat_map(remark => remark.words).size

  var written = List<Text>()
  for remark in @remarks {
    if edit written.last() is some(word) { word.add(",") }
    written.extend(remark.words)
  }

  if edit written.first() is some(word) { word = capitalized(word) }
  written
}

// A sentence that was cut off ends in a dash.
pub fn Reading.sentence(self) -> Text {
  claim never panics
  claim terminates

  last = @remarks.last() else return "…"
  ending = if not last.is_whole { "—" } else if last.tone == :question { "?" } else { "." }
  @punctuated().join(" ") + ending
}

pub fn capitalized(text: Str) -> Text {
  first = text.first_bytes(1)
  first.upper_ascii() + text[first.size..]
}

pub fn phrase(tone: Tone, text: Str, reply: Str) -> Phrase {
  Phrase { words: words_of(text), tone, reply }
}

pub fn words_of(text: Str) -> List<Text> { text.words().list().map(word => Text(word)) }
