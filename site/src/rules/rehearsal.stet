// What would come of a sentence at each place where it could be cut off.
import ../story/day { Day }
import ./earshot { Chance }
import ./reading { Effect, Phrase, Reading, Tone }

// The end of one word. The tone and the effect are those of the remark that she'd be left with.
pub data Stop {
  word: Text,
  chance: Chance,
  waits_for_cry: Bool,
  reading: Reading,
  tone: Tone,
  effect: Effect,
}

pub data Line { clause: Phrase, first_word: Int, stops: List<Stop> }

pub fn words_in(sentence: [Phrase]) -> List<Text> { sentence.flat_map(clause => clause.words) }

pub fn rehearse(day: Day, sentence: [Phrase]) -> List<Line> {
  stops = stops_in(day, words_in(sentence))
  var lines = List<Line>(), at = 0
  for clause in sentence {
    lines.push(Line { clause, first_word: at, stops: stops[at..at + clause.words.size] })
    at += clause.words.size
  }

  lines
}

fn stops_in(day: Day, words: [Text]) -> List<Stop> {
  spans = day.conditions.schedule(words)
  List.filled_by(words.size, at => {
    reading = day.phrases.read(words[..at + 1])
    last = reading.remarks.size - 1
    Stop {
      word: words[at],
      chance: day.conditions.chance(spans[at]),
      waits_for_cry: spans[at].from > (if at == 0 { 0 } else { spans[at - 1].to }),
      tone: reading.remarks[last].tone,
      effect: reading.effect(last),
      reading,
    }
  })
}
