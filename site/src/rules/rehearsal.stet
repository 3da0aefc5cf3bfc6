// What would come of a sentence at each place where it could be cut off.
import ../story/day { Day }
import ./earshot { Chance, Whim }
import ./reading { Phrase, Reading, Remark }
import ./scoring { Effect, effect_of, worth_of_remark }

// The end of one word. The effect and the worth are those of the remark that she'd be left with.
pub data Stop {
  word: Text,
  chance: Chance,
  waits_for_cry: Bool,
  reading: Reading,
  remark: Remark,
  effect: Effect,
  worth: Int,
}

pub data Line { clause: Phrase, first_word: Int, stops: List<Stop> }

pub fn words_in(sentence: [Phrase]) -> List<Text> { sentence.flat_map(clause => clause.words) }

pub fn rehearse(day: Day, sentence: [Phrase]) -> List<Line> {
  // Each clause has a line, and the lines have every word's stop between them, in order.
  claim result.map(line => line.clause) == sentence
  claim every line in result { line.stops.size == line.clause.words.size }
  claim result.flat_map(line => line.stops) == stops_in(day, words_in(sentence))

  stops = stops_in(day, words_in(sentence))
  var lines = List<Line>(), at = 0
  for clause in sentence {
    invariant at == sentence[..lines.size].flat_map(done => done.words).size
    invariant lines.flat_map(line => line.stops) == stops[..at]

    lines.push(Line { clause, first_word: at, stops: stops[at..at + clause.words.size] })
    at += clause.words.size
  }

  lines
}

fn stops_in(day: Day, words: [Text]) -> List<Stop> {
  claim result.size == words.size
  claim every at, stop in result {
    last = stop.reading.remarks.size - 1
    stop.word == words[at]
      and last >= 0
      and stop.remark == stop.reading.remarks[last]
      and stop.effect == effect_of(stop.reading, last)
      and stop.worth == worth_of_remark(stop.reading, last)
  }

  spans = day.conditions.schedule(words)
  List.filled_by(words.size, at => {
    reading = day.phrases.read(words[..at + 1])
    last = reading.remarks.size - 1
    Stop {
      word: words[at],
      chance: day.conditions.chance(spans[at]),
      waits_for_cry: spans[at].from > (if at == 0 { 0 } else { spans[at - 1].to }),
      remark: reading.remarks[last],
      effect: effect_of(reading, last),
      worth: worth_of_remark(reading, last),
      reading,
    }
  })
}

// The desk never misleads. Wherever a sentence is really cut off, she's left with the reading that
// was marked there, and no word's color promised otherwise.
pub proof fn marks_come_true(day: Day, words: [Text], whim: Whim, bitten_at: Int?) {
  spec heard = day.conditions.deliver(words, whim, bitten_at).heard
  spec stops = stops_in(day, words)
  claim if heard.size > 0 { stops[heard.size - 1].reading == day.phrases.read(heard) }
  claim every at, stop in stops {
    match stop.chance {
      :sure => at < heard.size or bitten_at is not none
      :lost => at >= heard.size
      :maybe => true
    }
  }
}
