import ../rules/earshot { fastest_whim, slowest_whim }
import ../rules/punctuation { punctuated }
import ../rules/reading { Phrase }
import ../rules/reply { kinds_named_in, reply_to }

fn starts(whole: Phrase, part: Phrase) -> Bool {
  part.words.size <= whole.words.size and whole.words[..part.words.size] == part.words
}

// Every order of every choice of the clauses.
pub fn arrangements(clauses: [Phrase]) -> List<List<Phrase>> {
  var found: List<List<Phrase>> = [[]]
  for first in clauses {
    for rest in arrangements(clauses.filter(other => other != first)) { found.push([first] + rest) }
  }

  found
}

test "each day has a compliment, a confession, and a way to grant her wish" {
  for day in days {
    tones = day.phrases.clauses.map(clause => clause.tone)
    expect tones.size == 4 and Set.of(tones).size == 4
    expect tones.has(:compliment) and tones.has(:confession) and tones.has(day.phrases.wish)
  }
}

test "each beginning is the start of a clause, and no clause is the start of another" {
  for day in days {
    clauses = day.phrases.clauses
    for beginning in day.phrases.beginnings {
      expect clauses.any(clause => starts(clause, beginning) and clause.words != beginning.words)
    }

    for clause in clauses { expect clauses.count(other => starts(other, clause)) == 1 }

    // Of two beginnings with the same words, the second's reply could never be given.
    beginnings = day.phrases.beginnings.map(beginning => beginning.words)
    expect Set.of(beginnings).size == beginnings.size
  }
}

test "there is always time for her wish, and never for everything" {
  for day in days {
    wish = day.phrases.clauses.filter(clause => clause.tone == day.phrases.wish)
    expect day.conditions.deliver(wish[0].words, fastest_whim, none).unheard == []

    // The order matters, since it decides how long a word waits for a cry.
    for clauses in arrangements(day.phrases.clauses).filter(clauses => clauses.size == 4) {
      everything = clauses.flat_map(clause => clause.words)
      expect day.conditions.deliver(everything, slowest_whim, none).unheard != []
    }
  }
}

test "every stopping point of every sentence is read as the clauses that were finished" {
  phrases = days[each(0..days.size)].phrases
  for sentence in arrangements(phrases.clauses) {
    // The stops in earlier clauses are those of a shorter arrangement.
    last = sentence.last() else continue
    finished = sentence[..sentence.size - 1]
    for count in 1..=last.words.size {
      tail = last.words[..count]
      reading = phrases.read(finished.flat_map(clause => clause.words) + tail)
      meant = (phrases.clauses + phrases.beginnings).first_where(phrase => phrase.words == tail)
      expect reading.remarks.map(remark => remark.tone)
        == finished.map(clause => clause.tone) + [meant?.tone else :puzzle]
      expect not reply_to(reading).message.is_blank()

      // She guesses at every puzzle, and can be wrong only if another unsaid clause begins alike.
      guess = reading.remarks[finished.size].guess
      heard = Phrase { ..last, words: tail }
      alike = phrases.clauses.filter(clause => starts(clause, heard) and not finished.has(clause))
      expect guess == if meant is none { some(alike[0].tone) } else { none }
      expect meant is not none or guess == last.tone or alike.size > 1
      if guess is some(kind) {
        card = reply_to(reading)
        line = card.postscript else card.message
        expect (card.postscript is none) == finished.is_empty()
        expect line.lower_ascii().starts_with("“{tail.join(" ").lower_ascii()}…”")
        expect kinds_named_in(line) == [kind]
      }

      // Written out, it's the words that she heard, with nothing added but commas and a capital.
      expect punctuated(reading).map(word => word.replace(",", "").lower_ascii())
        == (finished.flat_map(clause => clause.words) + tail).map(word => word.lower_ascii())
    }
  }
}

test "the story's puzzles reach all fifteen of her guesses" {
  var lines = Set<Text>()
  for day in days {
    for clause in day.phrases.clauses {
      for count in 1..clause.words.size {
        reading = day.phrases.read(clause.words[..count])
        if reading.remarks[0].tone != :puzzle { continue }
        lines.add(reply_to(reading).message.cut_text("”").1 else "")
      }
    }
  }

  expect lines.size == 15
}
