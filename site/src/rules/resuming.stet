// Finishing a clause that was cut off the day before. As in reading.stet, nothing that she
// understands is worked out from the clauses that the player chose.
import ./reading {
  Phrase, Phrasebook, Reading, Resumption, as_i_was_saying, begins_with, has_heard, opens,
}

// Every way to finish what she was left with, where `reading` is what she made of the book's day.
// If two clauses begin with the words that she has, she's ready for either.
pub fn ways_to_finish(book: Phrasebook, reading: Reading) -> List<Phrase> {
  claim every way in result {
    any clause in book.clauses {
      can_be_finished(clause, reading) and finishes(way, clause, reading)
    }
  }

  claim every clause in book.clauses {
    if can_be_finished(clause, reading) {
      any way in result { finishes(way, clause, reading) }
    }
  }

  // They all begin alike, but none is the start of another.
  claim every way in result { way.words[0] == "as" }
  claim if book.is_unambiguous() {
    every one in result {
      every other in result {
        if opens(one.words, other.words) { one == other }
      }
    }
  }

  last = reading.remarks.last() else return []
  if last.is_whole or last.tone is not :puzzle | :mix_up | :slight { return [] }

  var ways = List<Phrase>()
  for clause in book.clauses {
    if clause.words.size <= last.words.size or not begins_with(clause.words, last.words) {
      continue
    }

    ways.push(Phrase {
      words: as_i_was_saying + clause.words[last.words.size..],
      tone: clause.tone,
      reply: clause.late_reply else clause.reply,
      resumes: Resumption {
        beginning: last.words,
        whole: clause.words,
        mends: last.tone == :slight,
        was_wished_for: clause.tone == reading.wish,
        follows_compliment: reading.remarks.any(remark => remark.tone == :compliment),
      },
    })
  }

  prove every one in ways {
    every other in ways {
      if book.is_unambiguous() and opens(one.words, other.words) { one == other }
    }
  } by {
    ways_differ(book, reading, one, other)
  }

  ways
}

// If one way were the start of another, then so would its whole clause be.
proof fn ways_differ(book: Phrasebook, reading: Reading, one: Phrase, other: Phrase) {
  require any clause in book.clauses {
    can_be_finished(clause, reading) and finishes(one, clause, reading)
  }

  require any clause in book.clauses {
    can_be_finished(clause, reading) and finishes(other, clause, reading)
  }

  claim if book.is_unambiguous() and opens(one.words, other.words) { one == other }
}

// She was left with a beginning of the clause, and took it for a puzzle, a mix-up or a slight.
pub spec fn can_be_finished(clause: Phrase, reading: Reading) -> Bool {
  last = reading.remarks.last() else return false
  not last.is_whole
    and last.tone is :puzzle | :mix_up | :slight
    and last.words.size < clause.words.size
    and opens(last.words, clause.words)
}

// It has just the words that she missed, and stands for the whole clause as of yesterday.
pub spec fn finishes(way: Phrase, clause: Phrase, reading: Reading) -> Bool {
  last = reading.remarks.last() else return false
  resumed = way.resumes else return false
  last.words.size < clause.words.size
    and way.words == as_i_was_saying + clause.words[last.words.size..]
    and way.tone == clause.tone
    and way.reply == (clause.late_reply else clause.reply)
    and way.late_reply is none
    and resumed.beginning == last.words
    and resumed.whole == clause.words
    and resumed.mends == (last.tone == :slight)
    and resumed.was_wished_for == (clause.tone == reading.wish)
    and resumed.follows_compliment == has_heard(reading, :compliment, reading.remarks.size)
}

// The words of yesterday's clause that this way to finish it would give her.
pub fn missed_words(way: Phrase) -> List<Text> { way.words[as_i_was_saying.size..] }
