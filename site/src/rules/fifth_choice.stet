// The fifth choice, which finishes a clause that was cut off the day before. As in reading.stet,
// nothing that she understands is worked out from the clauses that the player chose.
import ./reading { Phrase, Phrasebook, Reading, Yesterday, as_i_was_saying }
import ./scoring { has_heard }
import ./word_lists { begins_with, opens }

// Every fifth choice that could come next, where `reading` is what she made of the book's day.
// If two clauses begin with the words that she has, she's ready for either.
pub fn possible_fifth_choices(book: Phrasebook, reading: Reading) -> List<Phrase> {
  claim every choice in result {
    any clause in book.clauses {
      can_be_finished(clause, reading) and finishes(choice, clause, reading)
    }
  }

  claim every clause in book.clauses {
    if can_be_finished(clause, reading) {
      any choice in result { finishes(choice, clause, reading) }
    }
  }

  // They all begin alike, but none is the start of another.
  claim every choice in result { choice.words[0] == "as" }
  claim if book.is_unambiguous() {
    every one in result {
      every other in result {
        if opens(one.words, other.words) { one == other }
      }
    }
  }

  last = reading.remarks.last() else return []
  if last.is_whole or last.tone is not :puzzle | :mix_up | :slight { return [] }

  var choices = List<Phrase>()
  for clause in book.clauses {
    if clause.words.size <= last.words.size or not begins_with(clause.words, last.words) {
      continue
    }

    choices.push(Phrase {
      words: as_i_was_saying + clause.words[last.words.size..],
      tone: clause.tone,
      reply: clause.late_wording else clause.reply,
      yesterday: Yesterday {
        beginning: last.words,
        whole: clause.words,
        mends: last.tone == :slight,
        was_wished_for: clause.tone == reading.wish,
        follows_compliment: reading.remarks.any(remark => remark.tone == :compliment),
      },
    })
  }

  prove every one in choices {
    every other in choices {
      if book.is_unambiguous() and opens(one.words, other.words) { one == other }
    }
  } by {
    choices_differ(book, reading, one, other)
  }

  choices
}

// If one choice were the start of another, then so would its whole clause be.
proof fn choices_differ(book: Phrasebook, reading: Reading, one: Phrase, other: Phrase) {
  require any clause in book.clauses {
    can_be_finished(clause, reading) and finishes(one, clause, reading)
  }

  require any clause in book.clauses {
    can_be_finished(clause, reading) and finishes(other, clause, reading)
  }

  claim if book.is_unambiguous() and opens(one.words, other.words) { one == other }
}

// She was left with a beginning of the clause, and took it for a puzzle, a mix-up or a slight.
pub spec fn can_be_finished(clause: Phrase, reading: Reading) -> Bool {
  last = reading.remarks.last() else return false
  not last.is_whole
    and last.tone is :puzzle | :mix_up | :slight
    and last.words.size < clause.words.size
    and opens(last.words, clause.words)
}

// It has just the words that she missed, and stands for the whole clause as of yesterday.
pub spec fn finishes(choice: Phrase, clause: Phrase, reading: Reading) -> Bool {
  last = reading.remarks.last() else return false
  yesterday = choice.yesterday else return false
  last.words.size < clause.words.size
    and choice.words == as_i_was_saying + clause.words[last.words.size..]
    and choice.tone == clause.tone
    and choice.reply == (clause.late_wording else clause.reply)
    and choice.late_wording is none
    and yesterday.beginning == last.words
    and yesterday.whole == clause.words
    and yesterday.mends == (last.tone == :slight)
    and yesterday.was_wished_for == (clause.tone == reading.wish)
    and yesterday.follows_compliment == has_heard(reading, :compliment, reading.remarks.size)
}

// The words of yesterday's clause that this fifth choice would give her.
pub fn missed_words(choice: Phrase) -> List<Text> { choice.words[as_i_was_saying.size..] }
