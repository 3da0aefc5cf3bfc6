// Finishing a clause that was cut off the day before. As in reading.stet, nothing that she
// understands is worked out from the clauses that the player chose.
import ./reading { Phrase, Phrasebook, Reading, Resumption, as_i_was_saying, begins_with }

// Every way to finish what she was left with, where `reading` is what she made of the book's day.
// If two clauses begin with the words that she has, she's ready for either.
pub fn ways_to_finish(book: Phrasebook, reading: Reading) -> List<Phrase> {
  last = reading.remarks.last() else return []
  if last.is_whole or last.tone is not :puzzle | :mix_up | :slight { return [] }

  var ways = List<Phrase>()
  for clause in book.clauses {
    if clause.words.size <= last.words.size or not begins_with(clause.words, last.words) {
      continue
    }

    ways.push(Phrase {
      words: as_i_was_saying + clause.words[last.words.size..],
      tone: clause.tone,
      reply: clause.late_reply else clause.reply,
      resumes: Resumption {
        beginning: last.words,
        whole: clause.words,
        mends: last.tone == :slight,
        was_wished_for: clause.tone == reading.wish,
        follows_compliment: reading.remarks.any(remark => remark.tone == :compliment),
      },
    })
  }

  ways
}

// The words of yesterday's clause that this way to finish it would give her.
pub fn missed_words(way: Phrase) -> List<Text> { way.words[as_i_was_saying.size..] }
