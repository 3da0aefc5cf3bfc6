// What the passenger makes of the words that she has heard. Nothing here is told which clauses the
// player chose, so two sentences that begin alike can't be told apart until they differ.
import ./guessing { guess_at, is_fair_guess }
import ./word_lists { begins_with, opens, words_of }

pub table Tone | label: Str {
  compliment   | "compliment"
  question     | "question"
  joke         | "joke"
  offer        | "offer"
  confession   | "confession"
  slight       | "slight"
  mix_up       | "mix-up"
  puzzle       | "puzzle"
}

pub type Words = List<Text> where it.size > 0

// A fifth choice is these words, and then the rest of a clause that was cut off yesterday.
pub const as_i_was_saying: List<Text> = ["as", "I", "was", "saying"]

// What a fifth choice brings with it from yesterday.
pub data Yesterday {
  beginning: List<Text>,
  whole: List<Text>,
  // She took the beginning for a slight.
  mends: Bool,
  was_wished_for: Bool,
  follows_compliment: Bool,
}

// Some words that mean something to her, and what she'd write back. A clause has a late wording if
// its usual reply would be untrue a day later.
pub data Phrase {
  words: Words,
  tone: Tone,
  reply: Text,
  late_wording: Text? = none,
  yesterday: Yesterday? = none,
}

pub fn phrase(tone: Tone, text: Str, reply: Str, late_wording: Text? = none) -> Phrase {
  Phrase { words: words_of(text), tone, reply, late_wording }
}

pub fn Phrase.text(self) -> Text { @words.join(" ") }

pub fn Phrase.is_fifth_choice(self) -> Bool { @yesterday is not none }

// What can be understood on one day. A beginning is a clause cut short that means something else.
pub data Phrasebook { clauses: List<Phrase>, beginnings: List<Phrase>, wish: Tone }

// One part of what she heard. A puzzle has no reply ready, but she may guess what it was to be.
pub data Remark {
  words: List<Text>,
  tone: Tone,
  reply: Text?,
  is_whole: Bool,
  yesterday: Yesterday? = none,
  guess: Tone? = none,
}

// A fifth choice that's cut off is only a puzzle, so this means that she heard all of it.
pub fn Remark.is_fifth_choice(self) -> Bool { @yesterday is not none }

pub fn Remark.mends(self) -> Bool { @yesterday?.mends else false }

pub data Reading { remarks: List<Remark>, wish: Tone }

pub fn Phrasebook.read(self, heard: [Text]) -> Reading {
  // Any words at all have a reading, which accounts for each of them once and in order.
  claim never panics
  claim terminates
  claim result.remarks.flat_map(remark => remark.words) == heard
  claim result.wish == @wish

  // Only the last remark can be unfinished.
  claim every i, remark in result.remarks { remark.is_whole or i == result.remarks.size - 1 }

  // A remark has a meaning only if she heard every word of a phrase that has that meaning.
  claim every remark in result.remarks {
    if remark.is_whole {
      any phrase in @clauses { is_taken_as(remark, phrase) }
    } else if remark.reply is not none {
      any phrase in @beginnings { is_taken_as(remark, phrase) }
    } else {
      remark.tone == :puzzle and every phrase in @beginnings { phrase.words != remark.words }
    }
  }

  // Words are only taken to be unfinished if they don't begin with a whole clause, other than a
  // second fifth choice.
  claim every remark in result.remarks {
    remark.is_whole or every clause in @clauses {
      if opens(clause.words, remark.words) {
        clause.is_fifth_choice() and any other in result.remarks { other.is_fifth_choice() }
      }
    }
  }

  // Yesterday's clause is finished once at most, and only when she has heard the end of it.
  claim every i, remark in result.remarks {
    if remark.is_fifth_choice() {
      remark.is_whole and every j in 0..i { not result.remarks[j].is_fifth_choice() }
    }
  }

  // She guesses only at words that have no reply of their own, and then whenever a clause fits.
  claim every i, remark in result.remarks {
    if remark.reply is none {
      is_fair_guess(remark, @clauses, result.remarks[..i])
    } else {
      remark.guess is none
    }
  }

  claim every remark in result.remarks { remark.words.size > 0 }

  var remarks = List<Remark>(), at = 0
  while at < heard.size {
    decreases heard.size - at

    remark = @first_remark(heard[at..], remarks)
    at += remark.words.size
    remarks.push(remark)
  }

  Reading { remarks, wish: @wish }
}

fn Phrasebook.first_remark(self, rest: [Text], earlier: [Remark]) -> Remark {
  is_fifth_choice_open = not earlier.any(remark => remark.is_fifth_choice())
  finished: read Phrase? = @clauses.first_where(
    clause => begins_with(rest, clause.words)
      and (is_fifth_choice_open or not clause.is_fifth_choice())
  )
  if finished is some(clause) {
    return Remark {
      words: clause.words,
      tone: clause.tone,
      reply: clause.reply,
      is_whole: true,
      yesterday: clause.yesterday,
    }
  }

  if @beginnings.first_where(beginning => beginning.words == rest) is some(beginning) {
    return Remark { words: rest, tone: beginning.tone, reply: beginning.reply, is_whole: false }
  }

  guess = guess_at(@clauses, rest, earlier)
  Remark { words: rest, tone: :puzzle, reply: none, is_whole: false, guess }
}

pub spec fn is_taken_as(remark: Remark, phrase: Phrase) -> Bool {
  remark.words == phrase.words
    and remark.tone == phrase.tone
    and remark.reply == phrase.reply
    and if remark.is_whole { remark.yesterday == phrase.yesterday }
}

// No clause is the start of another.
pub spec fn Phrasebook.is_unambiguous(self) -> Bool {
  every one in @clauses {
    every other in @clauses {
      if opens(one.words, other.words) { one == other }
    }
  }
}

// No clause is a fifth choice, or begins like one.
pub spec fn Phrasebook.is_all_new(self) -> Bool {
  every clause in @clauses { not clause.is_fifth_choice() and clause.words[0] != "as" }
}

// Whichever clauses the player has finished, and whatever she hears after them, she takes each of
// them as it was meant. The desk has only one fifth choice.
pub proof fn finished_clauses_are_recognized(book: Phrasebook, finished: [Phrase], heard: [Text]) {
  require book.is_unambiguous()
  require every clause in finished { book.clauses.has(clause) }
  require finished.count(clause => clause.is_fifth_choice()) <= 1
  require opens(finished.flat_map(clause => clause.words), heard)
  claim are_recognized(finished, book.read(heard).remarks)

  remarks_line_up(book, finished, book.read(heard).remarks, false)
}

spec fn are_recognized(finished: [Phrase], remarks: [Remark]) -> Bool {
  finished.size <= remarks.size
    and every i, clause in finished { remarks[i].is_whole and is_taken_as(remarks[i], clause) }
}

// The first remark and the first clause open the same words, so one is the start of the other, and
// they're the same. The rest follow in turn.
proof fn remarks_line_up(
  book: Phrasebook,
  finished: [Phrase],
  remarks: [Remark],
  has_fifth_choice: Bool,
) {
  require book.is_unambiguous()
  require every clause in finished { book.clauses.has(clause) }
  require finished.count(clause => clause.is_fifth_choice()) <= if has_fifth_choice { 0 } else { 1 }
  require opens(finished.flat_map(clause => clause.words), remarks.flat_map(remark => remark.words))
  require every i, remark in remarks {
    if remark.is_whole {
      any clause in book.clauses { is_taken_as(remark, clause) }
    } else {
      i == remarks.size - 1 and not remark.is_fifth_choice() and every clause in book.clauses {
        if opens(clause.words, remark.words) {
          clause.is_fifth_choice()
            and (has_fifth_choice or any other in remarks { other.is_fifth_choice() })
        }
      }
    }
  }

  claim are_recognized(finished, remarks)

  if finished.size > 0 {
    meant = finished.flat_map(clause => clause.words)
    heard = remarks.flat_map(remark => remark.words)
    prove meant == finished[0].words + finished[1..].flat_map(clause => clause.words)
    prove heard == remarks[0].words + remarks[1..].flat_map(remark => remark.words)
    prove opens(finished[0].words, remarks[0].words) or opens(remarks[0].words, finished[0].words)
    remarks_line_up(
      book,
      finished[1..],
      remarks[1..],
      has_fifth_choice or remarks[0].is_fifth_choice(),
    )
  }
}
