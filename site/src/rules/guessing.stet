// Her guess at the kind of clause that a puzzle was going to be. `Phrasebook.read` claims that each
// guess is fair, and reply.stet has the lines that she writes about one.
import ./fifth_choice { possible_fifth_choices }
import ./reading { Phrase, Phrasebook, Reading, Remark, Tone }
import ./reply { mood_of }
import ./scoring { worth_of_day }
import ./word_lists { begins_with, opens }

// Nobody says a clause twice. If two others begin alike, she can't know which was meant, and takes
// the first.
pub fn guess_at(clauses: [Phrase], beginning: [Text], earlier: [Remark]) -> Tone? {
  coming: read Phrase? = clauses.first_where(clause => {
    not clause.is_fifth_choice()
      and begins_with(clause.words, beginning)
      and not earlier.any(remark => remark.words == clause.words)
  })

  coming?.tone
}

// It's the kind of the first clause that could have been coming, or none if no clause could.
pub spec fn is_fair_guess(remark: Remark, clauses: [Phrase], earlier: [Remark]) -> Bool {
  kind = remark.guess
    else return every clause in clauses { not could_be_coming(clause, remark.words, earlier) }
  any at, clause in clauses {
    clause.tone == kind
      and could_be_coming(clause, remark.words, earlier)
      and every other in 0..at { not could_be_coming(clauses[other], remark.words, earlier) }
  }
}

// It's one of the day's own clauses, begins with these words, and hasn't been heard already.
spec fn could_be_coming(clause: Phrase, words: [Text], earlier: [Remark]) -> Bool {
  clause.yesterday is none
    and opens(words, clause.words)
    and every remark in earlier { remark.words != clause.words }
}

// It's only a guess. Whatever else she had guessed, or with no guess at all, the day would have the
// same worth and face, and leave the same fifth choices possible.
pub proof fn guesses_change_nothing(book: Phrasebook, one: Reading, other: Reading) {
  require one.wish == other.wish and one.remarks.size == other.remarks.size
  require every at, remark in one.remarks {
    other.remarks[at] == Remark { ..remark, guess: other.remarks[at].guess }
  }

  claim worth_of_day(one) == worth_of_day(other)
  claim mood_of(one) == mood_of(other)
  claim every choice in possible_fifth_choices(book, one) {
    possible_fifth_choices(book, other).has(choice)
  }
}
