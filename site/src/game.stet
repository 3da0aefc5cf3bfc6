// What the page knows, and all that can change it.
import storage
import extra/sortable
import ./rules/diary { Diary }
import ./rules/reading { Phrase }
import ./story/story { day_count, days }

live saved = storage.slot("diary", Diary(), on.outside_change: clear_desk())
pub live diary = @saved.value

// The clauses that the player has chosen today, in order.
pub var sentence: List<Phrase> = []

pub live day_index = @diary.passings.size
pub live day = days[min(@day_index, day_count - 1)]

pub fn toggle(clause: Phrase) {
  if @sentence.has(clause) {
    @sentence.retain(other => other != clause)
  } else {
    @sentence.push(clause)
  }
}

pub fn reorder(move: sortable.Move<Text>) { move.apply(edit @sentence, clause => clause.text()) }

fn clear_desk() { @sentence = [] }
