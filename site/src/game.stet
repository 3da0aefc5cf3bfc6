// What the page knows, and all that can change it.
import storage
import extra/sortable
import ./rules/diary { Diary }
import ./rules/earshot { fastest_whim, slowest_whim }
import ./rules/reading { Phrase }
import ./rules/rehearsal { words_in }
import ./rules/run { Run }
import ./rules/speech { Passing }
import ./story/story { day_count }

// Only the area `:unsent` outlasts a browser that's killed. A diary that an earlier version of the
// page left in `:local` stands in until the first save.
live earlier = storage.slot("diary", Diary(), shows_notice: false, on.outside_change: clear_desk())

live saved = storage.slot(
  "diary",
  @earlier.value,
  area: :unsent,
  shows_notice: false,
  on.outside_change: clear_desk(),
)

pub live diary = @saved.value

// The page reports these itself, since a slot's own notice would lie over the button.
pub live has_save_failed = @saved.has_failed

pub live is_save_unreadable =
  @saved.is_unreadable or (@saved.found is none and @earlier.is_unreadable)

// The clauses that the player has chosen today, in order.
pub var sentence: List<Phrase> = []

// Today's passing, from the folding of the awnings until the player goes on to the next morning.
pub var run: Run? = none
var run_day = 0

pub live day_index = if @run is none { @diary.passings.size } else { @run_day }
pub live day = @diary.morning(min(@day_index, day_count - 1))

// The choice that finishes yesterday's clause.
pub live fifth_choice = @diary.fifth_choice(@day_index)

// What she has made of today's words so far.
pub live reading = @day.phrases.read(@run?.heard_so_far() else [])

pub type Phase = arranging | passing | parted | ended

pub live phase: Phase = match @run {
  some(run) => if run.is_over() { :parted } else { :passing }
  none => if @diary.is_full() { :ended } else { :arranging }
}

pub fn toggle(clause: Phrase) {
  if @phase != :arranging { return }
  if @sentence.has(clause) {
    @sentence.retain(other => other != clause)
  } else {
    @sentence.push(clause)
  }
}

pub fn reorder(move: sortable.Move<Text>) {
  if @phase == :arranging { move.apply(edit @sentence, clause => clause.text()) }
}

pub fn fold_awnings() {
  if @phase != :arranging or @sentence.is_empty() { return }
  whim = slowest_whim + Random.below(fastest_whim - slowest_whim + 1)
  @run_day = @day_index
  @run = Run(@day.conditions, words_in(@sentence), whim)
}

pub fn bite_tongue() {
  if edit @run is some(run) { run.bite() }
}

pub fn next_morning() {
  if @phase == :parted { clear_desk() }
}

pub fn start_over() {
  clear_desk()
  @saved.set(Diary())
  if @earlier.found is not none { @earlier.set(Diary()) }
}

fn clear_desk() {
  @sentence = []
  @run = none
}

task drive_train {
  run while @run is not none

  var last_frame = await Window.next_frame()
  loop {
    now = await Window.next_frame()

    // A hidden tab gets no frames, and the train waits for the player to come back.
    advance(u16((now.round() - last_frame.round()).to_int_clamped(0, 250)))
    last_frame = now
  }
}

// The day is saved at the moment that she goes out of earshot, when nothing can change it any more.
fn advance(milliseconds: u16) {
  had_passed = @run?.has_passed() else return
  if edit @run is some(run) { run.advance(milliseconds) }
  if @run is some(run) and run.has_passed() and not had_passed { save(@run_day, run.passing()) }
}

// If another tab has played this day meanwhile, this one catches up with it.
fn save(index: Int, passing: Passing) {
  if not @saved.change(it => it.record(index, passing)) { clear_desk() }
}
