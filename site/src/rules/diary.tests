import ../story/day { Day }
import ../story/story { arrangements }
import ./earshot { Whim, fastest_whim }
import ./reading { words_of }

pub fn passing(heard: Str, unheard: Str = "") -> Passing {
  Passing { heard: words_of(heard), unheard: words_of(unheard) }
}

pub fn diary_of(passings: [Passing]) -> Diary {
  var diary = Diary()
  for day, entry in passings { expect diary.record(day, entry) }
  diary
}

// Plays every day with the sentence that turns out best at this whim, and never bites its tongue.
pub fn best_play(whim: Whim) -> Diary { diary_of(days.map(day => best_passing(day, whim))) }

fn best_passing(day: Day, whim: Whim) -> Passing {
  sentences =
    arrangements(day.phrases.clauses).map(clauses => clauses.flat_map(clause => clause.words))
  passings = sentences.map(words => day.conditions.deliver(words, whim, none))
  passings.max_by(tried => day.phrases.read(tried.heard).warmth())
    else panic("there is no sentence")
}

test "tomorrow's card answers what was heard today" {
  diary = diary_of([
    passing("your hat is ridiculous", "in the best way"),
    passing("is that book any good"),
  ])
  expect diary.card(0) is none and diary.card(3) is none
  expect diary.card(1)?.message == "It was my mother's hat. She also had views on fruit sellers."
  expect diary.card(2)?.message == "Nobody has died yet, but I remain hopeful."
  expect diary.closeness() == -2 + 3
}

test "a day can't be recorded twice, or early, or after the last" {
  var diary = diary_of([passing("your hat")])
  expect not diary.record(0, passing("I")) and not diary.record(2, passing("I"))
  var full = diary_of(List.filled(30, passing("I")))
  expect full.is_full() and not full.record(30, passing("I"))
}

expect [-9, 24, 25, 59, 60, 99, 100].map(bond_at)
  == [:strangers, :strangers, :nodding, :nodding, :friends, :friends, :dear]

test "the dearest bond can be reached with the worst luck, and saying nothing leaves you strangers" {
  expect best_play(fastest_whim).bond() == :dear
  expect diary_of(List.filled(30, passing(""))).closeness() == 0
}
