import ./word_lists { words_of }

// The window stays for 2800 milliseconds, and each word takes 560.
pub fn run_at(now: Int) -> Run {
  var run = Run(Conditions { pace: :late, din: :uproar }, words_of("mackerel ".repeat(7)), 100)
  run.advance(u16(now + lead_in))
  run
}

test "she hears each word as it ends, until the window has gone" {
  expect [-1, 559, 560, 2799, 2800, 9000].map(now => run_at(now).heard_so_far().size)
    == [0, 0, 1, 4, 5, 5]
}

test "the player talks on after she has gone" {
  expect [-1, 0, 1, 2800, 2801, 9000].map(now => run_at(now).begun().size) == [0, 0, 1, 5, 6, 7]
  expect run_at(3919).is_speaking() and not run_at(3920).is_speaking()
}

test "only the first bite counts, and only between the approach and the parting" {
  var run = run_at(600)
  run.bite()
  run.advance(1000)
  run.bite()
  expect run.passing().heard.size == 2 and run.begun().size == 2
  expect [-1001, -1000, 2799, 2800].map(now => run_at(now).can_bite()) == [false, true, true, false]
}

test "the word that the player is shown to be on is finished, even if they bite just as it begins" {
  var run = run_at(each(0, 1, 559, 560, 561))
  shown = run.begun().size
  run.bite()
  expect run.passing().heard.size == shown
}
