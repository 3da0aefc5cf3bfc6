import ../rules/earshot { Whim }
import ../rules/reading { words_of }
import ../story/story { days }

test "the window only moves forward, and is drawn within earshot exactly while she can hear" (
  whim: Whim,
) {
  day = days[each(0, 11, 16, 19, 29)]
  var run = Run(day.conditions, [], whim), last_x = waiting_x
  while not run.is_over() {
    x = window_position(run, reach_of(day))
    expect x >= last_x
    expect ((x - stall_x).abs() <= reach_of(day) + 0.001) == (0 <= run.now <= run.earshot())
    last_x = x
    run.advance(100)
  }
}

test "her face follows the sentence as it comes" {
  words = words_of("your hat is ridiculous in the best way")
  moods = [1000, 1700, 2000, 3100].map(now => {
    var run = Run(days[0].conditions, words, 100)
    run.advance(u16(lead_in + now))
    passing_scene(days[0], run, 0.0).passenger.mood
  })

  expect moods == [:calm, :cross, :calm, :pleased]
}
