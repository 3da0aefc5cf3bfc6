import ../rules/diary { diary_of, passing, slighted_hat }
import ../rules/earshot { Whim }
import ../rules/word_lists { words_of }
import ../story/story { days }

test "the window only moves forward, and is drawn within earshot exactly while she can hear" (
  whim: Whim,
) {
  day = days[each(0, 11, 16, 19, 29)]
  var run = Run(day.conditions, [], whim), last_x = waiting_x
  while not run.is_over() {
    x = window_position(run, reach_of(day))
    expect x >= last_x
    expect ((x - stall_x).abs() <= reach_of(day) + 0.001) == (0 <= run.now <= run.earshot())
    last_x = x
    run.advance(100)
  }
}

test "her face follows the sentence as it comes" {
  words = words_of("your hat is ridiculous in the best way")
  moods = [1000, 1700, 2000, 3100].map(now => {
    var run = Run(days[0].conditions, words, 100)
    run.advance(u16(lead_in + now))
    passing_scene(days[0], run, 0.0).passenger?.mood else :calm
  })

  expect moods == [:calm, :cross, :calm, :pleased]
}

test "the balloon has the words begun so far, and inks only those that she has heard" {
  // The window leaves at 3709 ms, in the middle of "scared", and "nice" begins at 4490.
  words = words_of("I will be here you are tough as durian I am scared too nice weather")
  var run = Run(days[16].conditions, words, 111)
  run.advance(u16(lead_in + 4400))
  speech = passing_scene(days[16], run, 0.0).speech
  expect speech.filter(word => word.color == ink).map(word => word.text).join(" ")
    == "I will be here, you are tough as durian, I am"
  expect speech.filter(word => word.color == faint).map(word => word.text) == ["scared", "too"]
}

test "once she has gone, her face is that of the words she heard, however the sentence goes on" {
  // The window leaves at 6493 ms, between the ends of "ridiculous" and "in". "way" ends at 7575.
  words = words_of(
    "are you lost or just going far take a mango for the road your hat is ridiculous in the best way"
  )
  var run = Run(days[0].conditions, words, 110)
  run.advance(u16(lead_in + each(6493, 7000, 9000)))
  scene = passing_scene(days[0], run, 0.0)
  expect scene.passenger?.mood == :cross and scene.player.mood == :startled
}

test "she's pleased by yesterday's clause only once she has heard its last word" {
  day = diary_of([slighted_hat]).morning(1)

  // "way" ends at 2680 ms.
  (now, mood) = each((2679, Mood.calm), (2680, Mood.pleased))
  var run = Run(day.conditions, words_of("as I was saying in the best way"), 100)
  run.advance(u16(lead_in + now))
  scene = passing_scene(day, run, 0.0)
  expect scene.passenger?.mood == mood
  expect scene.speech.map(word => word.text).join(" ") == "As I was saying, in the best way"
}

test "she leaves puzzled by a clause that she guesses at, and pleased once it's finished" (
  whim: Whim,
) {
  diary = diary_of([passing("your hat is ridiculous in the", unheard: "best way")])
  (at, heard, mood) = each(
    (0, "your hat is ridiculous in the", Mood.puzzled),
    (1, "as I was saying best way", Mood.pleased),
  )
  day = diary.morning(at)
  var run = Run(day.conditions, words_of(heard), whim)
  run.advance(u16(lead_in + run.earshot()))
  expect passing_scene(day, run, 0.0).passenger?.mood == mood
}
