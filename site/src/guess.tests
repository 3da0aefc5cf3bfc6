// Her guess at what was coming, on her card and in the strip.
import test_tabs { css, wait }
import ./helpers { open_on_day, open_with, say }
import ./rules/diary { diary_from, diary_of, passing }

with test_tabs

test "her guess is the whole card, is the same after a reload, and leaves the fifth choice alone" {
  set_time_limit(120s)
  tab = open_on_day(1)
  say(tab, ["take a mango"], bite_after: "take a")
  tab.click("Next morning")
  for _ in 0..2 {
    wait(2s)
    expect tab.texts(css(".score, .reply p, .fifth-choice .clause")) == [
      "Closeness 0",
      "“Take a…” That had the makings of an offer. I've cleared a space.",
      "as I was saying mango for the road",
    ]
    expect tab.name_of(css(".stage canvas")).ends_with("The passenger looks puzzled.")
    tab.reload()
  }
}

test "her guess is the postscript after a finished clause, on the stage and in the next panel" {
  set_time_limit(120s)
  cut = passing("is that book any good the butler", unheard: "did it with a durian")
  tab = open_with(diary_from(2, [cut]))
  wait(2s)
  message = "Nobody has died yet, but I remain hopeful."
  postscript = "P.S. “The butler…” That had the look of a joke. The awnings got the end."
  expect tab.texts(css(".score, .reply p")) == ["Closeness 3", message, postscript]
  say(tab, ["seven across"])
  expect tab.name_of(css(".panels canvas:nth-of-type(3)"))
    .contains("Her card: {message} {postscript} You: ")
}

test "a clause that she guessed at is finished as ever, and its guess stays in the strip" {
  set_time_limit(120s)
  tab = open_with(diary_of([passing("your hat is ridiculous in the", unheard: "best way")]))
  wait(2s)
  guess = "“Your hat is ridiculous in the…” That smelled like a compliment. The hat assumes so."
  expect tab.texts(css(".score, .reply p")) == ["Closeness 0", guess]
  say(tab, ["as I was saying"])
  expect tab.texts(css(".score, .total")) == ["Closeness 3", "+3"]
  expect tab.name_of(css(".panels canvas:nth-of-type(2)"))
    == "Day 2: The Book. Her card: {guess} You: As I was saying, best way. She looks pleased."

  tab.click("Next morning")
  wait(2s)
  expect tab.texts(css(".reply p"))
    == ["Oh, I SEE. Thank you. The hat has been told, and is being unbearable about it."]
}

test "a game that was saved before she guessed gets her guesses, in its old panels too" {
  set_time_limit(120s)
  tab = open_on_day(1)
  silence = `{"heard":[],"unheard":[]},`
  first = `{"heard":["take","a"],"unheard":["mango","for","the","road"]},`
  last = `{"heard":["what","is","that"],"unheard":["thing","going","to","be"]}`
  start = each(silence, first)
  tab.store(:unsent, "diary", "\{\"passings\":[{start}{silence.repeat(6)}{last}]}")
  tab.reload()
  wait(2s)
  expect tab.texts(css(".score, .reply p, .caption h2")) == [
    "Closeness 0",
    "“What is that…” That was turning into a question. I say “possibly”.",
    "Day 9: The Heat",
  ]
  second_panel = tab.name_of(css(".panels canvas:nth-of-type(2)"))
  expect second_panel.contains("“Take a…” That had the makings of an offer.") == (start == first)
}
