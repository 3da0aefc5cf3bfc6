// Finishing yesterday's clause, from the morning that it's cut off to her answer.
import test_tabs { css, wait }
import ./helpers { choose, open_on_day, open_with, say, words_shown }
import ./rules/diary { diary_from, diary_of, passing, slighted_hat }

with test_tabs

test "only the clause that was cut off is kept for tomorrow, and not the ones after it" {
  set_time_limit(120s)
  tab = open_on_day(1)
  say(tab, ["your hat", "take a mango", "are you lost"], bite_after: "ridiculous")
  expect tab.texts(css(".tomorrow, .unheard")) == [
    "Tomorrow you can finish with “in the best way”.",
    "She'll never know about “take a mango for the road, are you lost or just going far”.",
  ]
  tab.click("Next morning")
  expect tab.texts(css(".fifth-choice .clause")) == ["as I was saying in the best way"]
}

test "there's no tomorrow to finish day 30 in" {
  set_time_limit(120s)
  tab = open_on_day(30)
  say(tab, ["goodbye"], bite_after: "goodbye")
  expect tab.texts(css(".heard, .tomorrow, .unheard"))
    == ["“Goodbye—”", "She'll never know about “is too long to fit in”."]
}

test "the fifth choice shows the beginning and the kind, and its words are marked like any others" {
  tab = open_with(diary_of([slighted_hat]))
  expect tab.count(css(".choice")) == 5
  expect tab.texts(css(".fifth-choice small, .fifth-choice .clause, .fifth-choice .tone")) == [
    "Yesterday she heard “your hat is ridiculous—”",
    "as I was saying in the best way",
    "compliment",
  ]

  choose(tab, ["as I was saying", "is that book"])
  expect words_shown(tab, marked: ".sure")
    == "as I was saying in the best way is that book any good"
  expect tab.texts(css(".mark")).join(" ") == "? ? ? ? ? ? ? +5 ? ? ? ? +3"
  tab.drag(css(".sentence li", showing: "book"), css(".sentence li", showing: "saying"))
  tab.hover(css(".spoken", text: "way"))
  expect tab.texts(css(".consequence")) == [
    "Cut off after “way”, she's left with a compliment, just as she hoped yesterday, and the slight is mended. That's +8 for the day.",
  ]
}

test "of two clauses that begin alike, only the one that was chosen can be finished" {
  (meant, kind, mark) =
    each(("killed a cactus once", "confession", "+3"), ("can water it as you pass", "offer", "+1"))
  tab = open_with(diary_from(7, [passing("you would make a lovely shrub I", unheard: meant)]))
  expect tab.count(css(".choice")) == 5
  expect tab.texts(css(".fifth-choice .clause, .fifth-choice .tone"))
    == ["as I was saying {meant}", kind]
  choose(tab, ["as I was saying"])
  expect tab.texts(css(".mark")).last() == mark
}

test "yesterday's joke isn't shown as the one that she's hoping for today" {
  tab = open_with(diary_from(2, [passing("the butler did it", unheard: "with a durian")]))
  expect tab.texts(css(".choice:has(.wished) .clause")) == ["seven across is always mango"]
}

test "yesterday's clause is finished, mends the slight, and is answered the next morning" {
  set_time_limit(120s)
  tab = open_with(diary_of([slighted_hat]))
  say(tab, ["as I was saying", "is that book"])
  expect tab.texts(css(".score, .heard"))
    == ["Closeness 6", "“As I was saying, in the best way, is that book any good?”"]
  expect tab.texts(css(".remarks strong, .total")) == ["+8", "+5", "+3"]
  expect tab.texts(css(".remarks small")) == [
    "a compliment, just as she hoped yesterday, and the slight is mended",
    "a question, just as she hoped",
  ]

  tab.click("Next morning")
  wait(2s)
  expect tab.texts(css(".reply p"))
    == ["Oh, I SEE. Thank you. The hat has been told, and is being unbearable about it."]
  expect tab.name_of(css(".stage canvas")).ends_with("The passenger looks pleased.")
  expect tab.count(css(".choice")) == 4
}

test "yesterday's clause can be bitten off too, and then it's gone for good" {
  set_time_limit(120s)
  tab = open_with(diary_of([slighted_hat]))
  say(tab, ["as I was saying"], bite_after: "in the")
  expect tab.texts(css(".score, .heard, .tomorrow, .unheard"))
    == ["Closeness −2", "“As I was saying, in the—”", "She'll never know about “best way”."]
  expect tab.texts(css(".remarks small, .total")) == ["0", "a puzzle"]
  tab.click("Next morning")
  expect tab.count(css(".choice")) == 4
}

test "a game that was saved before there were fifth choices gets one, before and after a reload" {
  set_time_limit(120s)
  tab = open_on_day(1)
  silences = `{"heard":[],"unheard":[]},`.repeat(15)
  cut = `{"heard":["is","it","over"],"unheard":["or","is","it","just","a","bad","day"]}`
  tab.store(:unsent, "diary", "\{\"passings\":[{silences}{cut}]}")
  for _ in 0..2 {
    wait(2s)
    expect tab.texts(css(".score, .reply p, .fifth-choice .clause")) == [
      "Closeness −2",
      "No. Please don't ask me that.",
      "as I was saying or is it just a bad day",
    ]
    tab.reload()
  }
}
