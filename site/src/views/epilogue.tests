import test_tabs { css, wait }
import ../helpers { open_on_day, open_with, say }
import ../rules/diary { best_play, diary_from, diary_of, passing }
import ../rules/earshot { fastest_whim }

with test_tabs

test "the thirtieth passing leads to her last card, the ending and the totals" {
  set_time_limit(120s)
  tab = open_with(
    diary_of(
      [passing("your hat is ridiculous", unheard: "in the best way")]
        + List.filled(28, passing("well", unheard: "I"))
    )
  )
  say(tab, ["goodbye is too long"])
  tab.click("Next morning")
  wait(2s)
  expect tab.texts(css(".reply p, .caption h2"))
    == ["Then we had better not say it.", "Day 31: A Face on a Train"]
  expect tab.texts(css(".epilogue dd")) == ["39", "32", "1"]
  expect tab.texts(css(".bond, .score")) == ["Strangers", "Closeness −1"]
  expect tab.count(css(".panels canvas")) == 31 and tab.count(css(".choice")) == 0
  expect tab.name_of(css(".panels canvas:last-of-type"))
    == "Day 31: A Face on a Train. Her card: Then we had better not say it."
}

test "day 29's clause can be finished on day 30, and its words aren't among those she never will" {
  set_time_limit(120s)
  tab = open_with(diary_from(29, [passing("I blame", unheard: "the timetable I am not ready")]))
  say(tab, ["as I was saying"])
  tab.click("Next morning")
  wait(2s)
  expect tab.texts(css(".reply p")) == ["Oh, I SEE. I've written to it in the strongest terms."]
  expect tab.texts(css(".epilogue dd")) == ["8", "4", "29"]
}

test "her last card can be a guess, though there's no morning left to finish the clause in" {
  set_time_limit(120s)
  cut = passing("there is", unheard: "a stool here with your name on it")
  tab = open_with(diary_from(30, [cut]))
  wait(2s)
  guess = "“There is…” I suspect an offer. I held out my hand for a mile."
  expect tab.texts(css(".score, .reply p, .caption h2"))
    == ["Closeness 0", guess, "Day 31: A Face on a Train"]
  expect tab.name_of(css(".panels canvas:last-of-type"))
    == "Day 31: A Face on a Train. Her card: {guess}"
}

test "each bond has its own ending" {
  set_time_limit(120s)
  (good_days, bond, title) = each(
    (0, "Strangers", "A Face on a Train"),
    (10, "On nodding terms", "Gerald Stays"),
    (20, "Window friends", "To Be Continued"),
    (30, "Worth missing a stop for", "The Rest of the Sentence"),
  )
  tab = open_with(
    diary_of(
      best_play(fastest_whim).passings[..good_days] + List.filled(30 - good_days, passing(""))
    )
  )
  expect tab.texts(css(".bond, .caption h2")) == [bond, "Day 31: {title}"]
}
