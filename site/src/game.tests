import json
import test_tabs {
  BrowserTab, TabStorageArea, becomes_true, css, open_blank_tab, open_tab, role, wait,
}
import ./helpers { choose, open_on_day, open_with, said, say, wait_for_parting, wait_until_said }
import ./rules/diary { diary_from, diary_of, passing, slighted_hat }
import ./story/story { days }

with test_tabs

fn seconds_shown(tab: BrowserTab) -> F64 {
  tab.texts(css(".outcome p"))[0].words().list()[1].to_float() else panic("no time is shown")
}

test "a compliment and then a confession are heard, scored, and answered the next morning" {
  set_time_limit(120s)
  tab = open_on_day(1)
  expect tab.count(css(".reply")) == 0
  say(tab, ["your hat", "I have been staring"])
  expect tab.texts(css(".heard"))
    == ["“Your hat is ridiculous in the best way, I have been staring since the signal.”"]
  expect tab.texts(css(".remarks strong, .total")) == ["+6", "+3", "+3"]
  expect tab.count(css(".unheard")) == 0
  expect tab.has_text(css("main > [role=status]"), "She heard: Your hat is ridiculous in the best")

  tab.click("Next morning")
  wait(2s)
  expect tab.texts(css(".caption h2")) == ["Day 2: The Book"]
  expect tab.texts(css(".reply p")) == ["I know. You gave a man his change twice."]
  expect tab.has_text(css("main > [role=status]"), "Day 2. I know. You gave a man")
  expect tab.count(css(".prompt")) == 1
}

test "each word is marked as said once its time has come" {
  set_time_limit(120s)
  tab = open_on_day(1)
  choose(tab, ["your hat"])
  tab.click("Fold the awnings")

  // The train takes 2400 ms to come. "Ridiculous" begins 1005 ms after that, and "way" 2660 ms.
  wait(3800ms)
  expect said(tab) == "your hat is ridiculous"
  wait(1450ms)
  expect said(tab) == "your hat is ridiculous in the best way"
}

test "a bitten tongue leaves her with the beginning, and she answers that" {
  set_time_limit(120s)
  tab = open_on_day(1)
  choose(tab, ["your hat"])
  tab.click("Fold the awnings")
  wait_until_said(tab, "ridiculous")
  tab.press("space")
  expect tab.is_visible("Tongue bitten")
  wait_for_parting(tab)
  expect tab.texts(css(".heard, .resumable, .unheard"))
    == ["“Your hat is ridiculous—”", "Tomorrow you can finish with “in the best way”."]
  expect tab.texts(css(".remarks small, .total")) == ["−2", "a slight"]
  tab.click("Next morning")
  wait(2s)
  expect tab.texts(css(".reply p"))
    == ["It was my mother's hat. She also had views on fruit sellers."]
}

test "a long sentence is cut off where the time that's shown ran out" {
  set_time_limit(120s)
  tab = open_on_day(17)
  say(tab, ["I will be here", "tough as durian", "I am scared", "nice weather"])
  shown = seconds_shown(tab)
  expect 3.4 <= shown <= 5.0

  // The words end at these times, and the time shown is rounded to a tenth of a second.
  ends = [
    0.245, 0.625, 0.915, 1.295, 1.63, 1.965, 2.39, 2.68, 3.15, 3.395, 3.685, 4.155, 4.49, 4.87,
    5.385,
  ]
  heard = tab.texts(css(".heard"))[0].words().list().size
  expect ends.count(end => end <= shown - 0.05) <= heard <= ends.count(end => end <= shown + 0.05)
  quoted = tab.texts(css(".resumable, .unheard")).map(line => Text(line.cut_text("“").1 else ""))
  expect heard + quoted.join(" ").words().list().size == 17
}

test "the driver is sometimes faster than the day's pace and sometimes slower, within the forecast" {
  set_time_limit(120s)
  tab = open_on_day(1)
  tab.resize(480, 900)
  tab.set_frame_rate(4)
  var times = List<F64>()
  for _ in 0..8 {
    say(tab, ["take a mango"])
    times.push(seconds_shown(tab))
    tab.store(:unsent, "diary", `{"passings": []}`)
  }

  // At the day's pace, five meters take 7.1 seconds.
  expect tab.texts(css(".outlook dd"))[2] == "5.9 to 8.7 s"
  expect times.all(time => 5.9 <= time <= 8.7)
  expect times.any(time => time < 6.8) and times.any(time => time > 7.5)
}

test "the train waits for a sentence, and a double click doesn't bite" {
  set_time_limit(120s)
  tab = open_on_day(1)
  expect tab.is_disabled("Fold the awnings")
  tab.press_in("Fold the awnings", "enter")
  choose(tab, ["take a mango"])
  tab.double_click("Fold the awnings")
  expect tab.is_disabled(css(".choice", showing: "your hat"))
  wait_for_parting(tab)
  expect tab.texts(css(".heard")) == ["“Take a mango for the road.”"]
}

test "the train waits while the tab is hidden" {
  set_time_limit(120s)
  tab = open_on_day(1)
  choose(tab, ["your hat"])
  tab.click("Fold the awnings")
  tab.hide()
  wait(1m)
  tab.show()
  wait(500ms)
  expect tab.is_visible("Bite your tongue") and tab.count(css(".said")) == 0
}

test "a reload starts the day again while she's in earshot, and keeps it once she has gone" {
  set_time_limit(120s)
  tab = open_on_day(12)
  choose(tab, ["come back"])
  tab.click("Fold the awnings")
  wait(4s)
  tab.reload()
  expect tab.texts(css(".caption h2")) == ["Day 12: Running Late"]
  say(tab, ["come back"])
  tab.reload()
  wait(2s)
  expect tab.texts(css(".caption h2, .reply p"))
    == ["I have a season ticket. But it's nice to be asked.", "Day 13: First Rain"]
}

test "a reload drops the clauses that were being arranged" {
  tab = open_on_day(12)
  choose(tab, ["come back", "worth the wait"])
  expect tab.count(css(".sentence li")) == 2
  tab.reload()
  expect tab.count(css(".sentence li")) == 0 and tab.is_disabled("Fold the awnings")
}

test "when two tabs play the same day, the first to finish counts and the other follows it" {
  set_time_limit(120s)
  first = open_on_day(12)
  second = open_tab("/")
  second.set_frame_rate(10)
  choose(first, ["come back"])
  choose(second, ["worth the wait"])
  first.click("Fold the awnings")
  wait(2s)
  second.click("Fold the awnings")
  wait(9s)
  expect first.texts(css(".heard")) == ["“Come back tomorrow.”"]
  expect second.texts(css(".caption h2, .reply p"))
    == ["I have a season ticket. But it's nice to be asked.", "Day 13: First Rain"]
}

test "the game goes on when nothing can be saved" {
  set_time_limit(120s)
  tab = open_on_day(12)
  tab.set_storage_full(true)
  for clause in ["come back", "the fish think"] {
    say(tab, [clause])
    tab.click("Next morning")
  }

  expect tab.texts(css(".caption h2")) == ["Day 14: A Cold"]
  expect tab.has_text(role(:alert), "couldn't be saved")

  // The next save that works has those days too.
  tab.set_storage_full(false)
  say(tab, ["I have ginger"])
  expect tab.count(role(:alert)) == 0
  tab.reload()
  expect tab.texts(css(".caption h2")) == ["Day 15: Flowers"]
}

test "a saved diary that can't be read gives a fresh start, and the player is told" {
  set_time_limit(120s)
  tab = open_on_day(12)
  expect tab.count(role(:alert)) == 0
  tab.store(:unsent, "diary", `{"passings": 7}`)
  tab.reload()
  expect tab.texts(css(".caption h2")) == ["Day 1: A Yellow Hat"]
  expect tab.has_text(role(:alert), "couldn't be read")
}

test "granting her wish on each of the thirty days makes you friends" {
  set_time_limit(10m)
  tab = open_on_day(1)
  tab.resize(480, 900)
  tab.set_frame_rate(4)
  for day in days {
    wish = day.phrases.clauses.filter(clause => clause.tone == day.phrases.wish)[0]
    say(tab, [wish.text()])
    tab.click("Next morning")
    wait(1500ms)
    expect tab.texts(css(".reply p")) == [wish.reply]
  }

  expect tab.texts(css(".score, .caption h2")) == ["Closeness 90", "Day 31: To Be Continued"]
}

test "the next morning is the same whatever went unheard" {
  unheard = each("", "of all", "in the best way take a mango for the road")
  tab = open_with(diary_of([passing("your hat is ridiculous", unheard: unheard)]))
  wait(2s)
  expect tab.texts(css(".score, .reply p"))
    == ["Closeness −2", "It was my mother's hat. She also had views on fruit sellers."]
  expect tab.name_of(css(".stage canvas")).ends_with("The passenger looks cross.")
}

test "starting over in another tab stops the train in this one" {
  set_time_limit(120s)
  tab = open_on_day(12)
  choose(tab, ["come back"])
  tab.click("Fold the awnings")
  wait(3s)
  tab.store(:unsent, "diary", `{"passings": []}`)
  wait(7s)
  expect tab.texts(css(".caption h2")) == ["Day 1: A Yellow Hat"]
  expect tab.count(css(".prompt")) == 1 and tab.count(css(".panels canvas")) == 0
}

test "a saved diary with too many days gives a fresh start" {
  tab = open_on_day(2)
  entries = List.filled(31, Text(`{"heard": ["I"], "unheard": []}`)).join(",")
  tab.store(:unsent, "diary", "\{\"passings\": [{entries}]}")
  tab.reload()
  expect tab.texts(css(".caption h2")) == ["Day 1: A Yellow Hat"]
}

test "a tab that missed another's passing doesn't overwrite it, and catches up" {
  set_time_limit(120s)
  tab = open_on_day(1)
  choose(tab, ["take a mango"])
  tab.click("Fold the awnings")
  other = json.encode(diary_of([passing("are you lost")]))
  tab.store(:unsent, "diary", other, is_heard: false)
  wait(13s)
  expect tab.stored(:unsent, "diary") == other
  expect tab.texts(css(".reply p, .caption h2")) == ["I am on rails.", "Day 2: The Book"]
}

test "the day is saved as she leaves earshot, with the unheard words kept apart" {
  set_time_limit(120s)
  tab = open_on_day(1)
  choose(tab, ["your hat"])
  tab.click("Fold the awnings")
  wait_until_said(tab, "ridiculous")
  tab.click("Bite your tongue")

  // She's in earshot for 4.85 to 7.7 seconds after that word begins.
  wait(4400ms)
  expect tab.count(css(".panels canvas")) == 0
  expect becomes_true(3800ms, () => tab.count(css(".panels canvas")) == 1)
  expect tab.is_visible("Tongue bitten")
  expect tab.stored(:unsent, "diary")
    == `{"passings":[{"heard":["your","hat","is","ridiculous"],"unheard":["in","the","best","way"]}]}`
}

test "a diary from an earlier version of the page is carried on, and forgotten by starting over" {
  set_time_limit(120s)
  tab = open_blank_tab()
  tab.set_frame_rate(10)
  tab.store(:local, "diary", json.encode(diary_of([passing("are you lost")])))
  tab.visit("/")
  say(tab, ["is that book"])
  tab.reload()
  expect tab.stored(:unsent, "diary")
    == json.encode(diary_of([passing("are you lost"), passing("is that book any good")]))
  expect tab.texts(css(".caption h2")) == ["Day 3: Seven Across"]

  tab.click("Start over")
  tab.click("Forget it all")
  tab.reload()
  expect tab.texts(css(".caption h2")) == ["Day 1: A Yellow Hat"]
  expect tab.stored(:local, "diary") == `{"passings":[]}`
}

test "however and wherever a diary is damaged, that's reported until a new day is saved, and it's kept" {
  set_time_limit(5m)
  whole = json.encode(diary_of([passing("your hat", unheard: "is ridiculous")]))
  area = each(TabStorageArea.unsent, TabStorageArea.local)
  damaged =
    each(whole.first_bytes(30), whole.replace("passings", "days"), whole.replace(`"hat"`, "7"))
  tab = open_tab("/")
  tab.set_frame_rate(4)
  tab.store(area, "diary", damaged)
  tab.reload()
  expect tab.has_text(role(:alert), "couldn't be read")
  say(tab, ["take a mango"])
  expect tab.count(role(:alert)) == 0
  expect tab.stored_keys(area).any(key => tab.stored(area, key) == damaged)
}

test "yesterday's clause is finished, mends the slight, and is answered the next morning" {
  set_time_limit(120s)
  tab = open_with(diary_of([slighted_hat]))
  say(tab, ["as I was saying", "is that book"])
  expect tab.texts(css(".score, .heard"))
    == ["Closeness 6", "“As I was saying, in the best way, is that book any good?”"]
  expect tab.texts(css(".remarks strong, .total")) == ["+8", "+5", "+3"]
  expect tab.texts(css(".remarks small")) == [
    "a compliment, just as she hoped yesterday, and the slight is mended",
    "a question, just as she hoped",
  ]

  tab.click("Next morning")
  wait(2s)
  expect tab.texts(css(".reply p"))
    == ["Oh, I SEE. Thank you. The hat has been told, and is being unbearable about it."]
  expect tab.name_of(css(".stage canvas")).ends_with("The passenger looks pleased.")
  expect tab.count(css(".choice")) == 4
}

test "a game that was saved before there were offers gets one, before and after a reload" {
  set_time_limit(120s)
  tab = open_on_day(1)
  silences = `{"heard":[],"unheard":[]},`.repeat(15)
  cut = `{"heard":["is","it","over"],"unheard":["or","is","it","just","a","bad","day"]}`
  tab.store(:unsent, "diary", "\{\"passings\":[{silences}{cut}]}")
  for _ in 0..2 {
    wait(2s)
    expect tab.texts(css(".score, .reply p, .late .clause")) == [
      "Closeness −2",
      "No. Please don't ask me that.",
      "as I was saying or is it just a bad day",
    ]
    tab.reload()
  }
}

test "only the clause that was cut off is kept for tomorrow, and not the ones after it" {
  set_time_limit(120s)
  tab = open_on_day(1)
  say(tab, ["your hat", "take a mango", "are you lost"], bite_after: "ridiculous")
  expect tab.texts(css(".resumable, .unheard")) == [
    "Tomorrow you can finish with “in the best way”.",
    "She'll never know about “take a mango for the road, are you lost or just going far”.",
  ]
  tab.click("Next morning")
  expect tab.texts(css(".late .clause")) == ["as I was saying in the best way"]
}

test "yesterday's clause can be bitten off too, and then it's gone for good" {
  set_time_limit(120s)
  tab = open_with(diary_of([slighted_hat]))
  say(tab, ["as I was saying"], bite_after: "in the")
  expect tab.texts(css(".score, .heard, .resumable, .unheard"))
    == ["Closeness −2", "“As I was saying, in the—”", "She'll never know about “best way”."]
  expect tab.texts(css(".remarks small, .total")) == ["0", "a puzzle"]
  tab.click("Next morning")
  expect tab.count(css(".choice")) == 4
}

test "there's no tomorrow to finish day 30 in" {
  set_time_limit(120s)
  tab = open_on_day(30)
  say(tab, ["goodbye"], bite_after: "goodbye")
  expect tab.texts(css(".heard, .resumable, .unheard"))
    == ["“Goodbye—”", "She'll never know about “is too long to fit in”."]
}

test "her guess is the whole card, is the same after a reload, and leaves the fifth choice alone" {
  set_time_limit(120s)
  tab = open_on_day(1)
  say(tab, ["take a mango"], bite_after: "take a")
  tab.click("Next morning")
  for _ in 0..2 {
    wait(2s)
    expect tab.texts(css(".score, .reply p, .late .clause")) == [
      "Closeness 0",
      "“Take a…” That had the makings of an offer. I've cleared a space.",
      "as I was saying mango for the road",
    ]
    expect tab.name_of(css(".stage canvas")).ends_with("The passenger looks puzzled.")
    tab.reload()
  }
}

test "her guess is the postscript after a finished clause, on the stage and in the next panel" {
  set_time_limit(120s)
  cut = passing("is that book any good the butler", unheard: "did it with a durian")
  tab = open_with(diary_from(2, [cut]))
  wait(2s)
  message = "Nobody has died yet, but I remain hopeful."
  postscript = "P.S. “The butler…” That had the look of a joke. The awnings got the end."
  expect tab.texts(css(".score, .reply p")) == ["Closeness 3", message, postscript]
  say(tab, ["seven across"])
  expect tab.name_of(css(".panels canvas:nth-of-type(3)"))
    .contains("Her card: {message} {postscript} You: ")
}

test "a clause that she guessed at is finished as ever, and its guess stays in the strip" {
  set_time_limit(120s)
  tab = open_with(diary_of([passing("your hat is ridiculous in the", unheard: "best way")]))
  wait(2s)
  guess = "“Your hat is ridiculous in the…” That smelled like a compliment. The hat assumes so."
  expect tab.texts(css(".score, .reply p")) == ["Closeness 0", guess]
  say(tab, ["as I was saying"])
  expect tab.texts(css(".score, .total")) == ["Closeness 3", "+3"]
  expect tab.name_of(css(".panels canvas:nth-of-type(2)"))
    == "Day 2: The Book. Her card: {guess} You: As I was saying, best way. She looks pleased."

  tab.click("Next morning")
  wait(2s)
  expect tab.texts(css(".reply p"))
    == ["Oh, I SEE. Thank you. The hat has been told, and is being unbearable about it."]
}

test "a game that was saved before she guessed gets her guesses, in its old panels too" {
  set_time_limit(120s)
  tab = open_on_day(1)
  silence = `{"heard":[],"unheard":[]},`
  first = `{"heard":["take","a"],"unheard":["mango","for","the","road"]},`
  last = `{"heard":["what","is","that"],"unheard":["thing","going","to","be"]}`
  start = each(silence, first)
  tab.store(:unsent, "diary", "\{\"passings\":[{start}{silence.repeat(6)}{last}]}")
  tab.reload()
  wait(2s)
  expect tab.texts(css(".score, .reply p, .caption h2")) == [
    "Closeness 0",
    "“What is that…” That was turning into a question. I say “possibly”.",
    "Day 9: The Heat",
  ]
  second_panel = tab.name_of(css(".panels canvas:nth-of-type(2)"))
  expect second_panel.contains("“Take a…” That had the makings of an offer.") == (start == first)
}
