// Playing from one morning to the next. Each other subject has a file of its own.
import test_tabs { BrowserTab, css, wait }
import ./helpers { choose, open_on_day, open_with, say, words_shown }
import ./rules/diary { diary_of, passing }
import ./story/story { days }

with test_tabs

fn seconds_shown(tab: BrowserTab) -> F64 {
  tab.texts(css(".outcome p"))[0].words().list()[1].to_float() else panic("no time is shown")
}

// This is README.md's first morning.
test "a compliment and then a confession are heard, scored, and answered the next morning" {
  set_time_limit(120s)
  tab = open_on_day(1)
  expect tab.count(css(".reply")) == 0
  choose(tab, ["your hat", "I have been staring"])
  expect words_shown(tab, marked: ".sure") == words_shown(tab)
  say(tab, [])
  expect tab.texts(css(".heard"))
    == ["“Your hat is ridiculous in the best way, I have been staring since the signal.”"]
  expect tab.texts(css(".remarks strong, .total")) == ["+6", "+3", "+3"]
  expect tab.count(css(".unheard")) == 0
  expect tab.has_text(css("main > [role=status]"), "She heard: Your hat is ridiculous in the best")

  tab.click("Next morning")
  wait(2s)
  expect tab.texts(css(".caption h2")) == ["Day 2: The Book"]
  expect tab.texts(css(".reply p")) == ["I know. You gave a man his change twice."]
  expect tab.has_text(css("main > [role=status]"), "Day 2. I know. You gave a man")
  expect tab.count(css(".prompt")) == 1
}

test "each word is marked as said once its time has come" {
  set_time_limit(120s)
  tab = open_on_day(1)
  choose(tab, ["your hat"])
  tab.click("Fold the awnings")

  // The train takes 2400 ms to come. "Ridiculous" begins 1005 ms after that, and "way" 2660 ms.
  wait(3800ms)
  expect words_shown(tab, marked: ".said") == "your hat is ridiculous"
  wait(1450ms)
  expect words_shown(tab, marked: ".said") == "your hat is ridiculous in the best way"
}

test "a long sentence is cut off where the time that's shown ran out" {
  set_time_limit(120s)
  tab = open_on_day(17)
  say(tab, ["I will be here", "tough as durian", "I am scared", "nice weather"])
  shown = seconds_shown(tab)
  expect 3.4 <= shown <= 5.0

  // The words end at these times, and the time shown is rounded to a tenth of a second.
  ends = [
    0.245, 0.625, 0.915, 1.295, 1.63, 1.965, 2.39, 2.68, 3.15, 3.395, 3.685, 4.155, 4.49, 4.87,
    5.385,
  ]
  heard = tab.texts(css(".heard"))[0].words().list().size
  expect ends.count(end => end <= shown - 0.05) <= heard <= ends.count(end => end <= shown + 0.05)
  quoted = tab.texts(css(".tomorrow, .unheard")).map(line => Text(line.cut_text("“").1 else ""))
  expect heard + quoted.join(" ").words().list().size == 17
}

test "the driver is sometimes faster than the day's pace and sometimes slower, within the forecast" {
  set_time_limit(120s)
  tab = open_on_day(1)
  tab.resize(480, 900)
  tab.set_frame_rate(4)
  var times = List<F64>()
  for _ in 0..8 {
    say(tab, ["take a mango"])
    times.push(seconds_shown(tab))
    tab.store(:unsent, "diary", `{"passings": []}`)
  }

  // At the day's pace, five meters take 7.1 seconds.
  expect tab.texts(css(".outlook dd"))[2] == "5.9 to 8.7 s"
  expect times.all(time => 5.9 <= time <= 8.7)
  expect times.any(time => time < 6.8) and times.any(time => time > 7.5)
}

test "the train waits while the tab is hidden" {
  set_time_limit(120s)
  tab = open_on_day(1)
  choose(tab, ["your hat"])
  tab.click("Fold the awnings")
  tab.hide()
  wait(1m)
  tab.show()
  wait(500ms)
  expect tab.is_visible("Bite your tongue") and tab.count(css(".said")) == 0
}

test "granting her wish on each of the thirty days makes you friends" {
  set_time_limit(10m)
  tab = open_on_day(1)
  tab.resize(480, 900)
  tab.set_frame_rate(4)
  for day in days {
    wish = day.phrases.clauses.filter(clause => clause.tone == day.phrases.wish)[0]
    say(tab, [wish.text()])
    tab.click("Next morning")
    wait(1500ms)
    expect tab.texts(css(".reply p")) == [wish.reply]
  }

  expect tab.texts(css(".score, .caption h2")) == ["Closeness 90", "Day 31: To Be Continued"]
}

test "the next morning is the same whatever went unheard" {
  unheard = each("", "of all", "in the best way take a mango for the road")
  tab = open_with(diary_of([passing("your hat is ridiculous", unheard: unheard)]))
  wait(2s)
  expect tab.texts(css(".score, .reply p"))
    == ["Closeness −2", "It was my mother's hat. She also had views on fruit sellers."]
  expect tab.name_of(css(".stage canvas")).ends_with("The passenger looks cross.")
}

test "random clicking breaks nothing" {
  set_time_limit(120s)
  open_on_day(each(1, 30)).run_random_steps(40)
}
