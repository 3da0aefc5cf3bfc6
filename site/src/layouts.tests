// What has to be in view together, on each size of screen.
import random
import test_tabs { BoundingBox, BrowserTab, css, role, wait }
import ./helpers {
  choose, open_on_day, open_with, open_with_fifty_words, say, wait_for_parting, wait_until_said,
}
import ./rules/diary { diary_from, diary_of, passing, slighted_hat }
import ./rules/reading { Phrase, phrase }
import ./rules/rehearsal { rehearse, words_in }
import ./story/story { days }

with test_tabs

fn is_on_screen(box: BoundingBox, width: Int, height: Int) -> Bool {
  (right, bottom) = (box.x + box.width, box.y + box.height)
  box.x >= 0.0 and box.y >= 0.0 and right <= F64(width) and bottom <= F64(height)
}

fn alerts(tab: BrowserTab) -> List<BoundingBox> {
  if tab.is_visible(role(:alert)) { tab.bounding_boxes(role(:alert)) } else { [] }
}

test "on a short screen, the help opens at its beginning" {
  (width, height) = each((844, 390), (320, 568))
  tab = open_on_day(1)
  tab.resize(width, height)
  tab.click("How to play")
  expect is_on_screen(tab.bounding_box(css("#help-title")), width, height)
}

// Starts to say the clauses, and expects that nothing which the player has to watch or press is off
// the screen or covered.
fn expect_passing_in_view(tab: BrowserTab, clauses: [Phrase], width: Int, height: Int) {
  tab.resize(width, height)
  choose(tab, clauses.map(clause => clause.text()))
  expect not tab.overflows_horizontally(css("html"))
  tab.click("Fold the awnings")
  wait(2s)
  expect not tab.overflows_horizontally(css("html"))
  expect is_on_screen(tab.bounding_box("Bite your tongue"), width, height)
  expect tab.bounding_box(css(".stage canvas")).height >= 110.0

  // The footer has the button, and hides whatever is behind it.
  footer = tab.bounding_box(css(".desk footer"))
  for box in tab.bounding_boxes(css(".stage canvas, .word")) {
    expect is_on_screen(box, width, height) and not box.overlaps(footer)
  }

  for alert in alerts(tab) {
    expect not tab.bounding_boxes(css(".stage, .desk")).any(box => box.overlaps(alert))
  }
}

// Day 16 has the most to say, and day 18 has a cry among its words.
test "on a laptop or a phone, the stage, the words and the button are in view together" {
  set_time_limit(5m)
  (day, width, height) = each(
    (16, 1366, 650),
    (16, 360, 700),
    (18, 844, 390),
    (16, 844, 390),
    (16, 932, 430),
    (18, 667, 375),
  )
  tab = open_on_day(day)
  expect_passing_in_view(tab, days[day - 1].phrases.clauses, width, height)

  tab.set_frame_rate(4)
  wait_for_parting(tab)
  for box in tab.bounding_boxes(css(".heard, .main-button")) {
    expect is_on_screen(box, width, height)
  }
}

test "the longest sentence is in view on the smallest screens, and each side of where styles change" {
  set_time_limit(5m)
  (width, height) = each(
    (320, 568),
    (568, 320),
    (320, 721),
    (360, 721),
    (700, 701),
    (700, 501),
    (767, 721),
    (768, 721),
    (860, 500),
    (860, 501),
    (861, 501),
    (860, 601),
    (861, 720),
    (861, 721),
    (1024, 768),
    (1280, 800),
  )
  expect_passing_in_view(open_on_day(16), days[15].phrases.clauses, width, height)
}

test "any day's clauses are in view in any order, on any screen of 320 by 568 or more" {
  set_time_limit(5m)
  var rng = random.new(each(0..12))
  day = rng.below(days.size)
  var clauses = copy days[day].phrases.clauses
  rng.shuffle(edit clauses)
  (short, long) = (320 + rng.below(500), 568 + rng.below(1000))
  (width, height) = if rng.below(3) == 0 { (short, long) } else { (long, short) }
  expect_passing_in_view(open_on_day(day + 1), clauses, width, height)
}

test "five clauses of fifty words are in view, on small screens and each side of where styles change" {
  set_time_limit(10m)
  (width, height) = each(
    (320, 568),
    (568, 320),
    (667, 375),
    (320, 721),
    (700, 501),
    (767, 721),
    (768, 721),
    (861, 501),
    (861, 721),
    (1024, 768),
  )
  tab = open_with_fifty_words()
  fifth = phrase(:joke, "as I was saying flowers look worse than any patient", "")
  expect_passing_in_view(tab, [fifth] + days[15].phrases.clauses, width, height)
  expect tab.count(css(".word")) == 50
}

test "any day's five clauses are in view in any order, on the smallest screen held either way" {
  set_time_limit(10m)
  seed = each(0..8)
  var rng = random.new(seed)
  day = 1 + rng.below(days.size - 1)
  cut = days[day - 1].phrases.clauses.max_by(clause => clause.text().size)?.words else []
  diary = diary_from(day, [passing(cut[0], unheard: cut[1..].join(" "))])
  var clauses =
    days[day].phrases.clauses + [diary.fifth_choice(day) else panic("there's no fifth choice")]
  rng.shuffle(edit clauses)
  (width, height) = if seed % 2 == 0 { (320, 568) } else { (568, 320) }
  expect_passing_in_view(open_with(diary), clauses, width, height)
}

// The footer has the button, and hides whatever is behind it.
fn expect_tomorrow_in_view(tab: BrowserTab, width: Int, height: Int) {
  line = tab.bounding_box(css(".tomorrow"))
  expect is_on_screen(line, width, height)
  expect not line.overlaps(tab.bounding_box(css(".desk footer")))
  expect is_on_screen(tab.bounding_box("Next morning"), width, height)

  // Whatever it took to show them, the next morning begins with the train in view.
  tab.click("Next morning")
  expect is_on_screen(tab.bounding_box(css(".stage canvas")), width, height)
}

test "after the fifty words, what can be finished tomorrow is in view with the button" {
  set_time_limit(5m)
  (width, height) = each((320, 568), (360, 568), (600, 601), (568, 320), (667, 375))
  tab = open_with_fifty_words(has_touch_screen: true)
  tab.resize(width, height)
  choose(tab, tab.texts(css(".clause")))
  tab.click("Fold the awnings")
  wait_until_said(tab, "like that is")
  tab.press("space")
  wait_for_parting(tab)
  expect tab.texts(css(".tomorrow"))
    == ["Tomorrow you can finish with “it over or is it just a bad day”."]
  expect_tomorrow_in_view(tab, width, height)
}

test "on any day and screen, what can be finished tomorrow is in view with the button" {
  set_time_limit(10m)
  seed = each(0..16)
  var rng = random.new(seed)
  index = rng.below(days.size - 1)
  var clauses = copy days[index].phrases.clauses
  rng.shuffle(edit clauses)
  (short, long) = (320 + rng.below(1 + 2 * seed * seed), 568 + rng.below(1 + 3 * seed * seed))
  (width, height) = if seed % 2 == 0 { (short, long) } else { (long, short) }
  tab = open_on_day(index + 1, has_touch_screen: seed % 3 != 0)
  tab.resize(width, height)

  // A report that the day couldn't be saved takes room too.
  tab.set_storage_full(seed % 4 > 1)
  choose(tab, clauses.map(clause => clause.text()))
  tab.click("Fold the awnings")

  // A clause is cut off after its first word, as late in the sentence as she's sure to hear.
  line = rehearse(days[index], clauses).last_where(it => it.stops[0].chance == :sure)
    else panic("she can hear nothing")
  wait_until_said(tab, words_in(clauses)[..line.first_word + 1].join(" "))
  tab.press("space")

  // The player may have scrolled meanwhile.
  tab.scroll_by(css("html"), 0.0, [0.0, 0.0, -200.0, 0.0, 300.0][seed % 5])
  tab.set_frame_rate(4)
  wait_for_parting(tab)
  expect_tomorrow_in_view(tab, width, height)
}

test "on a laptop, the stage, five choices and the button are in view while arranging" {
  set_time_limit(120s)
  tab = open_with(diary_of([slighted_hat]))
  tab.resize(1280, 800)
  for clause in tab.texts(css(".clause")) {
    choose(tab, [clause])
    boxes = tab.bounding_boxes(css(".stage, .choice, .main-button"))
    expect boxes.size == 7 and boxes.all(box => is_on_screen(box, 1280, 800))
  }
}

test "a day that couldn't be saved is reported, and the report doesn't hide the next day's button" {
  set_time_limit(120s)
  tab = open_on_day(15)
  tab.resize(375, 553)
  tab.set_storage_full(true)
  say(tab, ["how is he"])
  expect tab.has_text(role(:alert), "couldn't be saved")
  tab.press("space")
  choose(tab, days[15].phrases.clauses.map(clause => clause.text()))
  tab.press_in("Fold the awnings", "space")
  wait(3s)
  expect not alerts(tab).any(alert => alert.overlaps(tab.bounding_box("Bite your tongue")))
}

test "whichever save has failed, nothing covers any of a passing" {
  set_time_limit(5m)
  (width, height) = each((375, 553), (844, 390), (1366, 650))
  tab = open_on_day(15)
  tab.set_storage_full(true)
  say(tab, ["how is he"])
  tab.click("Next morning")
  tab.click("Sound")
  expect_passing_in_view(tab, days[15].phrases.clauses, width, height)
}
