import json
import random
import test_tabs { BrowserTab, css, wait }
import ../helpers {
  choose, open_on_day, open_with, open_with_fifty_words, wait_for_parting, words_shown,
}
import ../rules/diary { Diary, diary_from, diary_of, passing, slighted_hat }
import ../story/story { days }

with test_tabs

test "clauses join the sentence in the order they're chosen, and leave when chosen again" {
  tab = open_on_day(1)
  expect tab.count(css(".prompt")) == 1
  choose(tab, ["take a mango", "are you lost", "your hat"])
  choose(tab, ["are you lost"])
  expect words_shown(tab) == "take a mango for the road your hat is ridiculous in the best way"
  expect tab.texts(css("[aria-pressed=true] .place")) == ["1", "2"]
  choose(tab, ["your hat", "take a mango"])
  expect tab.count(css(".prompt")) == 1
}

test "the desk gives the day's conditions, and marks each word's chance" {
  tab = open_on_day(3)
  expect tab.texts(css(".outlook dd")) == ["Ambling", "Chatty", "4.8 to 7.2 s"]
  expect tab.texts(css(".wish")) == ["She's hoping for a joke"]

  // The limits are 4821 and 7173 ms. After the cry, "nerve" ends at 4845 and "when" at 7145.
  choose(tab, ["seven across", "you have some nerve", "I hate it"])
  expect tab.texts(css(".cry, .cry + .word .spoken")) == ["MACKEREL!", "mango"]
  expect words_shown(tab, marked: ".sure") == "seven across is always mango you have some"
  expect words_shown(tab, marked: ".maybe") == "nerve using a pen I hate it when"
  expect words_shown(tab, marked: ".lost") == "the train leaves"
}

test "each word shows how she'd take it, and moving the compliment first softens the confession" {
  tab = open_on_day(1)
  choose(tab, ["I have been staring", "your hat"])
  expect tab.texts(css(".mark")).join(" ") == "? ? ?! ? ? ? −2 ? ? ? −2 ? ? ? +3"
  tab.drag(css(".sentence li", showing: "ridiculous"), css(".sentence li", showing: "staring"))
  expect tab.texts(css(".mark")).join(" ") == "? ? ? −2 ? ? ? +3 ? ? ?! ? ? ? +3"

  tab.hover(css(".word", showing: "signal"))
  expect tab.texts(css(".consequence")) == [
    "Cut off after “signal”, she's left with a confession, softened by a compliment. That's +6 for the day.",
  ]
}

// Presses Tab until a clause's words have the focus.
fn tab_to_words(tab: BrowserTab) {
  for _ in 0..6 {
    tab.press("tab")
    if tab.count(css(".sentence li :focus .word")) > 0 { return }
  }
}

test "the keyboard can find out what it would mean to be cut off after a word" {
  tab = open_on_day(1)
  choose(tab, ["your hat"])
  tab_to_words(tab)
  for _ in 0..3 { tab.press("right") }
  expect tab.texts(css(".consequence"))
    == ["Cut off after “ridiculous”, she's left with a slight. That's −2 for the day."]
}

test "the arrow keys find out just what the pointer does, at every word of a sentence" {
  set_time_limit(5m)
  day = each(1, 18)
  tab = open_on_day(day)
  clauses = days[day - 1].phrases.clauses[..3]
  choose(tab, clauses.map(clause => clause.text()))

  var by_keys = List<Text>(), by_pointer = List<Text>()
  for clause in clauses {
    tab_to_words(tab)
    for _ in clause.words {
      by_keys.extend(tab.texts(css(".consequence")))
      tab.press("right")
    }
  }

  // The legend comes back when the focus goes on.
  tab.press("tab")
  expect tab.count(css(".legend")) == 1

  for row, clause in clauses {
    for word in clause.words {
      tab.hover(css(".sentence li:nth-child({row + 1}) .spoken", text: word))
      by_pointer.extend(tab.texts(css(".consequence")))
    }
  }

  expect by_pointer.size == clauses.sum(clause => clause.words.size)
  expect by_keys == by_pointer
}

// The sentence's words, a text for each row that they're shown on.
fn rows(tab: BrowserTab) -> List<Text> {
  spoken = tab.texts(css(".spoken"))
  boxes = tab.bounding_boxes(css(".spoken"))
  var found = List<Text>()
  for at, word in spoken {
    if edit found.last() is some(row) and boxes[at].y == boxes[at - 1].y {
      row.add(" {word}")
    } else {
      found.push(word)
    }
  }

  found
}

test "the clauses share rows in the same way before and after the awnings fold" {
  set_time_limit(120s)
  tab = open_on_day(1)
  choose(tab, ["your hat", "I have been staring", "take a mango"])
  arranged = rows(tab)
  expect arranged == [
    "your hat is ridiculous in the best way I have been staring since the signal",
    "take a mango for the road",
  ]
  expect tab.is_visible("Move take a mango for the road")
  tab.click("Fold the awnings")
  wait(4s)
  expect rows(tab) == arranged and not tab.is_visible("Move take a mango for the road")
}

test "on any screen of 1024 by 768 or more, each word of any sentence stays on its row" {
  set_time_limit(10m)
  day = each(0..days.size)
  var rng = random.new(day), clauses = copy days[day].phrases.clauses
  rng.shuffle(edit clauses)
  (width, height) = match day % 5 {
    0 | 1 => (1024, 768)
    2 => (768, 1024)
    else => (1024 + rng.below(900), 768 + rng.below(300))
  }

  // A finger may get a larger handle to drag by than a mouse does.
  tab = open_on_day(day + 1, has_touch_screen: day % 2 == 1)
  tab.resize(width, height)
  choose(tab, clauses.map(clause => clause.text()))
  arranged = rows(tab)
  tab.set_frame_rate(4)
  tab.click("Fold the awnings")
  wait(4s)
  expect tab.count(css(".said")) > 0 and rows(tab) == arranged
}

test "each of fifty words stays on its row at 1024 by 768" {
  set_time_limit(5m)
  tab = open_with_fifty_words(has_touch_screen: each(false, true))
  tab.resize(1024, 768)
  choose(tab, tab.texts(css(".clause")))
  arranged = rows(tab)
  tab.set_frame_rate(4)
  tab.click("Fold the awnings")
  wait(4s)
  expect tab.count(css(".word")) == 50 and tab.count(css(".said")) > 0 and rows(tab) == arranged
}

// The sentence as it's read off the screen. A clause that's lifted keeps its place in the markup.
fn as_shown(tab: BrowserTab) -> Text {
  spoken = tab.texts(css(".spoken"))
  boxes = tab.bounding_boxes(css(".spoken"))
  var order = List.filled_by(spoken.size, at => at)
  order.sort_with((one, other) => {
    (first, second) = (boxes[one], boxes[other])
    if (first.y - second.y).abs() < first.height { first.x < second.x } else { first.y < second.y }
  })

  order.map(at => spoken[at]).join(" ")
}

test "a clause that's been moved by the keys is said where it's shown, even if it wasn't put down" {
  set_time_limit(120s)
  is_put_down = each(false, true)
  tab = open_on_day(1)
  choose(tab, ["I have been staring", "your hat"])
  tab.press_in("Move your hat is ridiculous in the best way", "space")
  tab.press("left")
  if is_put_down { tab.press("space") }
  expect as_shown(tab).starts_with("your hat is ridiculous in the best way I have")
  tab.click("Fold the awnings")
  wait_for_parting(tab)
  expect tab.texts(css(".heard, .total"))
    == ["+6", "“Your hat is ridiculous in the best way, I have been staring since the signal.”"]
}

test "a lifted clause is put down by a click that has no mouse or key behind it" {
  tab = open_on_day(1)
  choose(tab, ["I have been staring", "your hat"])
  tab.press_in("Move your hat is ridiculous in the best way", "space")
  tab.press("left")
  tab.fire_event(css(".target"), "click")
  expect tab.is_visible("Bite your tongue") and words_shown(tab).starts_with("your hat")
}

test "however a move is left and the button is pressed, the words are said as they were shown" {
  set_time_limit(10m)
  seed = each(0..18)
  var rng = random.new(seed)
  tab = open_with(diary_of([slighted_hat]), has_touch_screen: seed % 3 == 1)
  (width, height) = if seed % 2 == 0 { (1280, 900) } else { (600, 1700) }
  tab.resize(width, height)
  var clauses = tab.texts(css(".clause"))
  rng.shuffle(edit clauses)
  clauses.truncate(3 + rng.below(3))
  choose(tab, clauses)

  // The middle clauses can go either way. The move is put down, given up or left in the air.
  handle = "Move {clauses[1 + rng.below(clauses.size - 2)]}"
  if rng.below(2) == 0 { tab.press_in(handle, "space") } else { tab.click(handle) }
  arrow = if rng.below(2) == 0 { "left" } else { "right" }
  for _ in 0..=rng.below(3) { tab.press(arrow) }
  match rng.below(6) {
    0 => tab.press("space")
    1 => tab.press("escape")
    else => {}
  }

  if seed % 3 == 2 { tab.focus("Fold the awnings") }
  shown = as_shown(tab)
  match seed % 3 {
    0 => tab.click("Fold the awnings")
    1 => tab.tap("Fold the awnings")
    else => tab.press("enter")
  }

  expect as_shown(tab) == shown
  tab.set_frame_rate(4)
  wait_for_parting(tab)
  saved = json.decode<Diary>(tab.stored(:unsent, "diary") else "").passings[1]
  expect (saved.heard + saved.unheard).join(" ") == shown
}
