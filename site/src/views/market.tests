import random
import test_tabs { BoundingBox, BrowserTab, TestColor, css, wait }
import ../helpers { choose, open_on_day, open_with, stage_of }
import ../rules/diary { diary_from, passing }
import ../rules/earshot { slowest_whim }
import ../rules/rehearsal { words_in }
import ../rules/reply { reply_to }
import ../story/day { Day }
import ../story/story { arrangements, days }

with test_tabs

// The stall is at 700, and the bar runs `reach` units each way from it.
fn expect_window_and_bar_uncovered(tab: BrowserTab, reach: F64) {
  window = stage_of(tab).box(76.0, 195.0, 178.0, 153.0)
  bar = stage_of(tab).box(700.0 - reach, 157.0, 2.0 * reach, 26.0)
  for note in tab.bounding_boxes(css(".reply, .caption")) {
    expect not note.overlaps(window) and not note.overlaps(bar)
  }
}

test "a long card and the caption leave her window and the earshot bar uncovered" {
  set_time_limit(120s)
  (width, height) = each((870, 800), (1024, 768))
  tab = open_with(diary_from(16, [
    passing(
      "I do not care about mangoes when you look like that you are not doing enough boasting for someone so"
    ),
  ]))
  tab.resize(width, height)
  wait(2s)
  expect tab.texts(css(".reply p, .caption h2")) == [
    "“I do not care about mangoes when you look like that.” Just like that? You might have said something nice first.",
    "P.S. “You are not doing enough boasting for someone so…” I suspect a compliment, and have blushed on account.",
    "Day 17: The Storm",
  ]
  expect_window_and_bar_uncovered(tab, 237.0)
}

test "an ordinary card leaves all of the earshot bar showing" {
  set_time_limit(120s)
  heard = "you would make a lovely shrub is your friend dead or just shy I"
  tab = open_with(diary_from(7, [passing(heard)]))
  tab.resize(900, 800)
  wait(2s)
  expect tab.texts(css(".reply p")) == [
    "It's all I've ever wanted. Partial shade, and no meetings.",
    "P.S. “I…” A confession, I think. I shan't tell the conductor.",
  ]
  expect_window_and_bar_uncovered(tab, 338.0)
}

// Of all that she could hear on a day, the words that get the longest card.
fn wordiest(day: Day) -> Text {
  var stops = List<List<Text>>()
  for sentence in arrangements(day.phrases.clauses).filter(clauses => clauses.size == 4) {
    heard = day.conditions.deliver(words_in(sentence), slowest_whim, none).heard
    for count in 1..=heard.size { stops.push(heard[..count]) }
  }

  longest = stops.max_by(words => reply_to(day.phrases.read(words)).text().size)
  longest?.join(" ") else panic("she can hear nothing")
}

fn holds(outer: BoundingBox, inner: BoundingBox) -> Bool {
  outer.x <= inner.x
    and outer.y <= inner.y
    and inner.x + inner.width <= outer.x + outer.width
    and inner.y + inner.height <= outer.y + outer.height
}

// The bar is the highest thing that matters, and wherever she is, her face is under it.
fn expect_notes_whole_and_only_over_the_sky(tab: BrowserTab) {
  market = stage_of(tab).box(0.0, 157.0, 1280.0, 363.0)
  others = tab.bounding_boxes(css(".masthead, .desk, .epilogue")) + [market]
  notes = tab.bounding_boxes(css(".notes > *"))
  expect notes.size == 2 and not notes[0].overlaps(notes[1])
  for note in notes { expect not others.any(other => note.overlaps(other)) }
  for line in tab.bounding_boxes(css(".notes > * > *")) {
    expect notes.any(note => holds(note, line))
  }

  expect not tab.overflows_horizontally(css("html"))
}

test "on any morning and any screen, the longest card and the caption cover nothing but sky" {
  set_time_limit(10m)
  days_played = each(0..=days.size)
  tab = if days_played == 0 {
    open_on_day(1)
  } else {
    open_with(diary_from(days_played, [passing(wordiest(days[days_played - 1]))]))
  }

  // The notes are tightest just where they move onto the stage, and on the smallest phone.
  var rng = random.new(days_played)
  drawn = List.filled_by(3, _ => (320 + rng.below(1300), 568 + rng.below(500)))
  for (width, height) in drawn + [(861, 501), (320, 568)] {
    tab.resize(width, height)
    expect_notes_whole_and_only_over_the_sky(tab)
  }
}

test "the card that rebuffs the longest clause a day late covers nothing but sky" {
  set_time_limit(120s)
  tab = open_with(diary_from(16, [
    passing("I do not care about mangoes when you look like", unheard: "that"),
    passing("as I was saying that you are tough"),
  ]))
  wait(2s)
  expect tab.texts(css(".reply p")) == [
    "Oh, I SEE. “I do not care about mangoes when you look like that.” Just like that? You might have said something nice first.",
    "P.S. I had to be until four o'clock. Then they said he'd do.",
  ]
  for (width, height) in [(320, 568), (861, 501), (1024, 768), (1280, 800)] {
    tab.resize(width, height)
    expect_notes_whole_and_only_over_the_sky(tab)
  }
}
