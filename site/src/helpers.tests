// Steps that the page tests share.
import json
import test_tabs { BoundingBox, BrowserTab, TestColor, becomes_true, css, open_blank_tab }
import ./rules/diary { Diary, diary_from, passing }

pub fn open_with(diary: Diary, has_touch_screen: Bool = false) -> BrowserTab {
  tab = open_blank_tab()
  if has_touch_screen { tab.add_touch_screen() }
  tab.set_frame_rate(10)
  tab.visit("/")
  tab.store(:unsent, "diary", json.encode(diary))
  tab.reload()
  tab
}

// Opens the page on a day, counted from 1, after silence on all the days before.
pub fn open_on_day(day: Int, has_touch_screen: Bool = false) -> BrowserTab {
  open_with(diary_from(day, []), has_touch_screen: has_touch_screen)
}

// Opens the page on day 16 with the longest fifth choice, which makes fifty words in all.
pub fn open_with_fifty_words(has_touch_screen: Bool = false) -> BrowserTab {
  cut = passing("those", unheard: "flowers look worse than any patient")
  open_with(diary_from(15, [cut]), has_touch_screen: has_touch_screen)
}

pub fn choose(tab: BrowserTab, clauses: [Text]) {
  for clause in clauses { tab.click(css(".choice", showing: clause)) }
}

// The sentence on the desk, or just those of its words that have a class, such as ".sure".
pub fn words_shown(tab: BrowserTab, marked: Str = "") -> Text {
  tab.texts(css(".word{marked} .spoken")).join(" ")
}

// Waits until the player is on the last of these words, so that a bite would end the sentence
// there.
pub fn wait_until_said(tab: BrowserTab, words: Str) {
  expect becomes_true(12s, () => words_shown(tab, marked: ".said").ends_with(words))
}

pub fn wait_for_parting(tab: BrowserTab) {
  expect becomes_true(16s, () => tab.is_visible("Next morning"))
}

// Plays a passing, with a bite if there are words to stop after.
pub fn say(tab: BrowserTab, clauses: [Text], bite_after: Str? = none) {
  choose(tab, clauses)
  tab.click("Fold the awnings")
  if bite_after is some(words) {
    wait_until_said(tab, words)
    tab.click("Bite your tongue")
  }

  wait_for_parting(tab)
}

// The stage is 520 of its own units tall, and 1280 wide unless a phone shows only part of it.
pub data StageView { tab: BrowserTab, canvas: BoundingBox }

pub fn stage_of(tab: BrowserTab) -> StageView {
  StageView { tab, canvas: tab.bounding_box(css(".stage canvas")) }
}

fn StageView.pixels(self, units: F64) -> F64 { units * @canvas.height / 520.0 }

pub fn StageView.color_at(self, x: F64, y: F64) -> TestColor {
  @tab.color_at(css(".stage canvas"), @pixels(x), @pixels(y))
}

// Where a part of the stage is on the screen.
pub fn StageView.box(self, x: F64, y: F64, width: F64, height: F64) -> BoundingBox {
  BoundingBox {
    x: @canvas.x + @pixels(x),
    y: @canvas.y + @pixels(y),
    width: @pixels(width),
    height: @pixels(height),
  }
}
