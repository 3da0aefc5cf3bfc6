// Steps that the page tests share.
import json
import test_tabs { BrowserTab, becomes_true, css, open_blank_tab }
import ./rules/diary { Diary, diary_from, diary_of, passing }

pub fn open_with(diary: Diary, has_touch_screen: Bool = false) -> BrowserTab {
  tab = open_blank_tab()
  if has_touch_screen { tab.add_touch_screen() }
  tab.set_frame_rate(10)
  tab.visit("/")
  tab.store(:unsent, "diary", json.encode(diary))
  tab.reload()
  tab
}

// Opens the page on the morning after she heard these words, with silence on all the days before.
pub fn open_after(day: Int, heard: Str) -> BrowserTab {
  open_with(diary_of(List.filled(day - 1, passing("")) + [passing(heard)]))
}

// Opens the page on a day, counted from 1, after silence on all the days before.
pub fn open_on_day(day: Int, has_touch_screen: Bool = false) -> BrowserTab {
  open_with(diary_of(List.filled(day - 1, passing(""))), has_touch_screen: has_touch_screen)
}

// Opens the page on day 16 with the longest fifth choice, which makes fifty words in all.
pub fn open_with_fifty_words(has_touch_screen: Bool = false) -> BrowserTab {
  cut = passing("those", unheard: "flowers look worse than any patient")
  open_with(diary_from(15, [cut]), has_touch_screen: has_touch_screen)
}

pub fn choose(tab: BrowserTab, clauses: [Text]) {
  for clause in clauses { tab.click(css(".choice", showing: clause)) }
}

pub fn wait_for_parting(tab: BrowserTab) {
  expect becomes_true(16s, () => tab.is_visible("Next morning"))
}

pub fn say(tab: BrowserTab, clauses: [Text]) {
  choose(tab, clauses)
  tab.click("Fold the awnings")
  wait_for_parting(tab)
}
