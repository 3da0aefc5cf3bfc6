// Keeping the diary through reloads, other tabs, starting over, and storage that fails.
import json
import test_tabs { TabStorageArea, becomes_true, css, open_blank_tab, open_tab, role, wait }
import ./helpers { choose, open_on_day, say, wait_until_said }
import ./rules/diary { diary_of, passing }

with test_tabs

test "the day is saved as she leaves earshot, with the unheard words kept apart" {
  set_time_limit(120s)
  tab = open_on_day(1)
  choose(tab, ["your hat"])
  tab.click("Fold the awnings")
  wait_until_said(tab, "ridiculous")
  tab.click("Bite your tongue")

  // She's in earshot for 4.85 to 7.7 seconds after that word begins.
  wait(4400ms)
  expect tab.count(css(".panels canvas")) == 0
  expect becomes_true(3800ms, () => tab.count(css(".panels canvas")) == 1)
  expect tab.is_visible("Tongue bitten")
  expect tab.stored(:unsent, "diary")
    == `{"passings":[{"heard":["your","hat","is","ridiculous"],"unheard":["in","the","best","way"]}]}`
}

test "a reload starts the day again while she's in earshot, and keeps it once she has gone" {
  set_time_limit(120s)
  tab = open_on_day(12)
  choose(tab, ["come back"])
  tab.click("Fold the awnings")
  wait(4s)
  tab.reload()
  expect tab.texts(css(".caption h2")) == ["Day 12: Running Late"]
  say(tab, ["come back"])
  tab.reload()
  wait(2s)
  expect tab.texts(css(".caption h2, .reply p"))
    == ["I have a season ticket. But it's nice to be asked.", "Day 13: First Rain"]
}

test "a reload drops the clauses that were being arranged" {
  tab = open_on_day(12)
  choose(tab, ["come back", "worth the wait"])
  expect tab.count(css(".sentence li")) == 2
  tab.reload()
  expect tab.count(css(".sentence li")) == 0 and tab.is_disabled("Fold the awnings")
}

test "when two tabs play the same day, the first to finish counts and the other follows it" {
  set_time_limit(120s)
  first = open_on_day(12)
  second = open_tab("/")
  second.set_frame_rate(10)
  choose(first, ["come back"])
  choose(second, ["worth the wait"])
  first.click("Fold the awnings")
  wait(2s)
  second.click("Fold the awnings")
  wait(9s)
  expect first.texts(css(".heard")) == ["“Come back tomorrow.”"]
  expect second.texts(css(".caption h2, .reply p"))
    == ["I have a season ticket. But it's nice to be asked.", "Day 13: First Rain"]
}

test "a tab that missed another's passing doesn't overwrite it, and catches up" {
  set_time_limit(120s)
  tab = open_on_day(1)
  choose(tab, ["take a mango"])
  tab.click("Fold the awnings")
  other = json.encode(diary_of([passing("are you lost")]))
  tab.store(:unsent, "diary", other, is_heard: false)
  wait(13s)
  expect tab.stored(:unsent, "diary") == other
  expect tab.texts(css(".reply p, .caption h2")) == ["I am on rails.", "Day 2: The Book"]
}

test "starting over asks first, and then forgets everything" {
  set_time_limit(120s)
  tab = open_on_day(12)
  say(tab, ["come back"])
  tab.click("Start over")
  tab.click("Keep it")
  expect tab.texts(css(".score, .heard")) == ["Closeness 3", "“Come back tomorrow.”"]
  tab.click("Start over")
  tab.click("Forget it all")
  expect tab.texts(css(".score, .caption h2")) == ["Closeness 0", "Day 1: A Yellow Hat"]
  tab.reload()
  expect tab.count(css(".panels canvas")) == 0 and tab.is_disabled("Start over")
}

test "starting over in another tab stops the train in this one" {
  set_time_limit(120s)
  tab = open_on_day(12)
  choose(tab, ["come back"])
  tab.click("Fold the awnings")
  wait(3s)
  tab.store(:unsent, "diary", `{"passings": []}`)
  wait(7s)
  expect tab.texts(css(".caption h2")) == ["Day 1: A Yellow Hat"]
  expect tab.count(css(".prompt")) == 1 and tab.count(css(".panels canvas")) == 0
}

test "the game goes on when nothing can be saved" {
  set_time_limit(120s)
  tab = open_on_day(12)
  tab.set_storage_full(true)
  for clause in ["come back", "the fish think"] {
    say(tab, [clause])
    tab.click("Next morning")
  }

  expect tab.texts(css(".caption h2")) == ["Day 14: A Cold"]
  expect tab.has_text(role(:alert), "couldn't be saved")

  // The next save that works has those days too.
  tab.set_storage_full(false)
  say(tab, ["I have ginger"])
  expect tab.count(role(:alert)) == 0
  tab.reload()
  expect tab.texts(css(".caption h2")) == ["Day 15: Flowers"]
}

test "a saved diary that can't be read gives a fresh start, and the player is told" {
  set_time_limit(120s)
  tab = open_on_day(12)
  expect tab.count(role(:alert)) == 0
  tab.store(:unsent, "diary", `{"passings": 7}`)
  tab.reload()
  expect tab.texts(css(".caption h2")) == ["Day 1: A Yellow Hat"]
  expect tab.has_text(role(:alert), "couldn't be read")
}

test "a saved diary with too many days gives a fresh start" {
  tab = open_on_day(2)
  entries = List.filled(31, Text(`{"heard": ["I"], "unheard": []}`)).join(",")
  tab.store(:unsent, "diary", "\{\"passings\": [{entries}]}")
  tab.reload()
  expect tab.texts(css(".caption h2")) == ["Day 1: A Yellow Hat"]
}

test "however and wherever a diary is damaged, that's reported until a new day is saved, and it's kept" {
  set_time_limit(5m)
  whole = json.encode(diary_of([passing("your hat", unheard: "is ridiculous")]))
  area = each(TabStorageArea.unsent, TabStorageArea.local)
  damaged =
    each(whole.first_bytes(30), whole.replace("passings", "days"), whole.replace(`"hat"`, "7"))
  tab = open_tab("/")
  tab.set_frame_rate(4)
  tab.store(area, "diary", damaged)
  tab.reload()
  expect tab.has_text(role(:alert), "couldn't be read")
  say(tab, ["take a mango"])
  expect tab.count(role(:alert)) == 0
  expect tab.stored_keys(area).any(key => tab.stored(area, key) == damaged)
}

test "a diary from an earlier version of the page is carried on, and forgotten by starting over" {
  set_time_limit(120s)
  tab = open_blank_tab()
  tab.set_frame_rate(10)
  tab.store(:local, "diary", json.encode(diary_of([passing("are you lost")])))
  tab.visit("/")
  say(tab, ["is that book"])
  tab.reload()
  expect tab.stored(:unsent, "diary")
    == json.encode(diary_of([passing("are you lost"), passing("is that book any good")]))
  expect tab.texts(css(".caption h2")) == ["Day 3: Seven Across"]

  tab.click("Start over")
  tab.click("Forget it all")
  tab.reload()
  expect tab.texts(css(".caption h2")) == ["Day 1: A Yellow Hat"]
  expect tab.stored(:local, "diary") == `{"passings":[]}`
}
