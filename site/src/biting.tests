// Biting your tongue: what it leaves her with, and doing it without moving your hand.
import random
import test_tabs { BrowserTab, becomes_true, css, role, wait }
import ./helpers { choose, open_on_day, open_with, wait_for_parting, wait_until_said }
import ./rules/diary { diary_of, passing }

with test_tabs

test "a bitten tongue leaves her with the beginning, and she answers that" {
  set_time_limit(120s)
  tab = open_on_day(1)
  choose(tab, ["your hat"])
  tab.click("Fold the awnings")
  wait_until_said(tab, "ridiculous")
  tab.press("space")
  expect tab.is_visible("Tongue bitten")
  wait_for_parting(tab)
  expect tab.texts(css(".heard, .tomorrow, .unheard"))
    == ["“Your hat is ridiculous—”", "Tomorrow you can finish with “in the best way”."]
  expect tab.texts(css(".remarks small, .total")) == ["−2", "a slight"]
  tab.click("Next morning")
  wait(2s)
  expect tab.texts(css(".reply p"))
    == ["It was my mother's hat. She also had views on fruit sellers."]
}

test "the train waits for a sentence, and a double click doesn't bite" {
  set_time_limit(120s)
  tab = open_on_day(1)
  expect tab.is_disabled("Fold the awnings")
  tab.press_in("Fold the awnings", "enter")
  choose(tab, ["take a mango"])
  tab.double_click("Fold the awnings")
  expect tab.is_disabled(css(".choice", showing: "your hat"))
  wait_for_parting(tab)
  expect tab.texts(css(".heard")) == ["“Take a mango for the road.”"]
}

test "a bite is refused at first, and one before she's within earshot leaves her with silence" {
  set_time_limit(120s)
  tab = open_on_day(1)
  choose(tab, ["take a mango"])
  tab.click("Fold the awnings")
  wait(1s)
  tab.press("space")
  expect tab.texts(css(".main-button")) == ["Bite your tongue"]
  wait(1s)
  tab.press("space")
  expect tab.texts(css(".main-button")) == ["Tongue bitten"]
  wait_for_parting(tab)
  expect tab.texts(css(".total, .remarks p, .heard, .tomorrow, .unheard")) == [
    "0",
    "Silence is a puzzle too, and costs nothing.",
    "nothing at all.",
    "She'll never know about “Take a mango for the road”.",
  ]

  tab.click("Next morning")
  wait(2s)
  expect tab.count(css(".choice")) == 4
  expect tab.name_of(css(".stage canvas")).ends_with("The passenger looks puzzled.")
  expect tab.texts(css(".reply p"))
    == ["You took a big breath, and kept it. I thought about that all the way to the sea."]
}

test "a bite stops a word that's waiting for a vendor's cry to end, and it's kept for tomorrow" {
  set_time_limit(120s)
  tab = open_on_day(3)
  choose(tab, ["seven across"])
  tab.click("Fold the awnings")
  wait(4850ms)
  tab.press("space")
  wait_for_parting(tab)
  expect tab.texts(css(".total, .remarks small, .heard, .tomorrow, .unheard"))
    == ["0", "a puzzle", "“Seven across is always—”", "Tomorrow you can finish with “mango”."]

  tab.click("Next morning")
  wait(2s)
  expect tab.texts(css(".reply p, .fifth-choice .clause")) == [
    "“Seven across is always…” That had the look of a joke. The awnings got the end.",
    "as I was saying mango",
  ]
}

const sound_button = role(:button, name: "Sound")

type Pointer = finger | mouse

// A place on the screen, which stays there however the page moves.
data Spot { x: F64, y: F64 }

fn press(tab: BrowserTab, spot: Spot, pointer: Pointer) {
  page = tab.bounding_box(css("html"))
  (x, y) = (spot.x - page.x, spot.y - page.y)
  match pointer {
    :finger => {
      tab.finger_down(css("html"), x, y)
      tab.finger_up()
    }
    :mouse => {
      tab.point_at(css("html"), x, y)
      tab.pointer_down()
      tab.pointer_up()
    }
  }
}

// Scrolls the button's middle as near to this height as the page allows, and returns where it is.
fn scroll_button_to(tab: BrowserTab, y: F64) -> Spot {
  tab.hover(css(".main-button"))
  tab.scroll_by(css(".main-button"), 0.0, middle_of_button(tab).y - y)
  middle_of_button(tab)
}

fn middle_of_button(tab: BrowserTab) -> Spot {
  button = tab.bounding_box(css(".main-button"))
  Spot { x: button.x + button.width / 2.0, y: button.y + button.height / 2.0 }
}

// A spot just inside the first element that matches, whatever may be lying over it.
fn corner_of(tab: BrowserTab, selector: Str) -> Spot {
  box = tab.bounding_boxes(css(selector))[0]
  Spot { x: box.x + 10.0, y: box.y + 10.0 }
}

fn open_with_book_and_butler(width: Int, height: Int, pointer: Pointer) -> BrowserTab {
  diary = diary_of([passing("take a mango for the road")])
  tab = open_with(diary, has_touch_screen: pointer == :finger)
  tab.resize(width, height)
  choose(tab, ["is that book", "the butler"])
  tab
}

test "a second press on the spot where the awnings were folded bites, and saves no picture" {
  set_time_limit(5m)
  (width, height, pointer, button_y) = each(
    (320, 568, Pointer.finger, 545.0),
    (390, 664, Pointer.finger, 641.0),
    (390, 664, Pointer.finger, 332.0),
    (390, 844, Pointer.finger, 821.0),
    (844, 390, Pointer.finger, 367.0),
    (820, 1100, Pointer.finger, 1077.0),
    (1280, 720, Pointer.mouse, 697.0),
  )
  tab = open_with_book_and_butler(width, height, pointer)
  spot = scroll_button_to(tab, button_y)
  press(tab, spot, pointer)
  wait_until_said(tab, "any good")
  press(tab, spot, pointer)
  wait_for_parting(tab)
  expect tab.texts(css(".heard, .total")) == ["+3", "“Is that book any good?”"]
  expect tab.downloads().is_empty()
}

test "the press that folds the awnings doesn't bite as well" {
  set_time_limit(120s)
  tab = open_with_book_and_butler(390, 664, :finger)
  press(tab, scroll_button_to(tab, 332.0), :finger)
  wait_for_parting(tab)
  expect tab.texts(css(".heard, .total"))
    == ["+4", "“Is that book any good, the butler did it with a durian.”"]
}

test "after a double click on the button, the space bar bites and doesn't scroll" {
  set_time_limit(120s)
  (width, height) = each((1280, 720), (1366, 650))
  tab = open_on_day(1)
  tab.resize(width, height)
  choose(tab, ["your hat", "I have been staring"])
  spot = middle_of_button(tab)
  for _ in 0..2 { press(tab, spot, :mouse) }
  wait_until_said(tab, "best way")
  stage = tab.bounding_box(css(".stage"))
  tab.press("space")
  expect tab.is_visible("Tongue bitten") and tab.bounding_box(css(".stage")) == stage
  wait_for_parting(tab)
  expect tab.texts(css(".heard, .total")) == ["+3", "“Your hat is ridiculous in the best way.”"]
}

test "on any screen, however it was scrolled, the same spot or the space bar bites and does no more" {
  set_time_limit(10m)
  seed = each(0..24)
  var rng = random.new(seed)
  pointer = if seed % 2 == 0 { Pointer.finger } else { Pointer.mouse }
  (short, long) = (320 + rng.below(600), 568 + rng.below(900))
  (width, height) = if rng.below(2) == 0 { (short, long) } else { (long, short) }
  tab = open_on_day(2 + rng.below(29), has_touch_screen: pointer == :finger)
  tab.resize(width, height)
  choose(tab, tab.texts(css(".clause"))[..1 + rng.below(4)])
  tab.set_frame_rate(4)

  // The button may be at the very top of the screen, and be pressed anywhere along it.
  heights = [24, height - 24, 24 + rng.below(height - 48)]
  middle = scroll_button_to(tab, F64(heights[seed % 3]))
  length = tab.bounding_box(css(".main-button")).width - 20.0
  spot = Spot {
    x: middle.x + length * (rng.float() - 0.5),
    y: middle.y + 40.0 * (rng.float() - 0.5),
  }

  // A double click or tap only folds the awnings.
  for _ in 0..=rng.below(2) { press(tab, spot, pointer) }
  wait(3s)
  expect tab.is_visible("Bite your tongue")

  stage = tab.bounding_box(css(".stage"))
  if rng.below(3) == 0 { tab.press("space") } else { press(tab, spot, pointer) }
  wait(250ms)
  expect tab.is_visible("Tongue bitten") and tab.is_focused(css(".main-button"))
  expect tab.bounding_box(css(".stage")) == stage and stage.y >= 0.0
  expect tab.downloads().is_empty() and tab.attribute(sound_button, "aria-pressed") == "true"
}

test "the Sound button works while the train passes, and then the space bar is its own" {
  set_time_limit(120s)
  (width, height, pointer) = each((390, 664, Pointer.finger), (1280, 720, Pointer.mouse))
  tab = open_with_book_and_butler(width, height, pointer)
  tab.click("Fold the awnings")
  wait(3s)
  if pointer == :finger { tab.tap(sound_button) } else { tab.click(sound_button) }
  expect tab.attribute(sound_button, "aria-pressed") == "false"
  tab.press("space")
  expect tab.attribute(sound_button, "aria-pressed") == "true"
    and tab.is_visible("Bite your tongue")
}

test "whatever has come to be under the spot, a press there bites" {
  set_time_limit(5m)

  // On day 1 there's no picture to save yet, and that button is disabled.
  (day, under) = each(
    (1, ".strip button"),
    (2, ".strip button"),
    (2, ".panels canvas"),
    (2, ".choice"),
    (2, ".stage canvas"),
    (2, "[aria-label='Start over']"),
  )
  tab = open_on_day(day)
  tab.resize(1024, 1200)
  choose(tab, tab.texts(css(".clause"))[..1])
  tab.click("Fold the awnings")
  wait(2s)
  press(tab, corner_of(tab, under), :mouse)
  expect tab.is_visible("Tongue bitten") and tab.downloads().is_empty()
}

// The button sinks when it's pressed, so a press on its top edge ends beside it.
test "a press that crosses the button's edge bites" {
  set_time_limit(120s)
  (from, to) = each((1.0, 1.0), (-2.0, 10.0))
  tab = open_with_book_and_butler(1280, 720, :mouse)
  tab.click("Fold the awnings")
  wait(2s)
  (page, button) = (tab.bounding_box(css("html")), tab.bounding_box(css(".main-button")))
  tab.point_at(css("html"), button.x + 50.0, button.y - page.y + from)
  tab.pointer_down()
  tab.point_at(css("html"), button.x + 50.0, button.y - page.y + to)
  tab.pointer_up()
  expect tab.is_visible("Tongue bitten")
}

test "once she has gone a press isn't a bite, and once the train has, each control is itself again" {
  set_time_limit(120s)
  tab = open_on_day(1)
  choose(tab, ["take a mango"])
  tab.click("Fold the awnings")
  expect becomes_true(12s, () => tab.count(css(".panels canvas")) == 1)
  press(tab, corner_of(tab, ".stage canvas"), :mouse)
  expect tab.texts(css(".main-button")) == ["Bite your tongue"]

  wait_for_parting(tab)
  outcome: List<Text> = ["+1", "“Take a mango for the road.”", "Next morning"]
  press(tab, corner_of(tab, ".stage canvas"), :mouse)
  expect tab.texts(css(".total, .heard, .main-button")) == outcome
  tab.click("Save as a picture")
  expect becomes_true(10s, () => tab.downloads().size == 1)
  expect tab.texts(css(".total, .heard, .main-button")) == outcome
}
