// What's drawn on the stage, read from the pixels of the page's own canvas.
import test_tabs { BrowserTab, TestColor, css, open_tab, wait }
import ./helpers { choose, open_on_day, open_with, stage_of, wait_for_parting }
import ./rules/diary { diary_of, passing, slighted_hat }

with test_tabs

const hat_yellow = TestColor { r: 255, g: 216, b: 61, a: 255 }
const livery = TestColor { r: 200, g: 64, b: 47, a: 255 }
const bar_yellow = TestColor { r: 255, g: 194, b: 71, a: 255 }
const bar_gray = TestColor { r: 230, g: 222, b: 214, a: 255 }

// Colors are paler within earshot, where the stage is lit.
const lit_hat = TestColor { r: 255, g: 219, b: 76, a: 255 }
const lit_skin = TestColor { r: 239, g: 195, b: 152, a: 255 }
const lit_teeth = TestColor { r: 255, g: 249, b: 235, a: 255 }

test "the market is drawn under a blue sky" {
  tab = open_tab("/")
  wait(100ms)
  sky = tab.color_at(css(".stage canvas"), 600.0, 2.0)
  expect sky.b > 200 and sky.r < 150
}

test "the passenger waits at the signal in her yellow hat" {
  tab = open_tab("/")
  wait(100ms)
  expect stage_of(tab).color_at(160.0, 217.0) == hat_yellow
}

test "at the signal, her face is flushed only if she heard a slight the day before" {
  (heard, unheard, cheek) = each(
    ("your hat is ridiculous", "in the best way", TestColor { r: 238, g: 149, b: 119, a: 255 }),
    ("your hat", "is ridiculous", TestColor { r: 238, g: 189, b: 147, a: 255 }),
  )
  tab = open_with(diary_of([passing(heard, unheard: unheard)]))
  wait(100ms)
  expect stage_of(tab).color_at(143.0, 260.0) == cheek
}

test "the earshot bar runs as far as a voice carries, each way from the stall" {
  set_time_limit(120s)

  // The stall is at 700, and a centimeter is 1.35 units. These days are chatty, loud and hushed.
  (day, from, to) = each((1, 362.5, 1037.5), (5, 416.5, 983.5), (9, 308.5, 1091.5))
  tab = open_on_day(day)
  wait(100ms)
  expect [from - 5.0, from + 5.0, to - 5.0, to + 5.0].map(
    x => stage_of(tab).color_at(x, 170.0) == bar_yellow
  ) == [false, true, true, false]
}

test "the bar runs out over her hat, and she stops hearing when it has" {
  set_time_limit(120s)
  tab = open_on_day(1)
  choose(tab, ["take a mango"])
  tab.click("Fold the awnings")
  wait(7s)

  // A frame at a time, until the yellow has shrunk to its last 40 units.
  for _ in 0..40 {
    if stage_of(tab).color_at(997.5, 170.0) == bar_gray { break }
    wait(100ms)
  }

  expect stage_of(tab).color_at(997.5, 217.0) == lit_hat
  expect stage_of(tab).color_at(1030.0, 170.0) == bar_yellow

  // Those units take from 0.35 to 0.52 seconds, and the panel comes when she has gone.
  expect tab.count(css(".panels canvas")) == 0
  wait(600ms)
  expect tab.count(css(".panels canvas")) == 1 and stage_of(tab).color_at(1030.0, 170.0) == bar_gray
}

test "the awnings fold, her window goes by the stall, and the awnings come back" {
  set_time_limit(120s)
  tab = open_on_day(1)
  choose(tab, ["take a mango"])
  wait(200ms)
  awning = stage_of(tab).color_at(1200.0, 240.0)
  tab.click("Fold the awnings")
  wait(2s)
  expect stage_of(tab).color_at(1200.0, 240.0) != awning
    and stage_of(tab).color_at(850.0, 390.0) != livery

  // At any speed of the driver's, the cab has passed this point by now and the tail hasn't.
  wait(4500ms)
  expect stage_of(tab).color_at(850.0, 390.0) == livery
  wait(10s)
  expect stage_of(tab).color_at(1200.0, 240.0) == awning
    and stage_of(tab).color_at(850.0, 390.0) != livery
}

const balloon_white = TestColor { r: 255, g: 255, b: 255, a: 255 }

// Whether any of a balloon is within 60 units to either side of a point of the canvas.
fn has_balloon_near(tab: BrowserTab, x: F64, y: F64) -> Bool {
  stage = stage_of(tab)
  List
    .filled_by(31, at => x - 60.0 + 4.0 * F64(at))
    .any(across => stage.color_at(across, y) == balloon_white)
}

test "as her window goes by the stall, the balloon is over neither her face nor the pointer" {
  set_time_limit(5m)

  // On a phone the picture follows her, and the stall is near its middle as she goes by.
  (width, stall) = each((1280, 700.0), (390, 390.0))
  tab = open_on_day(1)
  tab.resize(width, 800)
  choose(tab, ["your hat", "I have been staring", "take a mango"])
  tab.click("Fold the awnings")

  // She's level with the stall after 5.3 to 6.8 seconds, as the driver pleases.
  wait(5300ms)
  for _ in 0..4 {
    (pointer_y, face_y, sellers_chin_y) = (185.0, 262.0, 440.0)
    expect has_balloon_near(tab, stall + 30.0, sellers_chin_y)
    expect not has_balloon_near(tab, stall, face_y) and not has_balloon_near(tab, stall, pointer_y)
    wait(500ms)
  }
}

// The colors just under the line of her lips. Where she has got to is up to the driver, so she's
// found by the pointer over her hat.
fn under_her_lips(tab: BrowserTab) -> List<TestColor> {
  stage = stage_of(tab)
  pointer = List
    .filled_by(70, at => 580.0 + 3.0 * F64(at))
    .filter(x => stage.color_at(x, 186.0) == bar_yellow)
  middle = pointer[pointer.size / 2]
  [-3.0, 0.0, 3.0].map(across => stage.color_at(middle + across, 282.0))
}

test "she breaks into a smile as she hears the last word of yesterday's compliment" {
  set_time_limit(120s)
  tab = open_with(diary_of([slighted_hat]))
  tab.set_frame_rate(25)
  choose(tab, ["as I was saying"])
  tab.click("Fold the awnings")

  // "Way" is said from 4745 to 5080 ms.
  wait(4900ms)
  expect under_her_lips(tab).all(color => color == lit_skin)
  wait(400ms)
  expect under_her_lips(tab).has(lit_teeth)
  tab.set_frame_rate(4)
  wait_for_parting(tab)
  expect tab.texts(css(".total")) == ["+5"]
}
