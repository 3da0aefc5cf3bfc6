import test_tabs { BoundingBox, BrowserTab, css, wait }
import ../helpers { open_after }

with test_tabs

// Where a part of the stage is on a screen that shows all 1280 of its units across.
fn on_stage(tab: BrowserTab, x: F64, y: F64, width: F64, height: F64) -> BoundingBox {
  canvas = tab.bounding_box(css(".stage canvas"))
  scale = canvas.height / 520.0
  BoundingBox {
    x: canvas.x + x * scale,
    y: canvas.y + y * scale,
    width: width * scale,
    height: height * scale,
  }
}

// The stall is at 700, and the bar runs `reach` units each way from it.
fn expect_window_and_bar_uncovered(tab: BrowserTab, reach: F64) {
  window = on_stage(tab, 76.0, 195.0, 178.0, 153.0)
  bar = on_stage(tab, 700.0 - reach, 157.0, 2.0 * reach, 26.0)
  for note in tab.bounding_boxes(css(".reply, .caption")) {
    expect not note.overlaps(window) and not note.overlaps(bar)
  }
}

test "a long card and the caption leave her window and the earshot bar uncovered" {
  set_time_limit(120s)
  (width, height) = each((870, 800), (1024, 768))
  tab = open_after(
    16,
    "I do not care about mangoes when you look like that you are not doing enough boasting for someone so",
  )
  tab.resize(width, height)
  wait(2s)
  expect tab.texts(css(".reply p, .caption h2")) == [
    "“I do not care about mangoes when you look like that.” Just like that? You might have said something nice first.",
    "P.S. “You are not doing enough boasting for someone so” WHAT? I didn't sleep.",
    "Day 17: The Storm",
  ]
  expect_window_and_bar_uncovered(tab, 237.0)
}

test "an ordinary card leaves all of the earshot bar showing" {
  set_time_limit(120s)
  tab = open_after(7, "you would make a lovely shrub is your friend dead or just shy I")
  tab.resize(900, 800)
  wait(2s)
  expect tab.texts(css(".reply p")) == [
    "It's all I've ever wanted. Partial shade, and no meetings.",
    "P.S. “I…” I asked the conductor, and he doesn't know either.",
  ]
  expect_window_and_bar_uncovered(tab, 338.0)
}
