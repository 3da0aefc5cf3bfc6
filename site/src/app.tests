import test_tabs { BrowserTab, TestColor, css, open_tab, wait }

with test_tabs

test "the market is drawn under a blue sky" {
  tab = open_tab("/")
  wait(100ms)
  sky = tab.color_at(css(".stage canvas"), 600.0, 2.0)
  expect sky.b > 200 and sky.r < 150
}

// The color at a point of the stage, in the stage's own units.
fn stage_color(tab: BrowserTab, x: F64, y: F64) -> TestColor {
  scale = tab.bounding_box(css(".stage canvas")).width / 1280.0
  tab.color_at(css(".stage canvas"), x * scale, y * scale)
}

const hat_yellow = TestColor { r: 255, g: 216, b: 61, a: 255 }

test "the passenger waits at the signal in her yellow hat" {
  tab = open_tab("/")
  wait(100ms)
  expect stage_color(tab, 160.0, 217.0) == hat_yellow
}
