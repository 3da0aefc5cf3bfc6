import test_tabs { css, open_tab, wait }

with test_tabs

test "the market is drawn under a blue sky" {
  tab = open_tab("/")
  wait(100ms)
  sky = tab.color_at(css(".stage canvas"), 600.0, 2.0)
  expect sky.b > 200 and sky.r < 150
}
