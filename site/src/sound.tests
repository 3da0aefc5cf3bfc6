import test_tabs
import ./helpers { open_on_day }

with test_tabs

test "the sound stays off after a reload" {
  tab = open_on_day(1)
  expect tab.attribute("Sound", "aria-pressed") == "true"
  tab.click("Sound")
  tab.reload()
  expect tab.attribute("Sound", "aria-pressed") == "false"
}
