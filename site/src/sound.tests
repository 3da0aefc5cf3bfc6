import test_tabs { role, wait }
import ./helpers { open_on_day }

with test_tabs

test "the sound stays off after a reload" {
  tab = open_on_day(1)
  expect tab.attribute("Sound", "aria-pressed") == "true"
  tab.click("Sound")
  tab.reload()
  expect tab.attribute("Sound", "aria-pressed") == "false"
}

test "the switch is named by a tooltip" {
  tab = open_on_day(1)
  tab.hover("Sound")
  wait(1s)
  expect tab.texts(role(:tooltip)) == ["Sound"]
}
