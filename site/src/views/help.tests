import test_tabs { css, role }
import ../helpers { open_on_day }

with test_tabs

test "the first morning says what's going on, and the help gives the scores" {
  tab = open_on_day(1)
  expect tab.has_text(css(".premise"), "You sell mangoes")
  tab.click("How to play")
  expect tab.texts(css("dialog dt")) == ["+1", "+3", "+3", "−2", "−2", "0"]
  expect tab.has_text(role(:dialog), "Window friends: 60")
  expect tab.has_text(role(:dialog), "As I was saying") and tab.has_text(role(:dialog), "adds 2.")
  tab.click("Back to the stall")
  expect tab.count(role(:dialog)) == 0
}

test "the help has all that's in the tooltips which the keyboard can't reach" {
  tab = open_on_day(1)
  targets = List.filled_by(4, at => css(".track > :nth-child({at + 2})")) + [css(".score")]
  expect tab.count(css("[data-tip]:not(button)")) == targets.size
  tips = targets.filter_map(target => tab.attribute(target, "data-tip"))
  tab.click("How to play")
  expect tips.filter(tip => tab.has_text(role(:dialog), tip)).size == targets.size
}
