import test_tabs { BrowserTab, TestColor, becomes_true, css }
import ../helpers { open_on_day, open_with, say }
import ../rules/diary { diary_from, diary_of, passing, slighted_hat }

with test_tabs

fn panel(number: Int) -> Text { css(".panels canvas:nth-of-type({number})") }

// The color at a point of a panel, in the panel's own units.
fn panel_color(tab: BrowserTab, number: Int, x: F64, y: F64) -> TestColor {
  scale = tab.bounding_box(panel(number)).width / 400.0
  tab.color_at(panel(number), x * scale, y * scale)
}

test "each panel has her answer to the one before, the words she heard, and the rest in the gutter" {
  tab = open_with(diary_of([
    passing("your hat is ridiculous", unheard: "in the best way take a mango for the road"),
    passing("is that book any good"),
  ]))
  expect tab.name_of(panel(1))
    == "Day 1: A Yellow Hat. You: Your hat is ridiculous— She looks cross. Unheard: in the best way, take a mango for the road"
  expect tab.name_of(panel(2))
    == "Day 2: The Book. Her card: It was my mother's hat. She also had views on fruit sellers. You: Is that book any good? She looks pleased."
  expect tab.texts(css(".blank")) == ["Day 3 will be drawn here."]

  // Her cheek is flushed in the first, where her window has also moved on.
  expect panel_color(tab, 1, 251.0, 219.0) == TestColor { r: 238, g: 149, b: 119, a: 255 }
  expect panel_color(tab, 2, 106.0, 208.0) == TestColor { r: 238, g: 189, b: 147, a: 255 }
}

// The colors along a line across the middle of the first panel.
fn cross_section(heard: Str, unheard: Str, y: F64) -> List<TestColor> {
  tab = open_with(diary_of([passing(heard, unheard: unheard)]))
  scale = tab.bounding_box(panel(1)).width / 400.0
  colors = List.filled_by(30, at => tab.color_at(panel(1), F64(100 + 6 * at) * scale, y * scale))
  tab.close()
  colors
}

test "a panel's balloon is lettered with the heard words, and only its gutter with the unheard" {
  set_time_limit(120s)
  (balloon_y, gutter_y) = (358.0, 444.0)
  balloon = cross_section("your hat", "is ridiculous", balloon_y)
  expect cross_section("your hat", "is ridiculous in the best way", balloon_y) == balloon
  expect cross_section("your hat is", "ridiculous", balloon_y) != balloon

  gutter = cross_section("your hat", "is ridiculous", gutter_y)
  expect cross_section("your hat", "is ridiculous in the best way", gutter_y) != gutter
  expect cross_section("your hat", "", gutter_y).all(color => color.a == 0)
}

test "a passing adds its panel" {
  set_time_limit(120s)
  tab = open_on_day(1)
  expect tab.count(css(".panels canvas")) == 0 and tab.is_disabled("Save as a picture")
  say(tab, ["take a mango"])
  expect tab.name_of(panel(1))
    == "Day 1: A Yellow Hat. You: Take a mango for the road. She looks pleased."
  expect tab.has_text(css(".strip header"), "1 of 30 passings")
}

test "finishing a clause marks yesterday's gutter at once, and leaves its frame alone" {
  set_time_limit(120s)
  tab = open_with(diary_of([slighted_hat]))
  label = tab.name_of(panel(1))
  frame = diagonal(tab)
  expect panel_color(tab, 1, 6.0, 444.0).a == 0

  say(tab, ["as I was saying", "is that book"])
  expect tab.name_of(panel(1)) == "{label} (finished next day)"
  expect panel_color(tab, 1, 6.0, 444.0).a == 255 and diagonal(tab) == frame
  expect tab.name_of(panel(2))
    == "Day 2: The Book. Her card: It was my mother's hat. She also had views on fruit sellers. You: As I was saying, in the best way, is that book any good? She looks pleased."
}

fn diagonal(tab: BrowserTab) -> List<TestColor> {
  List.filled_by(20, at => panel_color(tab, 1, 20.0 * F64(at), 21.0 * F64(at)))
}

test "a clause that's cut off again leaves yesterday's gutter unmarked" {
  tab = open_with(diary_of([slighted_hat, passing("as I was saying in the", unheard: "best way")]))
  expect tab.name_of(panel(1)).ends_with("She looks cross. Unheard: in the best way")
  expect tab.name_of(panel(2))
    .ends_with("You: As I was saying, in the— She looks puzzled. Unheard: best way")
}

test "the strip is saved as one picture, with a cell for the title and each panel" {
  set_time_limit(120s)

  // There are two cells in one row, and then 32 in eight rows of four.
  (day, width, height) = each((2, 1314, 795), (31, 2562, 5730))
  tab = open_on_day(day)
  tab.click("Save as a picture")
  expect becomes_true(10s, () => tab.downloads().size == 1)
  file = tab.downloads()[0]
  expect file.name == "as-the-train-goes-by.png"
  expect file.body.be32(16) == u32(width) and file.body.be32(20) == u32(height)
}

fn saved_picture(last_words: Str) -> List<u8> {
  tab = open_with(diary_from(30, [passing(last_words)]))
  before = tab.downloads().size
  tab.click("Save as a picture")
  expect becomes_true(10s, () => tab.downloads().size > before)
  picture = tab.downloads()[before].body
  tab.close()
  picture
}

test "the saved picture ends with her answer to the thirtieth day" {
  set_time_limit(5m)

  // A balloon always starts with a capital, so these two give the same thirty panels. But she only
  // knows the first as a phrase, so her last card differs.
  (known, unknown) = ("there is a stool", "There is a stool")
  picture = saved_picture(known)
  expect saved_picture(known) == picture
  expect saved_picture(unknown) != picture
}
