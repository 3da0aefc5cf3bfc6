// These take 335, 425, 380 and 380 milliseconds, so they end at 335, 760, 1140 and 1520.
const words: List<Text> = ["you", "smell", "like", "rain"]

test "a word that ends just as the window goes is heard, and half a word isn't" {
  expect deliver(words, none, 760, none)
    == Passing { heard: ["you", "smell"], unheard: ["like", "rain"] }
  expect deliver(words, none, 759, none).heard == ["you"]
  expect deliver(words, none, 0, none).heard.is_empty()
  expect deliver(words, none, 1520, none).unheard.is_empty()
  expect deliver([], none, 5000, none) == Passing { heard: [], unheard: [] }
}

test "a word waits for a vendor's cry to end" {
  cry = Span { from: 700, to: 2000 }
  expect schedule(words, cry).map(span => span.from) == [0, 2000, 2425, 2805]
  expect deliver(words, cry, 2424, none).heard == ["you"]
  expect schedule(words, Span { from: 760, to: 2000 }).map(span => span.from)
    == [0, 335, 2000, 2380]
}

test "biting your tongue lets the word that has begun finish" {
  expect deliver(words, none, 5000, 336).heard == ["you", "smell"]
  expect deliver(words, none, 5000, 335).heard == ["you"]
  expect deliver(words, none, 5000, -100).heard.is_empty()
  expect deliver(words, none, 500, 1000).heard == ["you"]
}
