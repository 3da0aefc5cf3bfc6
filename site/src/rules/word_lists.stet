// Helpers for text and for lists of words.

pub fn words_of(text: Str) -> List<Text> { text.words().list().map(word => Text(word)) }

pub fn begins_with(words: [Text], start: [Text]) -> Bool {
  start.size <= words.size and words[..start.size] == start
}

// The claims have this in place of `begins_with`, so that one slip can't change both.
pub spec fn opens(start: [Text], words: [Text]) -> Bool {
  start.size <= words.size and every i, word in start { words[i] == word }
}

pub fn capitalized(text: Str) -> Text {
  first = text.first_bytes(1)
  first.upper_ascii() + text[first.size..]
}
