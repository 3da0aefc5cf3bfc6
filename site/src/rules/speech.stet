// When each word of a sentence is spoken, and which of them reach the window. Times are in
// milliseconds from the moment that the window comes within earshot.

pub data Span { from: Int, to: Int }

// A sentence is split at the point where the passenger stopped hearing it.
pub data Passing { heard: List<Text>, unheard: List<Text> }

pub fn time_to_say(word: Str) -> Int { 200 + 45 * word.size }

// Nobody can talk over a vendor's cry, so a word that would run into one waits for it to end.
fn next_span(ready: Int, word: Str, cry: Span?) -> Span {
  length = time_to_say(word)
  if cry is some(noise) and ready < noise.to and noise.from < ready + length {
    return Span { from: noise.to, to: noise.to + length }
  }

  Span { from: ready, to: ready + length }
}

pub fn schedule(words: [Text], cry: Span?) -> List<Span> {
  claim result.size == words.size

  // Words come one at a time and in order, and a cry never drowns one out.
  claim every i, span in result { span.to - span.from == 200 + 45 * words[i].size }
  claim every i, span in result {
    every j in 0..i { result[j].to <= span.from }
  }

  claim every span in result {
    if cry is some(noise) { span.to <= noise.from or noise.to <= span.from }
  }

  // Nothing but a cry holds a word up.
  claim every i, span in result {
    span.from == (if i == 0 { 0 } else { result[i - 1].to }) or cry?.to == span.from
  }

  // And a word only waits if it would have run into the cry.
  claim every i, span in result {
    ready = if i == 0 { 0 } else { result[i - 1].to }
    span.from == ready
      or (cry is some(noise) and ready < noise.to and noise.from < ready + span.to - span.from)
  }

  var spans = List<Span>(), ready = 0
  for word in words {
    span = next_span(ready, word, cry)
    spans.push(span)
    ready = span.to
  }

  spans
}

// A speaker who bites their tongue finishes the word that they're on, and begins no other.
pub fn is_spoken(span: Span, bitten_at: Int?) -> Bool {
  if bitten_at is some(moment) { span.from < moment } else { true }
}

// The window is within earshot from 0 until `earshot`. Half a word is no word at all.
pub fn deliver(words: [Text], cry: Span?, earshot: Int, bitten_at: Int?) -> Passing {
  // Nothing is added, dropped or moved.
  claim result.heard + result.unheard == words

  // A word is heard exactly when it was spoken, and finished within earshot.
  claim every i, span in schedule(words, cry) {
    (i < result.heard.size)
      == (span.to <= earshot and (bitten_at is none or span.from < (bitten_at else 0)))
  }

  spans = schedule(words, cry)
  count =
    spans.find_where(span => span.to > earshot or not is_spoken(span, bitten_at)) else words.size
  Passing { heard: words[..count], unheard: words[count..] }
}
