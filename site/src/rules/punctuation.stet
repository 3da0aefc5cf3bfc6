// A reading as it's written down, in a balloon or on the desk.
import ./reading { Reading, Remark, as_i_was_saying }
import ./word_lists { begins_with, capitalized }

// The words as they'd be written down, with a capital letter, and a comma between remarks and after
// "as I was saying".
pub fn punctuated(reading: Reading) -> List<Text> {
  claim result.size == reading.remarks.flat_map(remark => remark.words).size

  var written = List<Text>()
  for remark in reading.remarks {
    if edit written.last() is some(word) { word.add(",") }
    written.extend(punctuated_remark(remark))
  }

  if edit written.first() is some(word) { word = capitalized(word) }
  written
}

fn punctuated_remark(remark: Remark) -> List<Text> {
  var written = remark.words
  if remark.words.size > as_i_was_saying.size and begins_with(remark.words, as_i_was_saying) {
    written[as_i_was_saying.size - 1].add(",")
  }

  written
}

// A sentence that was cut off ends in a dash.
pub fn written_out(reading: Reading) -> Text {
  claim never panics
  claim terminates

  // It has all of the words, and nothing after them but one mark.
  claim if not reading.remarks.is_empty() {
    written = punctuated(reading).join(" ")
    result == written + "—" or result == written + "?" or result == written + "."
  }

  last = reading.remarks.last() else return "…"
  ending = if not last.is_whole { "—" } else if last.tone == :question { "?" } else { "." }
  punctuated(reading).join(" ") + ending
}
