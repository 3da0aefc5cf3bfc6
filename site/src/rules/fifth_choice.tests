import ./reading { hear, sample }
import ./scoring { worth_of_remark }
import ./word_lists { words_of }

// What she makes of today's words, when both days have the sample's clauses and hope for a joke.
pub fn hear_after(yesterday: Str, today: Str) -> Reading {
  clauses = sample.clauses + possible_fifth_choices(sample, hear(yesterday))
  Phrasebook { ..sample, clauses }.read(words_of(today))
}

fn choices(heard: Str) -> List<Text> {
  possible_fifth_choices(sample, hear(heard)).map(choice => choice.text())
}

fn worths(yesterday: Str, today: Str) -> List<Int> {
  reading = hear_after(yesterday, today)
  List.filled_by(reading.remarks.size, at => worth_of_remark(reading, at))
}

test "she's ready for the end of any clause that begins as her puzzle or her slight did" {
  expect choices("are you well you smell") == ["as I was saying like rain"]
  expect choices("I love") == ["as I was saying trains", "as I was saying you standing up"]
  for heard in ["", "are you well", "I love you", "mango"] { expect choices(heard) == [] }
}

test "a fifth choice neither grants today's wish nor uses it up" {
  expect worths("I", "as I was saying love you standing up I love you standing up") == [3, 3]
  expect worths("I", "I love you standing up as I was saying love you standing up") == [3, 3]
  expect worths("are", "as I was saying you well") == [1]
}

test "a compliment on either day softens a confession in a fifth choice, and one in a fifth choice softens today's" {
  expect worths("I love", "as I was saying trains you smell like rain") == [-2, 1]
  expect worths("I love", "you smell like rain as I was saying trains") == [1, 3]
  expect worths("you smell like rain I love", "as I was saying trains") == [3]
  expect worths("you", "as I was saying smell like rain I love trains") == [1, 3]
  expect worths("you smell like rain are", "as I was saying you well I love trains") == [1, -2]
}

test "a slight is mended by the last missing word, and only once" {
  expect worths("you smell", "as I was saying like") == [0]
  expect worths("you smell", "as I was saying like rain") == [3]
  expect worths("you smell", "as I was saying like rain as I was saying like rain") == [3, 0]
}

test "cut off again, it's a puzzle, even where the two days' words would spell something" {
  for (yesterday, today) in [("you", "as I was saying smell"), ("I", "as I was saying love you")] {
    reading = hear_after(yesterday, today)
    expect reading.remarks.map(remark => remark.tone) == [:puzzle]
    expect possible_fifth_choices(sample, reading) == []
  }
}

test "she makes no guess at yesterday's clause, but still does at today's after it" {
  for today in ["as", "as I was saying", "as I was saying smell like"] {
    expect hear_after("you", today).remarks.map(remark => remark.guess) == [none]
  }

  expect hear_after("you", "as I was saying smell like rain are").remarks[1].guess == :question
}
