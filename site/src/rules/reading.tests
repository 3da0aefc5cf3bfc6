pub const sample = Phrasebook {
  clauses: [
    phrase(:compliment, "you smell like rain", "It's the roof."),
    phrase(:confession, "I love trains", "So do I."),
    phrase(:joke, "I love you standing up", "There was no seat."),
    phrase(:question, "are you well", "Quite well."),
  ],
  beginnings: [
    phrase(:slight, "you smell", "So do your mangoes."),
    phrase(:confession, "I love you", "Goodness."),
  ],
  wish: :joke,
}

pub fn hear(text: Str) -> Reading { sample.read(words_of(text)) }

fn tones(text: Str) -> List<Tone> { hear(text).remarks.map(remark => remark.tone) }

test "a clause means something different at each place where it can stop" {
  expect tones("").is_empty()
  expect tones("you") == [:puzzle]
  expect tones("you smell") == [:slight]
  expect tones("you smell like") == [:puzzle]
  expect tones("you smell like rain") == [:compliment]
  expect tones("you smell like rain I love you") == [:compliment, :confession]
  expect tones("you smell like rain I love you standing up") == [:compliment, :joke]
}
