import ./reading { hear, sample }
import ./fifth_choice { hear_after }

test "she answers the remark that moved her most" {
  expect reply_to(hear("you smell like rain I love trains are you well"))
    == Card { message: "So do I." }
  expect reply_to(hear("you smell like rain are you well")) == Card { message: "Quite well." }
}

test "an unfinished remark gets a postscript, or the whole card if it's all that she heard" {
  expect reply_to(hear("are you well you smell"))
    == Card { message: "Quite well.", postscript: "So do your mangoes." }
  expect reply_to(hear("you smell")) == Card { message: "So do your mangoes." }
  expect reply_to(hear("I love"))
    == Card { message: "“I love…” That sounded like a confession. I held on to my hat." }
  expect reply_to(hear("")) == Card { message: silence }
}

test "a confession with no compliment before it is rebuffed" {
  expect reply_to(hear("I love trains you smell like rain")).message
    == "“I love trains”, with no warning. I swallowed a cough drop whole."
  expect reply_to(hear("you smell like rain I love you")).postscript == "Goodness."
}

test "her face shows how the sentence landed" {
  expect mood_of(hear("are you well")) == :pleased
  expect mood_of(hear("are you well I")) == :puzzled
  expect mood_of(hear("")) == :puzzled
  expect mood_of(hear("I love trains")) == :startled
  expect mood_of(hear("you smell like rain I love trains are")) == :smitten
  expect mood_of(hear("I love you standing up you smell")) == :cross
}

test "she has something to say to any words at all" (heard: List<Text>) {
  expect not reply_to(sample.read(heard)).message.is_blank()
}

test "each of her puzzled and startled lines quotes the words that she heard" {
  // The length of the words picks the line, so these reach them all.
  messages = List.filled_by(8, extra => reply_to(hear("mango{"o".repeat(extra)}")).message)
  expect Set.of(messages).size == puzzlements.size
  for extra, message in messages { expect message.contains("“Mango{"o".repeat(extra)}") }
  expect (puzzlements + rebuffs).all(line => line.contains("“#"))
}

pub const kinds: List<Tone> = [:compliment, :question, :joke, :offer, :confession]

pub fn kinds_named_in(line: Str) -> List<Tone> {
  kinds.filter(kind => line.lower_ascii().contains(kind.label))
}

test "each kind has three lines, which quote the words and name that kind alone" {
  for kind in kinds {
    lines = lines_for(kind)
    expect lines.size == 3 and Set.of(lines).size == 3
    for line in lines {
      expect line.starts_with("“#…” ") and kinds_named_in(line) == [kind]
    }
  }
}

test "the eight lines for any other puzzle name no kind, and no line asks you to go on" {
  expect lines_for(none).size == 8 and lines_for(none).all(line => kinds_named_in(line) == [])
  for line in lines_for(none) + kinds.flat_map(kind => lines_for(kind)) {
    expect not line.lower_ascii().contains("go on")
  }
}

test "a fifth choice is weighed with its mending, and answered as the whole clause" {
  expect reply_to(hear_after("you smell", "as I was saying like rain are you well you smell"))
    == Card { message: "Oh, I SEE. It's the roof.", postscript: "So do your mangoes." }
  expect reply_to(hear_after("you smell like", "as I was saying rain are you well")).message
    == "Quite well."

  blunt = hear_after("I love", "as I was saying trains")
  expect reply_to(blunt).message
    == "Oh, I SEE. “I love trains”, with no warning. I swallowed a cough drop whole."
  expect mood_of(blunt) == :startled
}
