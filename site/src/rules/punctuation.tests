import ./fifth_choice { hear_after }
import ./reading { hear, sample }

test "a reading is written out as she heard it" {
  expect written_out(hear("")) == "…"
  expect written_out(hear("you smell like rain are you well"))
    == "You smell like rain, are you well?"
  expect written_out(hear("are you well I love")) == "Are you well, I love—"
  expect written_out(hear("I love trains")) == "I love trains."
}

test "there's a comma after “saying” only if more follows" {
  sentences = ["as I was saying", "as I was saying you", "I love trains as I was saying you well"]
  expect sentences.map(today => written_out(hear_after("are", today)))
    == ["As I was saying—", "As I was saying, you—", "I love trains, as I was saying, you well?"]
}

test "any words can be written out" (heard: List<Text>) {
  expect punctuated(sample.read(heard)).size == heard.size
}
