import ./reading { hear }

fn guesses(text: Str) -> List<Tone?> { hear(text).remarks.map(remark => remark.guess) }

test "she guesses at a puzzle that begins a clause, and at nothing else" {
  expect guesses("you smell like") == [some(:compliment)]
  expect guesses("you smell like rain are") == [none, some(:question)]
  for heard in ["you smell", "I love you", "are you well", "mango", "are you mango"] {
    expect guesses(heard) == [none]
  }
}

test "of two clauses that begin alike, she guesses the first that she hasn't already heard" {
  expect guesses("I love") == [some(:confession)]
  expect guesses("I love you standing") == [some(:joke)]
  expect guesses("I love trains are you well I love") == [none, none, some(:joke)]
  expect guesses("are you well are") == [none, none]
}
