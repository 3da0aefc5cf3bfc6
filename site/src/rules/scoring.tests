import ./reading { hear }

test "the compliment has to come before the confession" {
  expect worth_of_day(hear("you smell like rain I love trains")) == 4
  expect worth_of_day(hear("I love trains you smell like rain")) == -1
  expect worth_of_day(hear("you smell like rain are you well I love trains")) == 5
  expect worth_of_day(hear("are you well I love trains")) == -1
}

test "her wish is granted once" {
  expect effects_of(hear("I love you standing up")) == [:wished_for]
  expect worth_of_day(hear("I love you standing up I love you standing up")) == 4
}
