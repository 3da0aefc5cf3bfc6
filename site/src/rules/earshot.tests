// Five meters at 85 centimeters a second.
expect Conditions { pace: :ambling, din: :chatty }.earshot(100) == 5882

test "a faster train or a louder market leaves less time" (whim: Whim) {
  for din in Din.all {
    times = Pace.all.map(pace => Conditions { pace, din }.earshot(whim))
    expect times == times.sorted().reversed()
  }

  for pace in Pace.all {
    times = Din.all.map(din => Conditions { pace, din }.earshot(whim))
    expect times == times.sorted().reversed()
  }
}

test "the forecast sorts words into sure, maybe and lost" {
  // The window stays for 2295 to 3414 milliseconds, and each of these words takes 560.
  conditions = Conditions { pace: :late, din: :uproar }
  spans = conditions.schedule(List.filled(7, Text("mackerel")))
  expect spans.map(span => conditions.chance(span))
    == [:sure, :sure, :sure, :sure, :maybe, :maybe, :lost]
}
