import ./samples { Draw, fell, group_around, log_of, sent }

test "climbers who share no route are in different groups" {
  (ann, bo) = (sent("Ann", "Slab"), fell("Bo", "Roof"))
  expect split([ann, bo, ann]) == [[ann, ann], [bo]]
}

test "one attempt joins two groups, even a failed one" {
  log = [sent("Ann", "Slab"), sent("Bo", "Roof"), fell("Ann", "Roof")]
  expect split(log) == [log]
}

test "a route that's named after a climber isn't linked to them" {
  expect split([sent("Ann", "Slab"), sent("Bo", "Ann")]).size == 2
}

test "agrees with following the links by hand" (draws: List<Draw>) {
  log = log_of(draws)
  var expected = List<List<Attempt>>()
  for attempt in log { _ = expected.push_unique(group_around(attempt, log)) }
  expect split(log) == expected
}
