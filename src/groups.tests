import ./samples { Draw, fell, log_of, sent }

test "climbers who share no route are in different groups" {
  (ann, bo) = (sent("Ann", "Slab"), fell("Bo", "Roof"))
  expect split([ann, bo, ann]) == [[ann, ann], [bo]]
}

test "one attempt joins two groups, even a failed one" {
  log = [sent("Ann", "Slab"), sent("Bo", "Roof"), fell("Ann", "Roof")]
  expect split(log) == [log]
}

test "a route that's named after a climber isn't linked to them" {
  expect split([sent("Ann", "Slab"), sent("Bo", "Ann")]).size == 2
}

// The slow model: grows a group from one attempt, until it reaches no more.
fn group_around(start: Attempt, log: [Attempt]) -> List<Attempt> {
  var group: List<Attempt> = [start]
  loop {
    grown = log.filter(a => group.any(b => a.climber == b.climber or a.route == b.route))
    if grown == group { return group }
    group = grown
  }
}

test "agrees with following the links by hand" (draws: List<Draw>) {
  log = log_of(draws)
  var expected = List<List<Attempt>>()
  for attempt in log { _ = expected.push_unique(group_around(attempt, log)) }
  expect split(log) == expected
}
