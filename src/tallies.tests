import ./samples { fell, sent }

fn flag_of(side: Side, name: Str) -> Flag? {
  log = [
    sent("Ann", "Slab"),
    sent("Ann", "Roof"),
    sent("Bo", "Slab"),
    fell("Bo", "Roof"),
    fell("Cy", "Roof"),
    fell("Cy", "Ann"),
  ]
  (by_name(log, side).get(name) else panic("the name is in the log")).flag()
}

test "a climber with only one kind of outcome is flagged" {
  expect flag_of(:climber, "Ann") == :all_successes
  expect flag_of(:climber, "Bo") is none
  expect flag_of(:climber, "Cy") == :all_failures
}

test "a route with only one kind of outcome is flagged, apart from a climber of the same name" {
  expect flag_of(:route, "Slab") == :all_successes
  expect flag_of(:route, "Roof") is none
  expect flag_of(:route, "Ann") == :all_failures
}

test "a repeated attempt counts each time" {
  log = [fell("Ann", "Roof"), fell("Ann", "Roof"), sent("Ann", "Roof")]
  expect by_name(log, :route).get("Roof") == Tally { successes: 1, failures: 2 }
}
