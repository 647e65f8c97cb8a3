import ./scale { Logits }
import ./tallies { Tally }

fn places(difficulties: [Logits], last_place: Place) -> List<Int> {
  routes = difficulties.map(logits => Rating { name: "Roof", logits, margin: 1, tally: Tally {} })
  of(routes, last_place).map(entry => Int(entry.place))
}

test "routes that tie share a place, and the next place skips" {
  expect places([0.01, 0, 0, -0.01], 4) == [1, 2, 2, 4]
  expect places([2, 2, 2, 1, 1, 0], 6) == [1, 1, 1, 4, 4, 6]
}

test "the list ends at the last place, but never within a tie" {
  expect places([1, 0, 0, -1], 1) == [1]
  expect places([1, 0, 0, -1], each(2, 3)) == [1, 2, 2]
  expect places([0, 0, 0], 1) == [1, 1, 1]
}

test "if there are too few routes, all are listed" {
  expect places([1, 0], each(3, Int.max_value())) == [1, 2]
  expect places([], 1) == []
}
