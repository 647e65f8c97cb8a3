import random
import ./samples { Draw, fell, log_of, sent }

const settings = rasch.Settings { penalty: 0.25, max_iterations: 200 }

test "the strongest climber and the hardest route come first, and ties go by name" {
  log = [
    sent("Di", "Arete"),
    sent("Di", "Roof"),
    sent("Cy", "Arete"),
    fell("Cy", "Roof"),
    sent("Bo", "Arete"),
    fell("Bo", "Roof"),
    fell("Ann", "Arete"),
    fell("Ann", "Roof"),
  ]
  [ranking] = rank_groups(log, settings) else panic("there's one group")
  expect ranking.climbers.map(rating => rating.name) == ["Di", "Bo", "Cy", "Ann"]
  expect ranking.routes.map(rating => rating.name) == ["Roof", "Arete"]
}

test "groups come in order of name, whichever is stronger" (is_ann_stronger: Bool) {
  log = [
    Attempt { climber: "Bo", route: "Arete", is_success: not is_ann_stronger },
    Attempt { climber: "Ann", route: "Roof", is_success: is_ann_stronger },
  ]
  expect rank_groups(log, settings).map(ranking => ranking.first_climber) == ["Ann", "Bo"]
}

test "names sort by code point, so capitals come first" {
  log = [sent("\u{c9}va", "Roof"), sent("ann", "Roof"), sent("Zed", "Roof")]
  [ranking] = rank_groups(log, settings) else panic("there's one group")
  expect ranking.first_climber == "Zed"
  expect ranking.climbers.map(rating => rating.name) == ["Zed", "ann", "\u{c9}va"]
}

test "shuffling the log changes nothing" (draws: List<Draw>, seed: u64) {
  var shuffled = log_of(draws), rng = random.new(seed)
  rng.shuffle(edit shuffled)
  expect rank_groups(shuffled, settings) == rank_groups(log_of(draws), settings)
}

test "strangers on other routes change nobody's rating" (ours: List<Draw>, theirs: List<Draw>) {
  strangers = log_of(theirs).map(attempt => {
    Attempt { ..attempt, climber: "x{attempt.climber}", route: "x{attempt.route}" }
  })

  expect rank_groups(strangers + log_of(ours), settings)
    == rank_groups(log_of(ours), settings) + rank_groups(strangers, settings)
}

test "every attempt counts once for a climber and once for a route" (draws: List<Draw>) {
  rankings = rank_groups(log_of(draws), settings)
  for ratings in [rankings.flat_map(r => r.climbers), rankings.flat_map(r => r.routes)] {
    expect ratings.sum(rating => rating.tally.successes) == draws.count(draw => draw.is_success)
    expect ratings.sum(rating => rating.tally.total()) == draws.size
  }
}

// 2 / sqrt(1 + 1020 / 4) is exactly 0.125.
test "a margin that's halfway between two hundredths is rounded up" {
  log = List.filled(510, sent("Ann", "Roof")) + List.filled(510, fell("Ann", "Roof"))
  expect rank_groups(log, rasch.Settings { ..settings, penalty: 1.0 })[0].routes[0].margin == 0.13
}
