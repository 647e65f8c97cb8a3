import random
import ./samples { Draw, fell, log_of, sent }

fn fit_with(log: [Attempt], penalty: Penalty) -> Fit {
  fit(log, Settings { penalty, max_iterations: 200 })
}

fn chance(ability: F64, difficulty: F64) -> F64 {
  (ability - difficulty).exp() / (1.0 + (ability - difficulty).exp())
}

test "one success gives the estimates that were worked out by hand" {
  // With ability x and difficulty -x, the best x has penalty * x = 1 - logistic(2x). For
  // x = ln(3) / 2, the right side is 1/4.
  best = F64(3).ln() / 2.0
  result = fit_with([sent("Ann", "Roof")], 0.25 / best)
  expect result.is_converged
  expect result.estimate(:climber, "Ann").is_near(best, 0.0001)
  expect result.estimate(:route, "Roof").is_near(-best, 0.0001)
}

test "an even record needs no iterations" {
  result = fit_with([sent("Ann", "Roof"), fell("Ann", "Roof")], 0.25)
  expect result.is_converged and result.iterations == 0
  expect result.estimate(:climber, "Ann") == 0.0
}

test "a fit that runs out of iterations says so" {
  result = fit([sent("Ann", "Roof")], Settings { penalty: 0.01, max_iterations: 2 })
  expect not result.is_converged and result.iterations == 2
}

// The slow model: plain gradient ascent, an attempt at a time.
fn climb_slowly(draws: [Draw], penalty: F64) -> ([F64; 6], [F64; 6]) {
  var abilities = [0.0; 6], difficulties = [0.0; 6]
  rate = 1.0 / (penalty + F64(draws.size) / 2.0)
  for _ in 0..(16.0 / (rate * penalty)).to_int_clamped(0, 1_000_000) {
    var next_abilities = abilities, next_difficulties = difficulties
    for i in 0..6 {
      next_abilities[i] -= rate * penalty * abilities[i]
      next_difficulties[i] -= rate * penalty * difficulties[i]
    }

    for draw in draws {
      (climber, route) = (Int(draw.climber), Int(draw.route))
      outcome = if draw.is_success { 1.0 } else { 0.0 }
      surprise = outcome - chance(abilities[climber], difficulties[route])
      next_abilities[climber] += rate * surprise
      next_difficulties[route] -= rate * surprise
    }

    abilities = next_abilities
    difficulties = next_difficulties
  }

  (abilities, difficulties)
}

test "agrees with plain gradient ascent" (draws: List<Draw>, is_strong: Bool) {
  penalty: Penalty = if is_strong { 3.0 } else { 0.25 }
  result = fit_with(log_of(draws), penalty)
  (abilities, difficulties) = climb_slowly(draws, penalty)
  expect result.is_converged
  for Draw { climber, route, .. } in draws {
    expect result.estimate(:climber, climber.name).is_near(abilities[Int(climber)], 0.00011)
    expect result.estimate(:route, route.name).is_near(difficulties[Int(route)], 0.00011)
  }
}

// README.md promises this accuracy, at any penalty. It's written out so that it can't follow a
// change to `tolerance`.
const promised_accuracy = 0.0001

// With one climber and one route, the best difficulty is minus the best ability. Bisection finds
// the ability at which the penalty's pull balances the attempts'.
fn best_lone_ability(successes: Int, failures: Int, penalty: F64) -> F64 {
  var low = -20.0, high = 20.0
  for _ in 0..60 {
    middle = (low + high) / 2.0
    surprise = F64(successes) - F64(successes + failures) * chance(middle, -middle)
    if surprise > penalty * middle { low = middle } else { high = middle }
  }

  low
}

// A one-sided record at a weak penalty is the hard case: the cost is so flat that the gradient is
// tiny while the estimates are still far off.
test "a converged fit of one pairing is as accurate as promised, however weak the penalty" {
  (successes, failures) = each((1, 0), (0, 1), (3, 1), (1, 500), (500, 0))
  log = List.filled(successes, sent("Ann", "Roof")) + List.filled(failures, fell("Ann", "Roof"))

  // The last step often lands far inside the tolerance, so it takes many penalties to find its
  // edge.
  var penalty: Penalty = 0.0001
  while penalty < 10_000.0 {
    best = best_lone_ability(successes, failures, penalty)
    result = fit_with(log, penalty)
    expect result.is_converged
    expect result.estimate(:climber, "Ann").is_near(best, promised_accuracy)
    expect result.estimate(:route, "Roof").is_near(-best, promised_accuracy)
    penalty *= 1.5
  }
}

// Returns the slope of the penalized log-likelihood in one estimate, an attempt at a time.
fn slope_at(result: Fit, log: [Attempt], penalty: F64, side: Side, name: Str) -> F64 {
  var slope = -penalty * result.estimate(side, name)
  for attempt in log.filter(attempt => attempt.name(side) == name) {
    outcome = if attempt.is_success { 1.0 } else { 0.0 }
    surprise = outcome
      - chance(result.estimate(:climber, attempt.climber), result.estimate(:route, attempt.route))
    slope += if side == :climber { surprise } else { -surprise }
  }

  slope
}

// Gradient ascent is too slow to be the model at a weak penalty. But at the estimate that's
// furthest from its best value, the slope is at least the penalty times that distance.
test "no iteration limit lets a fit claim to converge too early" (draws: List<Draw>, limit: u8) {
  log = log_of(draws)
  penalty: Penalty = each(0.0001, 0.003, 0.25, 50.0)
  max_iterations = 1 + Int(limit) % 30
  result = fit(log, Settings { penalty, max_iterations })
  expect result.estimates.all(estimate => estimate.is_finite())
  if result.is_converged {
    expect result.iterations <= max_iterations
    for attempt in log {
      for side in Side.all {
        slope = slope_at(result, log, penalty, side, attempt.name(side))
        expect slope.abs() / penalty <= promised_accuracy
      }
    }
  } else {
    expect result.iterations == max_iterations
  }
}

test "a margin comes from every attempt's chance at the final estimates" (draws: List<Draw>) {
  log = log_of(draws)
  penalty: Penalty = each(0.0001, 0.25, 50.0)
  result = fit(log, Settings { penalty, max_iterations: each(1, 200) })
  for side in Side.all {
    for name in log.map(attempt => Text(attempt.name(side))) {
      var sum = 0.0
      for Attempt { climber, route, .. } in log.filter(attempt => attempt.name(side) == name) {
        p = chance(result.estimate(:climber, climber), result.estimate(:route, route))
        sum += p * (1.0 - p)
      }

      expect result.margin(side, name).is_near(2.0 / (penalty + sum).sqrt(), 1e-6)
    }
  }
}

test "a fit that converges on its last iteration has converged" {
  log = [sent("Ann", "Roof")]
  needed = fit_with(log, 0.25).iterations
  expect fit(log, Settings { penalty: 0.25, max_iterations: needed }).is_converged
  expect not fit(log, Settings { penalty: 0.25, max_iterations: needed - 1 }).is_converged
}

test "converges at the weakest and the strongest penalty" (draws: List<(Draw, u8)>) {
  log = log_of(draws.flat_map(((draw, repeats)) => List.filled(Int(repeats) + 1, draw)))
  result = fit_with(log, each(0.0001, F64.max_value()))
  expect result.is_converged
  expect result.estimates.all(estimate => estimate.is_finite())
}

test "converges on a long ladder, where each climber is one route better than the last" {
  var log = List<Attempt>()
  for rung in 0..300 {
    log += [sent("{rung}", "{rung}"), fell("{rung}", "{rung + 1}")]
  }

  result = fit_with(log, each(0.0001, 0.25))
  expect result.is_converged
  expect result.estimate(:climber, "299") > result.estimate(:climber, "0")
}

test "recovers the abilities and difficulties that a log was drawn from" {
  levels = [-2.0, -1.0, 0.0, 1.0, 2.0]
  var rng = random.new(1), log = List<Attempt>()
  for _ in 0..20_000 {
    (climber, route) = (rng.below(5), rng.below(5))
    is_success = rng.chance(chance(levels[climber], levels[route]))
    log.push(Attempt { climber: "{climber}", route: "{route}", is_success })
  }

  result = fit_with(log, 0.25)
  for i, level in levels {
    expect result.estimate(each(Side.all), "{i}").is_near(level, 0.15)
  }
}
