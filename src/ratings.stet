// Turns a log into a ranking for each of its groups.
import ./attempts { Attempt, Side }
import ./groups
import ./rasch
import ./scale { Logits }
import ./tallies { Tally }

part proofs/ratings

pub data Rating { name: Text, logits: Logits, margin: Logits, tally: Tally }

// Both lists go from the highest estimate to the lowest, with ties in order of name.
pub data Ranking {
  first_climber: Text,  // In order of name. The group is called after them.
  climbers: List<Rating>,
  routes: List<Rating>,
  first_climbers_of_parts: List<Text>,  // With several parts, the group is only weakly linked.
  is_converged: Bool,
  iterations: Size,
}

spec fn lists(ratings: [Rating], name: Str) -> Bool {
  any rating in ratings { rating.name == name }
}

spec fn has_no_repeats(ratings: [Rating]) -> Bool { ratings.all_distinct(rating => rating.name) }

spec fn share_no_name(these: [Rating], those: [Rating]) -> Bool {
  every rating in these { not lists(those, rating.name) }
}

// True if the attempts of the ranking's climbers are all in `subset`, or none of them is.
spec fn stays_together(ranking: Ranking, subset: [Attempt], log: [Attempt]) -> Bool {
  every a in log {
    every b in log {
      if lists(ranking.climbers, a.climber) and lists(ranking.climbers, b.climber) {
        subset.has(a) == subset.has(b)
      }
    }
  }
}

// No flag is right for a name that has no attempts, so this also says that every name is in the
// log.
spec fn has_true_records(ratings: [Rating], log: [Attempt], side: Side) -> Bool {
  every rating in ratings {
    tallies.is_tally_of(rating.tally, log, side, rating.name)
      and is_rightly_flagged(rating, log, side)
  }
}

spec fn is_rightly_flagged(rating: Rating, attempts: [Attempt], side: Side) -> Bool {
  has_succeeded = attempts.any(each => each.name(side) == rating.name and each.is_success)
  has_failed = attempts.any(each => each.name(side) == rating.name and not each.is_success)
  match rating.tally.flag() {
    some(:all_successes) => has_succeeded and not has_failed
    some(:all_failures) => has_failed and not has_succeeded
    none => has_succeeded and has_failed
  }
}

pub spec fn is_highest_first(ratings: [Rating]) -> Bool {
  every j in 0..ratings.size {
    every i in 0..j {
      ratings[i].logits > ratings[j].logits
        or (ratings[i].logits == ratings[j].logits and ratings[i].name < ratings[j].name)
    }
  }
}

spec fn is_named_after_first_climber(ranking: Ranking) -> Bool {
  lists(ranking.climbers, ranking.first_climber)
    and every rating in ranking.climbers { ranking.first_climber <= rating.name }
}

spec fn has_estimates_of(ratings: [Rating], side: Side, fit: rasch.Fit) -> Bool {
  every rating in ratings {
    Logits.from_float(fit.estimate(side, rating.name), :half_even) == rating.logits
      and Logits.from_float(fit.margin(side, rating.name), :half_up) == rating.margin
  }
}

spec fn is_flagged(ratings: [Rating], name: Str) -> Bool {
  any rating in ratings { rating.name == name and rating.tally.flag() is not none }
}

spec fn is_set_aside(attempt: Attempt, climbers: [Rating], routes: [Rating]) -> Bool {
  is_flagged(climbers, attempt.climber) or is_flagged(routes, attempt.route)
}

// Returns the groups in order of their first climbers' names, which says nothing of their strength.
pub fn rank_groups(attempts: [Attempt], settings: rasch.Settings) -> List<Ranking> {
  // Every climber and route is listed, and the two in each attempt are in the same group.
  claim every attempt in attempts {
    any ranking in result {
      lists(ranking.climbers, attempt.climber) and lists(ranking.routes, attempt.route)
    }
  }

  // Nobody is listed twice, in one group or in two.
  claim every ranking in result {
    has_no_repeats(ranking.climbers) and has_no_repeats(ranking.routes)
  }

  claim every j in 0..result.size {
    every i in 0..j {
      share_no_name(result[i].climbers, result[j].climbers)
        and share_no_name(result[i].routes, result[j].routes)
    }
  }

  // No group reaches across a gap that no attempt links.
  claim every subset: List<Attempt> {
    if groups.stands_apart(subset, attempts) {
      every ranking in result { stays_together(ranking, subset, attempts) }
    }
  }

  // The counts and the flags are those of the whole log.
  claim every ranking in result {
    has_true_records(ranking.climbers, attempts, :climber)
      and has_true_records(ranking.routes, attempts, :route)
  }

  // Each list is in order of estimate, but the groups' order depends on nothing but names.
  claim every ranking in result {
    is_highest_first(ranking.climbers) and is_highest_first(ranking.routes)
  }

  claim every ranking in result { is_named_after_first_climber(ranking) }
  claim every j in 0..result.size {
    every i in 0..j { result[i].first_climber < result[j].first_climber }
  }

  // A group's ranking is worked out from its own climbers' attempts, so no other group affects it.
  claim every ranking in result {
    ranking == rank(
      attempts.sorted().filter(attempt => lists(ranking.climbers, attempt.climber)),
      settings,
    )
  }

  // Float sums depend on their order, so sorting is what makes a shuffle change no bit.
  log = attempts.sorted()
  split = groups.split(log)
  rankings = split.map(group => rank(group, settings))
  proof {
    everyone_is_listed(rankings, split, log)
    groups_share_no_name(rankings, split)
    groups_cross_no_gap(rankings, split, log, attempts)
    records_hold_of_whole_log(rankings, split, log, attempts)
    groups_are_named_and_ordered(rankings, split, log)
    groups_are_their_climbers_attempts(rankings, split, log)
  }

  rankings
}

spec fn rates_everyone_once(ratings: [Rating], group: [Attempt], side: Side) -> Bool {
  has_no_repeats(ratings)
    and has_true_records(ratings, group, side)
    and (every attempt in group { lists(ratings, attempt.name(side)) })
    and (every rating in ratings {
      any attempt in group { rating.name == attempt.name(side) }
    })
}

// True if the ranking lists just the group's climbers and routes, once each, with true records.
spec fn is_ranking_of(ranking: Ranking, group: [Attempt]) -> Bool {
  opaque
  rates_everyone_once(ranking.climbers, group, :climber)
    and rates_everyone_once(ranking.routes, group, :route)
}

// Each group has a fit of its own, so that not even its convergence depends on another.
fn rank(group: [Attempt], settings: rasch.Settings) -> Ranking {
  claim is_ranking_of(result, group)
  claim is_highest_first(result.climbers) and is_highest_first(result.routes)

  // The estimates and the verdict are those of the group's fit.
  claim if rasch.fit(group, settings) returns fitted {
    has_estimates_of(result.climbers, :climber, fitted)
      and has_estimates_of(result.routes, :route, fitted)
      and result.is_converged == fitted.is_converged
      and result.iterations == fitted.iterations
  }

  // There are several parts exactly when only flagged climbers and routes hold the group together.
  claim (result.first_climbers_of_parts.size > 1) == groups.falls_apart(
    group.filter(attempt => not is_set_aside(attempt, result.climbers, result.routes))
  )

  fit = rasch.fit(group, settings)
  climbers = rate(group, :climber, fit)
  routes = rate(group, :route, fit)
  first_climbers_of_parts = name_parts(group, climbers, routes)
  Ranking {
    first_climber: group[0].climber,
    climbers,
    routes,
    first_climbers_of_parts,
    is_converged: fit.is_converged,
    iterations: fit.iterations,
  }
}

fn rate(group: [Attempt], side: Side, fit: rasch.Fit) -> List<Rating> {
  // Everyone in the group is rated, with their own tally.
  claim every attempt in group {
    any rating in result { rating.name == attempt.name(side) }
  }

  claim every rating in result { tallies.is_tally_of(rating.tally, group, side, rating.name) }
  claim every rating in result { is_rightly_flagged(rating, group, side) }

  // Nobody else is, and nobody is rated twice.
  claim every rating in result {
    any attempt in group { rating.name == attempt.name(side) }
  }

  claim has_no_repeats(result)

  claim is_highest_first(result)
  claim has_estimates_of(result, side, fit)

  var ratings = tallies.by_name(group, side).map((name, tally) => {
    logits = Logits.from_float(fit.estimate(side, name), :half_even)
      else panic("the penalty keeps every estimate finite")
    margin = Logits.from_float(fit.margin(side, name), :half_up)
      else panic("the penalty keeps every margin finite")
    Rating { name, logits, margin, tally }
  })

  ratings.sort_by(rating => (-rating.logits, rating.name[..]))
  ratings
}

// Returns the first climber of each part that's left without the flagged climbers and routes.
fn name_parts(group: [Attempt], climbers: [Rating], routes: [Rating]) -> List<Text> {
  claim (result.size > 1)
    == groups.falls_apart(group.filter(attempt => not is_set_aside(attempt, climbers, routes)))

  (flagged_climbers, flagged_routes) = (flagged_names(climbers), flagged_names(routes))
  remaining = group.filter(attempt => {
    not flagged_climbers.has(attempt.climber) and not flagged_routes.has(attempt.route)
  })

  proof filter_same(
    group,
    attempt => not flagged_climbers.has(attempt.climber) and not flagged_routes.has(attempt.route),
    attempt => not is_set_aside(attempt, climbers, routes),
  )
  groups.split(remaining).map(part => part[0].climber)
}

fn flagged_names(ratings: [Rating]) -> Set<Text> {
  claim every name: Text { result.has(name) == is_flagged(ratings, name) }

  var names = Set<Text>()
  for rating in ratings {
    if rating.tally.flag() is not none { _ = names.add(rating.name) }
  }

  names
}
