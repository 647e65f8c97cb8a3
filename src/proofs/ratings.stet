// Lemmas that carry what's known of each group over to the whole log.
part of ratings

spec fn is_group_of(group: [Attempt], log: [Attempt]) -> Bool {
  opaque
  groups.stands_apart(group, log) and group == log.filter(attempt => group.has(attempt))
}

// True if `split` holds groups of the log, and each has its ranking at the same position.
spec fn are_rankings_of(rankings: [Ranking], split: [List<Attempt>], log: [Attempt]) -> Bool {
  rankings.size == split.size and every i, ranking in rankings {
    is_ranking_of(ranking, split[i]) and is_group_of(split[i], log)
  }
}

proof fn everyone_is_listed(rankings: [Ranking], split: [List<Attempt>], log: [Attempt]) {
  require rankings.size == split.size,
    every i, ranking in rankings { is_ranking_of(ranking, split[i]) }
  require every attempt in log {
    any group in split { group.has(attempt) }
  }

  claim every attempt in log {
    any ranking in rankings {
      lists(ranking.climbers, attempt.climber) and lists(ranking.routes, attempt.route)
    }
  }
}

proof fn groups_share_no_name(rankings: [Ranking], split: [List<Attempt>]) {
  require rankings.size == split.size,
    every i, ranking in rankings { is_ranking_of(ranking, split[i]) }
  require every j in 0..split.size {
    every i in 0..j {
      every a in split[i] {
        every b in split[j] { not groups.are_linked(a, b) }
      }
    }
  }

  claim every j in 0..rankings.size {
    every i in 0..j {
      share_no_name(rankings[i].climbers, rankings[j].climbers)
        and share_no_name(rankings[i].routes, rankings[j].routes)
    }
  }
}

proof fn groups_cross_no_gap(
  rankings: [Ranking],
  split: [List<Attempt>],
  sorted: [Attempt],
  log: [Attempt],
) {
  require is_permutation(sorted, log), are_rankings_of(rankings, split, sorted)
  require every subset: List<Attempt> {
    if groups.stands_apart(subset, sorted) {
      every group in split { groups.is_inside_or_outside(group, subset) }
    }
  }

  claim every subset: List<Attempt> {
    if groups.stands_apart(subset, log) {
      every ranking in rankings { stays_together(ranking, subset, log) }
    }
  } by {
    prove groups.stands_apart(subset, sorted)
    prove every i, ranking in rankings { stays_together(ranking, subset, log) } by {
      ranking_stays_together(ranking, split[i], subset, sorted, log)
    }
  }
}

proof fn ranking_stays_together(
  ranking: Ranking,
  group: [Attempt],
  subset: [Attempt],
  sorted: [Attempt],
  log: [Attempt],
) {
  require is_ranking_of(ranking, group), is_group_of(group, sorted)
  require every attempt in log { sorted.has(attempt) }
  require groups.is_inside_or_outside(group, subset)

  claim stays_together(ranking, subset, log)
}

proof fn records_hold_of_whole_log(
  rankings: [Ranking],
  split: [List<Attempt>],
  sorted: [Attempt],
  log: [Attempt],
) {
  require is_permutation(sorted, log), are_rankings_of(rankings, split, sorted)

  claim every i, ranking in rankings {
    has_true_records(ranking.climbers, log, :climber)
      and has_true_records(ranking.routes, log, :route)
  } by {
    // On either side, a name's attempts are all in its group.
    records_hold_beyond_group(ranking.climbers, :climber, split[i], sorted, log)
    records_hold_beyond_group(ranking.routes, :route, split[i], sorted, log)
  }
}

proof fn records_hold_beyond_group(
  ratings: [Rating],
  side: Side,
  group: [Attempt],
  sorted: [Attempt],
  log: [Attempt],
) {
  require is_permutation(sorted, log), is_group_of(group, sorted)
  require rates_everyone_once(ratings, group, side)

  claim has_true_records(ratings, log, side)

  prove every rating in ratings {
    tallies.is_tally_of(rating.tally, log, side, rating.name)
      and is_rightly_flagged(rating, log, side)
  } by {
    prove every attempt in sorted {
      if attempt.name(side) == rating.name { group.has(attempt) }
    }

    filter_keeps_tally(rating.tally, side, rating.name, group, sorted)
    true_tally_is_rightly_flagged(rating, log, side)
  }
}

proof fn filter_keeps_tally(tally: Tally, side: Side, name: Str, group: [Attempt], log: [Attempt]) {
  require every attempt in log {
    if attempt.name(side) == name { group.has(attempt) }
  }

  require tallies.is_tally_of(tally, log.filter(attempt => group.has(attempt)), side, name)

  claim tallies.is_tally_of(tally, log, side, name)
}

proof fn true_tally_is_rightly_flagged(rating: Rating, log: [Attempt], side: Side) {
  require tallies.is_tally_of(rating.tally, log, side, rating.name)
  require rating.tally.successes + rating.tally.failures > 0

  claim is_rightly_flagged(rating, log, side)
}

spec fn is_by_climber(log: [Attempt]) -> Bool {
  every j in 0..log.size {
    every i in 0..j { log[i].climber <= log[j].climber }
  }
}

proof fn groups_are_named_and_ordered(rankings: [Ranking], split: [List<Attempt>], log: [Attempt]) {
  require log.is_sorted(), are_rankings_of(rankings, split, log)
  require every i, group in split {
    group.size > 0 and rankings[i].first_climber == group[0].climber
  }

  require every j in 0..split.size {
    every i in 0..j {
      groups.starts_before(split[i], split[j], log) and split[i][0].climber != split[j][0].climber
    }
  }

  claim every ranking in rankings { is_named_after_first_climber(ranking) }
  claim every j in 0..rankings.size {
    every i in 0..j { rankings[i].first_climber < rankings[j].first_climber }
  }

  prove every i, ranking in rankings { is_named_after_first_climber(ranking) } by {
    first_attempt_has_first_climber(ranking, split[i], log)
  }
}

proof fn first_attempt_has_first_climber(ranking: Ranking, group: [Attempt], log: [Attempt]) {
  require is_by_climber(log), is_group_of(group, log), is_ranking_of(ranking, group)
  require group.size > 0, ranking.first_climber == group[0].climber

  claim is_named_after_first_climber(ranking)

  prove is_by_climber(log.filter(attempt => group.has(attempt)))
}

proof fn groups_are_their_climbers_attempts(
  rankings: [Ranking],
  split: [List<Attempt>],
  log: [Attempt],
) {
  require are_rankings_of(rankings, split, log)

  claim every i, ranking in rankings {
    identical(split[i], log.filter(attempt => lists(ranking.climbers, attempt.climber)))
  } by {
    group_is_its_climbers_attempts(ranking, split[i], log)
  }
}

proof fn group_is_its_climbers_attempts(ranking: Ranking, group: [Attempt], log: [Attempt]) {
  require is_group_of(group, log), is_ranking_of(ranking, group)

  claim identical(group, log.filter(attempt => lists(ranking.climbers, attempt.climber)))

  filter_same(
    log,
    attempt => group.has(attempt),
    attempt => lists(ranking.climbers, attempt.climber),
  )
}
