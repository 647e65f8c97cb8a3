// Turns a log into a ranking for each of its groups.
import ./attempts { Attempt, Side }
import ./groups
import ./rasch
import ./scale { Logits }
import ./tallies { Tally }

pub data Rating { name: Text, logits: Logits, tally: Tally }

// Both lists go from the highest estimate to the lowest, with ties in order of name.
pub data Ranking {
  first_climber: Text,  // In order of name. The group is called after them.
  climbers: List<Rating>,
  routes: List<Rating>,
  is_converged: Bool,
  iterations: Size,
}

// Returns the groups in order of their first climbers' names, which says nothing of their strength.
pub fn rank_groups(attempts: [Attempt], settings: rasch.Settings) -> List<Ranking> {
  // Float sums depend on their order, so sorting is what makes a shuffle change no bit.
  groups.split(attempts.sorted()).map(group => rank(group, settings))
}

// Each group has a fit of its own, so that not even its convergence depends on another.
fn rank(group: [Attempt], settings: rasch.Settings) -> Ranking {
  fit = rasch.fit(group, settings)
  Ranking {
    first_climber: group[0].climber,
    climbers: rate(group, :climber, fit),
    routes: rate(group, :route, fit),
    is_converged: fit.is_converged,
    iterations: fit.iterations,
  }
}

spec fn is_rightly_flagged(rating: Rating, attempts: [Attempt], side: Side) -> Bool {
  has_succeeded = attempts.any(each => each.name(side) == rating.name and each.is_success)
  has_failed = attempts.any(each => each.name(side) == rating.name and not each.is_success)
  match rating.tally.flag() {
    some(:all_successes) => has_succeeded and not has_failed
    some(:all_failures) => has_failed and not has_succeeded
    none => has_succeeded and has_failed
  }
}

fn rate(group: [Attempt], side: Side, fit: rasch.Fit) -> List<Rating> {
  // Everyone in the group is rated, with their own tally.
  claim every attempt in group {
    any rating in result { rating.name == attempt.name(side) }
  }

  claim every rating in result { tallies.is_tally_of(rating.tally, group, side, rating.name) }
  claim every rating in result { is_rightly_flagged(rating, group, side) }

  var ratings = tallies.by_name(group, side).map((name, tally) => {
    logits = Logits.from_float(fit.estimate(side, name), :half_even)
      else panic("the penalty keeps every estimate finite")
    Rating { name, logits, tally }
  })

  ratings.sort_by(rating => (-rating.logits, rating.name[..]))
  ratings
}
