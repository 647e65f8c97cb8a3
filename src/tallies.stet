// Counts of successes and failures, and the flags that they earn.
import ./attempts { Attempt, Side }

pub data Tally { successes: Size = 0, failures: Size = 0 }

// With only one kind of outcome, the likelihood alone would push an estimate to infinity.
pub type Flag = all_successes | all_failures

pub fn Tally.total(self) -> Int { @successes + @failures }

pub fn Tally.flag(self) -> Flag? {
  if @failures == 0 { :all_successes } else if @successes == 0 { :all_failures } else { none }
}

pub fn Tally.add(edit self, is_success: Bool) {
  if is_success { @successes += 1 } else { @failures += 1 }
}

pub spec fn is_tally_of(tally: Tally, attempts: [Attempt], side: Side, name: Str) -> Bool {
  tally.successes == attempts.count(each => each.name(side) == name and each.is_success)
    and tally.failures == attempts.count(each => each.name(side) == name and not each.is_success)
}

// Tallies the attempts of each climber, or those on each route.
pub fn by_name(attempts: [Attempt], side: Side) -> Map<Text, Tally> {
  claim every attempt in attempts { result.has(attempt.name(side)) }
  claim every name, tally in result { is_tally_of(tally, attempts, side, name) }
  claim every _, tally in result { tally.successes + tally.failures > 0 }

  var tallies = Map<Text, Tally>()
  for attempt in attempts {
    tallies.get_or_insert(attempt.name(side), Tally {}).add(attempt.is_success)
  }

  tallies
}
