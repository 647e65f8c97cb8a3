// Logs for the other tests to use, and a slow model of the groups in one.
import ./attempts { Attempt }

pub fn sent(climber: Str, route: Str) -> Attempt { Attempt { climber, route, is_success: true } }
pub fn fell(climber: Str, route: Str) -> Attempt { Attempt { climber, route, is_success: false } }

// Generated logs have few names, so that attempts often share one, and both sides use the same.
pub type Name = a | b | c | d | e | f
pub data Draw { climber: Name, route: Name, is_success: Bool }

pub fn log_of(draws: [Draw]) -> List<Attempt> {
  draws.map(draw => {
    Attempt { climber: draw.climber.name, route: draw.route.name, is_success: draw.is_success }
  })
}

// The slow model of a group, which grows from one attempt until it reaches no more.
pub fn group_around(start: Attempt, log: [Attempt]) -> List<Attempt> {
  var group: List<Attempt> = [start]
  loop {
    grown = log.filter(a => group.any(b => a.climber == b.climber or a.route == b.route))
    if grown == group { return group }
    group = grown
  }
}
