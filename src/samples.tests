// Logs for the other tests to use.
import ./attempts { Attempt }

pub fn sent(climber: Str, route: Str) -> Attempt { Attempt { climber, route, is_success: true } }
pub fn fell(climber: Str, route: Str) -> Attempt { Attempt { climber, route, is_success: false } }

// Generated logs have few names, so that attempts often share one, and both sides use the same.
pub type Name = a | b | c | d | e | f
pub data Draw { climber: Name, route: Name, is_success: Bool }

pub fn log_of(draws: [Draw]) -> List<Attempt> {
  draws.map(draw => {
    Attempt { climber: draw.climber.name, route: draw.route.name, is_success: draw.is_success }
  })
}

// The slow model of a group, which grows from one attempt until it reaches no more.
pub fn group_around(start: Attempt, log: [Attempt]) -> List<Attempt> {
  var group: List<Attempt> = [start]
  loop {
    grown = log.filter(a => group.any(b => a.climber == b.climber or a.route == b.route))
    if grown == group { return group }
    group = grown
  }
}

// What someone might type in a column that's ignored. A stray quote isn't paired within its cell.
pub table Note | typed: Str    | is_stray: Bool {
  empty        | ""            | false
  plain        | "wet holds"   | false
  quoted       | `"wet, cold"` | false
  ditto        | `"`           | true
  unclosed     | `"big move`   | true
  inches       | `short by 6"` | true
}

pub const mend_the_cell = "a cell holds both a line break and a comma: "
  + "write out any ditto marks, close any open quote, or take one of the two out of the cell"

pub const mend_the_quote =
  "a quote here isn't closed until a later row: close it, or write out any ditto marks"
