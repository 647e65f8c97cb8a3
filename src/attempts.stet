// The log: who tried which route, and how it ended.
import ./sheet

pub data Attempt { climber: Text, route: Text, is_success: Bool }
pub Attempt is Ordered

// A climber and a route are different things, even if they have the same name.
pub type Side = climber | route

pub fn Attempt.name(self, side: Side) -> Str {
  // Other claims call this function, so a slip here would change what they say.
  claim if side == :climber { result == @climber } else { result == @route }

  match side {
    :climber => @climber
    :route => @route
  }
}

// Reads a log with the columns climber, route and outcome. A repeated row is another attempt.
pub fn parse(text: Str) -> List<Attempt> {
  var attempts = List<Attempt>()
  sheet.each_row(text, ["climber", "route", "outcome"], parse_attempt, (_, attempt) => {
    attempts.push(attempt)
  })

  attempts
}

fn parse_attempt(row: sheet.Row) -> Attempt {
  Attempt { climber: row.name("climber"), route: row.name("route"), is_success: parse_outcome(row) }
}

fn parse_outcome(row: sheet.Row) -> Bool {
  outcome = row.cell("outcome")
  match outcome.lower_ascii() {
    "success" => true
    "failure" => false
    else => fail row.invalid("the outcome must be success or failure, not \"{outcome}\"")
  }
}
