// Slow models of what the report prints, for `report_on`'s default scale. They check the report's
// code, so they mustn't call it.
import /src/attempts { Attempt, Side }
import /src/ratings { Ranking, Rating }
import /src/report { PrintedGroup, Tag, Tags }
import /src/samples { Name, group_around }
import /src/scale { Logits }

fn expected_grade(logits: Logits) -> Str {
  match logits.units {
    -100..=-1 => "easy"
    0..=99 => "middling"
    else => if logits > 0 { "hard" } else { "below easy" }
  }
}

// The slow model of a row. It takes the counts and the flag from the log, and knows the test's
// scale.
fn expected_row(rating: Rating, side: Side, log: [Attempt]) -> Text {
  own = log.filter(attempt => attempt.name(side) == rating.name)
  successes = own.count(attempt => attempt.is_success)
  cells = "{rating.name} {expected_grade(rating.logits)} {rating.logits} {successes} of {own.size}"
  if 0 < successes < own.size { return cells }

  how_often = if side == :climber { "always" } else { "every attempt" }
  outcome = if successes > 0 { "succeeded" } else { "failed" }
  "{cells} {how_often} {outcome}: grade set mostly by the penalty"
}

// The slow model of the warning. It takes the flags from the log, and follows the links by hand.
pub fn expected_warning(ranking: Ranking, log: [Attempt]) -> Text? {
  remaining = log.filter(attempt => {
    opposites = log.filter(other => other.is_success != attempt.is_success)
    ranking.climbers.any(rating => rating.name == attempt.climber)
      and opposites.any(other => other.climber == attempt.climber)
      and opposites.any(other => other.route == attempt.route)
  })

  firsts = remaining.filter_map(
    attempt => group_around(attempt, remaining).map(each => each.climber).min()
  )
  names = Set.of(firsts).keys().sorted().map(name => "{name}'s")
  if names.size < 2 { return none }
  "WEAKLY linked, so don't compare grades between these parts: {names.join(", ")}."
}

pub fn expected_group(ranking: Ranking, log: [Attempt]) -> PrintedGroup {
  parts = [
    ranking.climbers.size.with_noun("climber", "climbers"),
    ranking.routes.size.with_noun("route", "routes"),
    "{if ranking.is_converged { "" } else { "NOT " }}converged after "
      + ranking.iterations.with_noun("iteration", "iterations"),
  ]
  PrintedGroup {
    heading: "== {ranking.first_climber}'s group: {parts.join(", ")} ==",
    warning: expected_warning(ranking, log),
    climbers: ["Climber Grade Ability Successes"]
      + ranking.climbers.map(rating => expected_row(rating, :climber, log)),
    routes: ["Route Grade Difficulty Successes"]
      + ranking.routes.map(rating => expected_row(rating, :route, log)),
  }
}

pub fn tag_of(route: Rating, tags: Tags) -> Tag? { tags.get(try Name.from_name(route.name)) }

pub fn is_mixed(rating: Rating) -> Bool { rating.tally.successes > 0 and rating.tally.failures > 0 }

// The slow model of the shift, which drops the outermost gaps until the middle ones are left.
pub fn expected_shift(anchors: [Rating], tags: Tags) -> Logits {
  var gaps = anchors.filter_map(route => (try tag_of(route, tags)).middle - route.logits).sorted()
  while gaps.size > 2 { gaps = copy gaps[1..gaps.size - 1] }
  if gaps.is_empty() { 0 } else { gaps.sum().div(gaps.size, :half_up) }
}

// The slow model of a row with posted grades. It adds to the row that's printed without them.
pub fn anchored_row(plain: Str, rating: Rating, shift: Logits, posted_cell: Str?) -> Text {
  sum = rating.logits + shift
  (_, some(record)) = plain.cut_text(" {rating.logits} ") else panic("a row has its estimate")
  posted_part = if posted_cell is some(text) { " {text}" } else { "" }
  "{rating.name} {expected_grade(sum)}{posted_part} {sum} {rating.margin} {record}"
}

pub fn expected_remark(route: Rating, shift: Logits, tags: Tags) -> Str {
  tag = tag_of(route, tags) else return ""
  if not is_mixed(route) { return "" }
  if tag.highest is some(top) and route.logits + shift - route.margin > top {
    return " harder than posted"
  }

  if route.logits + shift + route.margin < tag.lowest { " easier than posted" } else { "" }
}

// The slow model of a group's hardest routes, which knows only the rows of its printed table.
pub fn expected_hardest(rows: [Text], last_place: Int) -> Text {
  var lines = List<(Int, Text)>()
  for row in rows {
    place = 1 + rows.count(other => printed_difficulty(other) > printed_difficulty(row))
    words = row.words().list()
    grade = if words[1] == "below" { "below easy" } else { words[1] }
    note = if row.contains("every attempt") { ", grade set mostly by the penalty" } else { "" }
    if place <= last_place { lines.push((place, "{words[0]} ({grade}){note}")) }
  }

  lines.sorted().map(((place, rest)) => "  {place}. {rest}\n").join("")
}

fn printed_difficulty(row: Str) -> Logits { row.words().filter_map(word => Logits.read(word))[0] }
