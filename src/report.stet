// Writes the report that staff read.
import printf
import unicode
import ./anchoring { Anchoring }
import ./attempts { Attempt, Side }
import ./hardest { Place }
import ./posted { Posted, untried_ignores_order }
import ./rasch
import ./ratings { Ranking, Rating }
import ./scale { Level, Scale }
import ./tallies { Flag }

const penalty_note = "grade set mostly by the penalty"

pub data Report { text: Text, is_converged: Bool }

pub fn of(
  attempts: [Attempt],
  scale: Scale,
  settings: rasch.Settings,
  posted: Posted?,
  last_place: Place?,
) -> Report {
  rankings = ratings.rank_groups(attempts, settings)
  is_converged = rankings.all(ranking => ranking.is_converged)
  verdict = if is_converged { "converged" } else { "did NOT converge, so don't rely on the grades" }
  var text = "Fitted {attempts.size.with_noun("attempt", "attempts")} "
    + "with penalty {settings.penalty}. The fit {verdict}.\n"
  if rankings.size > 1 {
    text += "\n{unlinked_warning(rankings.size, posted is not none)}\n"
  }

  for ranking in rankings { text += "\n{section(ranking, scale, posted)}" }
  if last_place is some(last) { text += hardest_lists(rankings, last, scale, posted) }
  if posted is some(tags) { text += untried_list(tags.untried(attempts)) }

  Report { text, is_converged }
}

pub proof fn shuffling_changes_nothing(
  log: [Attempt],
  shuffled: [Attempt],
  scale: Scale,
  settings: rasch.Settings,
  posted: Posted?,
  last_place: Place?,
) {
  require is_permutation(log, shuffled)

  claim if of(log, scale, settings, posted, last_place) returns first {
    if of(shuffled, scale, settings, posted, last_place) returns second { first == second }
  }

  prove identical(log.sorted(), shuffled.sorted())

  if posted is some(tags) { untried_ignores_order(tags, log, shuffled) }
}

// The lists go in before the untried routes, and change no other byte, nor the verdict.
pub proof fn hardest_only_adds_text(
  log: [Attempt],
  scale: Scale,
  settings: rasch.Settings,
  posted: Posted?,
  last_place: Place,
) {
  claim if of(log, scale, settings, posted, none) returns plain {
    if of(log, scale, settings, posted, last_place) returns listed {
      untried = if posted is some(tags) { untried_list(tags.untried(log)) } else { "" }
      lists = hardest_lists(ratings.rank_groups(log, settings), last_place, scale, posted)
      at = plain.text.size - untried.size
      listed.is_converged == plain.is_converged
        and listed.text.bytes == plain.text.bytes[..at] + lists.bytes + plain.text.bytes[at..]
    }
  }
}

fn unlinked_warning(group_count: Int, has_posted: Bool) -> Text {
  how = if has_posted { "by itself" } else { "around its own average" }
  """
    The log falls into {group_count.with_commas()} groups, with no attempts linking them. Each is
    graded {how}, so grades CAN'T be compared between groups.
    To link two groups, have a climber from one try a route from the other.
    """
}

// Each group has a list of its own, since one list would rank the groups against each other.
fn hardest_lists(rankings: [Ranking], last_place: Place, scale: Scale, posted: Posted?) -> Text {
  proved require every ranking in rankings { ratings.is_highest_first(ranking.routes) }

  var text = ""
  for ranking in rankings {
    scope = if rankings.size > 1 { " in {group_name(ranking)}" } else { "" }
    text += "\nHardest routes{scope}:\n"
    shift = shift_of(anchor(ranking, scale, posted))
    for entry in hardest.of(ranking.routes, last_place) {
      text += hardest_line(entry, shift, scale)
    }
  }

  text
}

fn hardest_line(entry: hardest.Entry, shift: Level, scale: Scale) -> Text {
  name = printf.replace_control_chars(entry.route.name)
  grade = printf.replace_control_chars(scale.label(shift.plus(entry.route.logits)))
  note = if entry.route.tally.flag() is none { "" } else { ", {penalty_note}" }
  "  {entry.place}. {name} ({grade}){note}\n"
}

fn untried_list(routes: [Text]) -> Text {
  if routes.is_empty() { return "" }

  lines = routes.map(route => "  {printf.replace_control_chars(route)}\n")
  "\nPosted but not in the log:\n{lines.join("")}"
}

fn group_name(ranking: Ranking) -> Text { "{possessive(ranking.first_climber)} group" }

fn possessive(climber: Str) -> Text { "{printf.replace_control_chars(climber)}'s" }

fn anchor(ranking: Ranking, scale: Scale, posted: Posted?) -> Anchoring? {
  if posted is some(tags) { anchoring.of(ranking.routes, tags, scale) } else { none }
}

fn shift_of(anchored: Anchoring?) -> Level { anchored?.shift else Level { hundredths: 0 } }

fn section(ranking: Ranking, scale: Scale, posted: Posted?) -> Text {
  climbers = ranking.climbers.size.with_noun("climber", "climbers")
  routes = ranking.routes.size.with_noun("route", "routes")
  verdict = if ranking.is_converged { "converged" } else { "NOT converged" }
  iterations = ranking.iterations.with_noun("iteration", "iterations")
  anchored = anchor(ranking, scale, posted)
  shift = shift_of(anchored)

  "== {group_name(ranking)}: {climbers}, {routes}, {verdict} after {iterations} ==\n"
    + weak_link_warning(ranking.parts)
    + (if posted is none { "" } else { "{anchoring_line(anchored)}\n" })
    + "\n{ratings_table(ranking, :climber, shift, scale, posted)}"
    + "\n{ratings_table(ranking, :route, shift, scale, posted)}"
}

fn weak_link_warning(parts: [Text]) -> Text {
  if parts.size < 2 { return "" }

  names = parts.map(climber => possessive(climber))
  "WEAKLY linked, so don't compare grades between these parts: {names.join(", ")}.\n"
}

fn anchoring_line(anchored: Anchoring?) -> Text {
  Anchoring { anchor_count, shift } =
    anchored else return "NOT anchored: graded around its own average."
  sign = if shift.hundredths >= 0 { "+" } else { "" }
  "Anchored on {anchor_count.with_noun("route", "routes")}, shifted by {sign}{shift}."
}

table Column | alignment: unicode.Align {
  name       | :left
  grade      | :left
  posted     | :left
  estimate   | :right
  margin     | :right
  successes  | :right
}

table columns(side: Side, has_posted: Bool) -> List<Column> {
  :route   | true  => [:name, :grade, :posted, :estimate, :margin, :successes]
  :climber | true  => [:name, :grade, :estimate, :margin, :successes]
  _        | false => [:name, :grade, :estimate, :successes]
}

table title(column: Column, side: Side) -> Text {
  :name      | :climber => "Climber"
  :name      | :route   => "Route"
  :grade     | _        => "Grade"
  :posted    | _        => "Posted"
  :estimate  | :climber => "Ability"
  :estimate  | :route   => "Difficulty"
  :margin    | _        => "Margin"
  :successes | _        => "Successes"
}

fn ratings_table(
  ranking: Ranking,
  side: Side,
  shift: Level,
  scale: Scale,
  posted: Posted?,
) -> Text {
  ratings = if side == :climber { ranking.climbers } else { ranking.routes }
  shown = columns(side, posted is not none)
  rows = ratings.map(rating => {
    posted_grade = if side == :route { posted?.grades.get(rating.name) } else { none }
    var cells = shown.map(column => cell(column, rating, shift, posted_grade, scale))
    if rating.tally.flag() is some(flag) {
      cells.push("{describe(side, flag)}: {penalty_note}")
    } else if side == :route
        and ranking.is_converged
        and posted is some(tags)
        and anchoring.disagreement(rating, shift, tags, scale) is some(direction) {
      cells.push("{direction.name} than posted")
    }

    cells
  })

  header = shown.map(column => title(column, side))
  unicode.format_table([header] + rows, shown.map(column => column.alignment))
}

fn cell(column: Column, rating: Rating, shift: Level, posted_grade: Size?, scale: Scale) -> Text {
  level = shift.plus(rating.logits)
  match column {
    :name => rating.name
    :grade => scale.label(level)
    :posted => if posted_grade is some(grade) { scale.grades[grade].name } else { "-" }
    :estimate => "{level}"
    :margin => "{rating.margin}"
    :successes => "{rating.tally.successes} of {rating.tally.total()}"
  }
}

table describe(side: Side, flag: Flag) -> Str {
  :climber | :all_successes => "always succeeded"
  :climber | :all_failures  => "always failed"
  :route   | :all_successes => "every attempt succeeded"
  :route   | :all_failures  => "every attempt failed"
}
