// Writes the report that staff read.
import printf
import unicode
import ./anchoring { Anchoring }
import ./attempts { Attempt, Side }
import ./grading { Basis, Graded, Group, Remark }
import ./hardest { Place }
import ./posted { Posted, untried_ignores_order }
import ./rasch
import ./ratings
import ./scale { Scale }
import ./tallies { Flag }

const penalty_note = "grade set mostly by the penalty"

pub data Report { text: Text, is_converged: Bool }

pub fn of(
  attempts: [Attempt],
  scale: Scale,
  settings: rasch.Settings,
  posted: Posted?,
  last_place: Place?,
) -> Report {
  rankings = ratings.rank_groups(attempts, settings)
  is_converged = rankings.all(ranking => ranking.is_converged)
  verdict = if is_converged { "converged" } else { "did NOT converge, so don't rely on the grades" }
  var text = "Fitted {attempts.size.with_noun("attempt", "attempts")} "
    + "with penalty {settings.penalty}. The fit {verdict}.\n"
  if rankings.size > 1 {
    text += "\n{unlinked_warning(rankings.size, posted is not none)}\n"
  }

  groups = rankings.map(ranking => grading.of(ranking, scale, posted))
  for group in groups { text += "\n{section(group)}" }
  if last_place is some(last) { text += hardest_lists(groups, last) }
  if posted is some(tags) { text += untried_list(tags.untried(attempts)) }

  Report { text, is_converged }
}

pub proof fn shuffling_changes_nothing(
  log: [Attempt],
  shuffled: [Attempt],
  scale: Scale,
  settings: rasch.Settings,
  posted: Posted?,
  last_place: Place?,
) {
  require is_permutation(log, shuffled)

  claim if of(log, scale, settings, posted, last_place) returns first {
    if of(shuffled, scale, settings, posted, last_place) returns second { first == second }
  }

  prove identical(log.sorted(), shuffled.sorted())

  if posted is some(tags) { untried_ignores_order(tags, log, shuffled) }
}

// The lists go in before the untried routes, and change no other byte, nor the verdict.
pub proof fn hardest_only_adds_text(
  log: [Attempt],
  scale: Scale,
  settings: rasch.Settings,
  posted: Posted?,
  last_place: Place,
) {
  claim if of(log, scale, settings, posted, none) returns plain {
    if of(log, scale, settings, posted, last_place) returns listed {
      untried = if posted is some(tags) { untried_list(tags.untried(log)) } else { "" }
      groups = ratings.rank_groups(log, settings).map(ranking => grading.of(ranking, scale, posted))
      lists = hardest_lists(groups, last_place)
      at = plain.text.size - untried.size
      listed.is_converged == plain.is_converged
        and listed.text.bytes == plain.text.bytes[..at] + lists.bytes + plain.text.bytes[at..]
    }
  }
}

fn unlinked_warning(group_count: Int, has_posted: Bool) -> Text {
  how = if has_posted { "by itself" } else { "around its own average" }
  """
    The log falls into {group_count.with_commas()} groups, with no attempts linking them. Each is
    graded {how}, so grades CAN'T be compared between groups.
    To link two groups, have a climber from one try a route from the other.
    """
}

fn section(group: Group) -> Text {
  heading(group)
    + weak_link_warning(group.ranking.first_climbers_of_parts)
    + anchoring_line(group.basis)
    + "\n{ratings_table(group.climbers, :climber, group.basis)}"
    + "\n{ratings_table(group.routes, :route, group.basis)}"
}

fn heading(group: Group) -> Text {
  climbers = group.climbers.size.with_noun("climber", "climbers")
  routes = group.routes.size.with_noun("route", "routes")
  verdict = if group.ranking.is_converged { "converged" } else { "NOT converged" }
  iterations = group.ranking.iterations.with_noun("iteration", "iterations")
  "== {group_name(group)}: {climbers}, {routes}, {verdict} after {iterations} ==\n"
}

fn group_name(group: Group) -> Text { "{possessive(group.ranking.first_climber)} group" }

fn possessive(climber: Str) -> Text { "{printf.replace_control_chars(climber)}'s" }

fn weak_link_warning(first_climbers: [Text]) -> Text {
  if first_climbers.size < 2 { return "" }

  names = first_climbers.map(climber => possessive(climber))
  "WEAKLY linked, so don't compare grades between these parts: {names.join(", ")}.\n"
}

fn anchoring_line(basis: Basis) -> Text {
  match basis {
    :nothing_posted => ""
    :no_anchors => "NOT anchored: graded around its own average.\n"
    :anchored(Anchoring { anchor_count, shift }) => {
      sign = if shift.hundredths >= 0 { "+" } else { "" }
      "Anchored on {anchor_count.with_noun("route", "routes")}, shifted by {sign}{shift}.\n"
    }
  }
}

table Column | alignment: unicode.Align {
  name       | :left
  grade      | :left
  posted     | :left
  estimate   | :right
  margin     | :right
  successes  | :right
}

table columns(side: Side, basis: Basis) -> List<Column> {
  _        | :nothing_posted => [:name, :grade, :estimate, :successes]
  :climber | _               => [:name, :grade, :estimate, :margin, :successes]
  :route   | _               => [:name, :grade, :posted, :estimate, :margin, :successes]
}

table title(column: Column, side: Side) -> Text {
  :name      | :climber => "Climber"
  :name      | :route   => "Route"
  :grade     | _        => "Grade"
  :posted    | _        => "Posted"
  :estimate  | :climber => "Ability"
  :estimate  | :route   => "Difficulty"
  :margin    | _        => "Margin"
  :successes | _        => "Successes"
}

fn ratings_table(entries: [Graded], side: Side, basis: Basis) -> Text {
  shown = columns(side, basis)
  var rows: List<List<Text>> = [shown.map(column => title(column, side))]
  for entry in entries {
    var cells = shown.map(column => cell(column, entry))
    if entry.remark is some(remark) { cells.push(remark_cell(remark, side)) }
    rows.push(cells)
  }

  unicode.format_table(rows, shown.map(column => column.alignment))
}

fn cell(column: Column, entry: Graded) -> Text {
  match column {
    :name => entry.rating.name
    :grade => entry.grade
    :posted => entry.posted_grade else "-"
    :estimate => "{entry.level}"
    :margin => "{entry.rating.margin}"
    :successes => "{entry.rating.tally.successes} of {entry.rating.tally.total()}"
  }
}

fn remark_cell(remark: Remark, side: Side) -> Text {
  match remark {
    :flagged(flag) => "{describe(side, flag)}: {penalty_note}"
    :disputed(direction) => "{direction.name} than posted"
  }
}

table describe(side: Side, flag: Flag) -> Str {
  :climber | :all_successes => "always succeeded"
  :climber | :all_failures  => "always failed"
  :route   | :all_successes => "every attempt succeeded"
  :route   | :all_failures  => "every attempt failed"
}

// Each group has a list of its own, since one list would rank the groups against each other.
fn hardest_lists(groups: [Group], last_place: Place) -> Text {
  proved require every group in groups { ratings.is_highest_first(group.ranking.routes) }

  var text = ""
  for group in groups {
    scope = if groups.size > 1 { " in {group_name(group)}" } else { "" }
    text += "\nHardest routes{scope}:\n"

    // The list is the top of the table, so a route has the same position in both.
    for i, entry in hardest.of(group.ranking.routes, last_place) {
      text += hardest_line(entry.place, group.routes[i])
    }
  }

  text
}

fn hardest_line(place: Place, route: Graded) -> Text {
  name = printf.replace_control_chars(route.rating.name)
  grade = printf.replace_control_chars(route.grade)
  note = if route.remark is some(:flagged(_)) { ", {penalty_note}" } else { "" }
  "  {place}. {name} ({grade}){note}\n"
}

fn untried_list(routes: [Text]) -> Text {
  if routes.is_empty() { return "" }

  lines = routes.map(route => "  {printf.replace_control_chars(route)}\n")
  "\nPosted but not in the log:\n{lines.join("")}"
}
