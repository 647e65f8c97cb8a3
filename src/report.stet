// Writes the report that staff read.
import printf
import unicode
import ./attempts { Attempt, Side }
import ./rasch
import ./ratings { Ranking, Rating }
import ./scale { Scale }
import ./tallies { Flag }

pub data Report { text: Text, is_converged: Bool }

pub fn of(attempts: [Attempt], scale: Scale, settings: rasch.Settings) -> Report {
  rankings = ratings.rank_groups(attempts, settings)
  is_converged = rankings.all(ranking => ranking.is_converged)
  verdict = if is_converged { "converged" } else { "did NOT converge, so don't rely on the grades" }
  var text = "Fitted {attempts.size.with_noun("attempt", "attempts")} "
    + "with penalty {settings.penalty}. The fit {verdict}.\n"
  if rankings.size > 1 { text += "\n{unlinked_warning(rankings.size)}\n" }
  for ranking in rankings { text += "\n{section(ranking, scale)}" }

  Report { text, is_converged }
}

pub proof fn shuffling_changes_nothing(
  log: [Attempt],
  shuffled: [Attempt],
  scale: Scale,
  settings: rasch.Settings,
) {
  require is_permutation(log, shuffled)

  claim if of(log, scale, settings) returns first {
    if of(shuffled, scale, settings) returns second { first == second }
  }

  prove identical(log.sorted(), shuffled.sorted())
}

fn unlinked_warning(group_count: Int) -> Text {
  """
    The log falls into {group_count.with_commas()} groups, with no attempts linking them. Each is
    graded around its own average, so grades CAN'T be compared between groups.
    To link two groups, have a climber from one try a route from the other.
    """
}

fn section(ranking: Ranking, scale: Scale) -> Text {
  name = printf.replace_control_chars(ranking.first_climber)
  climbers = ranking.climbers.size.with_noun("climber", "climbers")
  routes = ranking.routes.size.with_noun("route", "routes")
  verdict = if ranking.is_converged { "converged" } else { "NOT converged" }
  iterations = ranking.iterations.with_noun("iteration", "iterations")

  "== {name}'s group: {climbers}, {routes}, {verdict} after {iterations} ==\n"
    + "\n{ratings_table(ranking.climbers, :climber, scale)}"
    + "\n{ratings_table(ranking.routes, :route, scale)}"
}

fn ratings_table(ratings: [Rating], side: Side, scale: Scale) -> Text {
  header: List<Text> = match side {
    :climber => ["Climber", "Grade", "Ability", "Successes"]
    :route => ["Route", "Grade", "Difficulty", "Successes"]
  }

  rows = ratings.map(rating => row(rating, side, scale))
  unicode.format_table([header] + rows, [:left, :left, :right, :right])
}

fn row(rating: Rating, side: Side, scale: Scale) -> List<Text> {
  var cells: List<Text> = [
    rating.name,
    scale.label(rating.logits),
    "{rating.logits}",
    "{rating.tally.successes} of {rating.tally.total()}",
  ]
  if rating.tally.flag() is some(flag) {
    cells.push("{describe(side, flag)}: grade set mostly by the penalty")
  }

  cells
}

table describe(side: Side, flag: Flag) -> Str {
  :climber | :all_successes => "always succeeded"
  :climber | :all_failures  => "always failed"
  :route   | :all_successes => "every attempt succeeded"
  :route   | :all_failures  => "every attempt failed"
}
