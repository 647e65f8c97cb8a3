// This file has the helpers, and the tests of the report's headings and tables. tests/report/ has
// the slow models, and a file for each other subject.
import ./ratings { Ranking }
import ./samples { Draw, Name, fell, log_of, sent }
import ./scale { Logits }
import ./tests/report/models

fn settings(max_iterations: rasch.IterationLimit) -> rasch.Settings {
  rasch.Settings { penalty: 0.25, max_iterations }
}

// The scale and the posted grades are given as the rows of their files, without the headers.
pub fn report_on(
  log: [Attempt],
  max_iterations: rasch.IterationLimit = 200,
  posted_rows: Str? = none,
  last_place: Place? = none,
  scale_rows: Str = "easy,-1\nmiddling,0\nhard,1",
) -> Report {
  grades = scale.parse("grade,from\n{scale_rows}")
  tags = posted_rows.map(rows => posted.parse("route,grade\n{rows}", grades))
  of(log, grades, settings(max_iterations), tags, last_place)
}

// Returns the rankings that `report_on` prints.
pub fn rankings_of(log: [Attempt], max_iterations: rasch.IterationLimit) -> List<Ranking> {
  ratings.rank_groups(log, settings(max_iterations))
}

// The default scale of `report_on`, worked out by hand.
pub table Tag | middle: Logits | lowest: Logits | highest: Logits? {
  easy        | -0.5           | -1             | -0.01
  middling    | 0.5            | 0              | 0.99
  hard        | 1.5            | 1              | none
}

pub type Tags = Map<Name, Tag>

// A file can't be empty, so it always has a route that nobody tries.
pub fn rows_of(tags: Tags, prefix: Str = "") -> List<Text> {
  tags.map((route, tag) => "{prefix}{route.name},{tag.name}\n") + ["{prefix}untried,easy\n"]
}

// The report as a reader takes it in. No generated name has a space, so a row's cells are its
// words.
pub data PrintedGroup { heading: Text, warning: Text?, climbers: List<Text>, routes: List<Text> }

pub fn read_groups(text: Str) -> List<PrintedGroup> {
  paragraphs = text.split_text("\n\n").map(paragraph => paragraph.lines().map(single_spaced))
  var groups = List<PrintedGroup>()
  for i, lines in paragraphs {
    if not lines[0].starts_with("==") { continue }

    groups.push(PrintedGroup {
      heading: lines[0],
      warning: if lines.size > 1 and lines[1].starts_with("WEAKLY") { lines[1] } else { none },
      climbers: paragraphs[i + 1],
      routes: paragraphs[i + 2],
    })
  }

  groups
}

fn single_spaced(line: Str) -> Text { line.words().list().join(" ") }

test "one group with mixed outcomes gets no warning and no flag" {
  expect report_on([sent("Ann", "Roof"), fell("Ann", "Roof")]).text == """
    Fitted 2 attempts with penalty 0.25. The fit converged.

    == Ann's group: 1 climber, 1 route, converged after 0 iterations ==

    Climber  Grade     Ability  Successes
    Ann      middling     0.00     1 of 2

    Route  Grade     Difficulty  Successes
    Roof   middling        0.00     1 of 2

    """
}

// 0.74 solves 0.25x = 1 - logistic(2x).
test "unlinked groups are named and listed apart, and one-sided records are flagged" {
  expect report_on([sent("Bo", "Slab"), fell("Ann", "Roof")]).text == """
    Fitted 2 attempts with penalty 0.25. The fit converged.

    The log falls into 2 groups, with no attempts linking them. Each is
    graded around its own average, so grades CAN'T be compared between groups.
    To link two groups, have a climber from one try a route from the other.

    == Ann's group: 1 climber, 1 route, converged after 5 iterations ==

    Climber  Grade  Ability  Successes
    Ann      easy     -0.74     0 of 1  always failed: grade set mostly by the penalty

    Route  Grade     Difficulty  Successes
    Roof   middling        0.74     0 of 1  every attempt failed: grade set mostly by the penalty

    == Bo's group: 1 climber, 1 route, converged after 5 iterations ==

    Climber  Grade     Ability  Successes
    Bo       middling     0.74     1 of 1  always succeeded: grade set mostly by the penalty

    Route  Grade  Difficulty  Successes
    Slab   easy        -0.74     1 of 1  every attempt succeeded: grade set mostly by the penalty

    """
}

test "the fit hasn't converged if one group's hasn't, and the report says which" {
  log = [sent("Ann", "Roof"), fell("Ann", "Roof"), sent("Bo", "Slab")]
  report = report_on(log, max_iterations: 1)
  expect not report.is_converged
  expect report.text.lines()[0].ends_with("The fit did NOT converge, so don't rely on the grades.")
  expect report.text.contains("Ann's group: 1 climber, 1 route, converged after 0 iterations")
  expect report.text.contains("Bo's group: 1 climber, 1 route, NOT converged after 1 iteration ")
}

// Neither table's order is that of its names, forward or backward.
test "a table runs from the highest estimate to the lowest, under a heading that counts its rows" {
  log = [
    sent("Di", "Arete"),
    sent("Di", "Roof"),
    sent("Cy", "Arete"),
    fell("Cy", "Roof"),
    sent("Bo", "Arete"),
    fell("Bo", "Roof"),
    fell("Ann", "Arete"),
    fell("Ann", "Roof"),
    sent("Ann", "Slab"),
  ]
  expect report_on(log).text == """
    Fitted 9 attempts with penalty 0.25. The fit converged.

    == Ann's group: 4 climbers, 3 routes, converged after 6 iterations ==

    Climber  Grade     Ability  Successes
    Di       hard         1.73     2 of 2  always succeeded: grade set mostly by the penalty
    Bo       middling     0.12     1 of 2
    Cy       middling     0.12     1 of 2
    Ann      easy        -0.89     1 of 3

    Route  Grade       Difficulty  Successes
    Roof   hard              1.14     1 of 4
    Arete  easy             -0.77     3 of 4
    Slab   below easy       -1.45     1 of 1  every attempt succeeded: grade set mostly by the penalty

    """
}

test "every group, grade, count and flag is printed in its place" (draws: List<Draw>) {
  (log, max_iterations) = (log_of(draws), each(4, 200))
  rankings = rankings_of(log, max_iterations)
  report = report_on(log, max_iterations)
  expect read_groups(report.text) == rankings.map(ranking => models.expected_group(ranking, log))
  expect report.text.contains("falls into {rankings.size} groups") == (rankings.size > 1)
  expect report.is_converged == not report.text.contains("NOT converged")
  expect report.is_converged == report.text.lines()[0].ends_with("The fit converged.")
}
