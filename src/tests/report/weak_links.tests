// The warning that a group is weakly linked.
import /src/attempts { Attempt }
import /src/report { Tags, rankings_of, read_groups, report_on, rows_of }
import /src/samples { Draw, Name, fell, log_of, sent }
import ./models

type Regulars = List<Name> where it.size <= 12

// Few drawn logs are weakly linked. So these climbers each have a mixed record on a route of their
// own, and a few more attempts may link them, weakly or not.
test "a group is warned of exactly when its unflagged attempts fall into parts" (
  regulars: Regulars,
  links: List<Draw>,
  tags: Tags?,
) {
  var log = log_of(links.first_items(each(0, 2, 5)))
  (is_success, is_route_shared) = (each(true, false), each(true, false))
  for regular in regulars {
    name = regular.name
    (climber, route) = if is_route_shared { (name, "Shared") } else { ("Shared", name) }
    log += [sent(name, name), fell(name, name), Attempt { climber, route, is_success }]
  }

  max_iterations = each(1, 200)
  rankings = rankings_of(log, max_iterations)
  text = report_on(log, max_iterations, tags.map(given => rows_of(given).join(""))).text
  expect read_groups(text).map(group => group.warning)
    == rankings.map(ranking => models.expected_warning(ranking, log))
}

// Bo's only fall is set aside, which would flag him if the flags were worked out again.
test "attempts are set aside once, and a climber with none left is in no part" {
  log = [
    sent("Ann", "Roof"),
    fell("Ann", "Roof"),
    sent("Kim", "Ladder"),
    fell("Kim", "Ladder"),
    sent("Bo", "Roof"),
    sent("Bo", "Ladder"),
    fell("Bo", "Project"),
    fell("Cy", "Project"),
    sent("Cy", "Warm-up"),
  ]
  expect read_groups(report_on(log).text).map(group => group.warning) == [none]
}

// With their 's, the names would sort the other way.
test "parts are in order of name, and their names can't control the terminal" {
  log = ["Jo \u{1b}[2J", "Jo"].flat_map(name => [
    sent(name, name),
    fell(name, name),
    sent(name, "Warm-up"),
  ])
  expect report_on(log).text.contains("these parts: Jo's, Jo \u{fffd}[2J's.\n")
}
