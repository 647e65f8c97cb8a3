import ./samples { fell, sent }

fn report_on(log: [Attempt], max_iterations: rasch.IterationLimit = 200) -> Report {
  grades = scale.parse("grade,from\neasy,-1\nmiddling,0\nhard,1") catch e { panic("{e.message}") }
  of(log, grades, rasch.Settings { penalty: 0.25, max_iterations })
}

test "one group with mixed outcomes gets no warning and no flag" {
  expect report_on([sent("Ann", "Roof"), fell("Ann", "Roof")]).text == """
    Fitted 2 attempts with penalty 0.25. The fit converged.

    == Ann's group: 1 climber, 1 route, converged after 0 iterations ==

    Climber  Grade     Ability  Successes
    Ann      middling     0.00     1 of 2

    Route  Grade     Difficulty  Successes
    Roof   middling        0.00     1 of 2

    """
}

// 0.74 solves 0.25x = 1 - logistic(2x).
test "unlinked groups are named and listed apart, and one-sided records are flagged" {
  expect report_on([sent("Bo", "Slab"), fell("Ann", "Roof")]).text == """
    Fitted 2 attempts with penalty 0.25. The fit converged.

    The log falls into 2 groups, with no attempts linking them. Each is
    graded around its own average, so grades CAN'T be compared between groups.
    To link two groups, have a climber from one try a route from the other.

    == Ann's group: 1 climber, 1 route, converged after 5 iterations ==

    Climber  Grade  Ability  Successes
    Ann      easy     -0.74     0 of 1  always failed: grade set mostly by the penalty

    Route  Grade     Difficulty  Successes
    Roof   middling        0.74     0 of 1  every attempt failed: grade set mostly by the penalty

    == Bo's group: 1 climber, 1 route, converged after 5 iterations ==

    Climber  Grade     Ability  Successes
    Bo       middling     0.74     1 of 1  always succeeded: grade set mostly by the penalty

    Route  Grade  Difficulty  Successes
    Slab   easy        -0.74     1 of 1  every attempt succeeded: grade set mostly by the penalty

    """
}

test "the fit hasn't converged if one group's hasn't, and the report says which" {
  log = [sent("Ann", "Roof"), fell("Ann", "Roof"), sent("Bo", "Slab")]
  report = report_on(log, max_iterations: 1)
  expect not report.is_converged
  expect report.text.lines()[0].ends_with("The fit did NOT converge, so don't rely on the grades.")
  expect report.text.contains("Ann's group: 1 climber, 1 route, converged after 0 iterations")
  expect report.text.contains("Bo's group: 1 climber, 1 route, NOT converged after 1 iteration ")
}

test "a name can't start a line of its own, or control the terminal" {
  text = report_on([sent("A\n\u{1b}[2J", "B\n\u{1b}[2J")]).text
  expect not text.contains("\u{1b}")
  expect text.lines().size == report_on([sent("A", "B")]).text.lines().size
}
