// Runs the command on logs whose groups are weakly linked.
import server/scenarios { CommandResult }
import /src/main { example_scale, log_with, run_on }

// Only the warm-up links Kim to the others.
fn warm_up_log(kims_falls: Int) -> Text {
  log_with([
    ("Ann,Roof", 2, 1),
    ("Bo,Roof", 1, 2),
    ("Kim,Ladder", 2, 1),
    ("Ann,Warm-up", 1, 0),
    ("Kim,Warm-up", 1, kims_falls),
  ])
}

test "warns of parts that are linked only by a warm-up that everyone tops" with scenarios {
  tags = "route,grade\nRoof,V5\nLadder,V0\n"
  stdout = """
    Fitted 11 attempts with penalty 0.05. The fit converged.

    == Ann's group: 3 climbers, 3 routes, converged after 7 iterations ==
    WEAKLY linked, so don't compare grades between these parts: Ann's, Kim's.
    Anchored on 2 routes, shifted by -0.68.

    Climber  Grade  Ability  Margin  Successes
    Ann      V3        0.32    2.29     3 of 4
    Kim      V3        0.20    2.29     3 of 4
    Bo       V2       -1.04    2.35     1 of 3

    Route    Grade  Posted  Difficulty  Margin  Successes
    Roof     V3     V5           -0.37    1.70     3 of 6
    Ladder   V3     V0           -0.50    2.37     2 of 3
    Warm-up  V0     -            -2.68    5.25     2 of 2  every attempt succeeded: grade set mostly by the penalty

    """
  expect run_on(warm_up_log(kims_falls: 0), example_scale, tags) == CommandResult { stdout }
}

test "one fall on the warm-up ends the warning" with scenarios {
  stdout = """
    Fitted 12 attempts with penalty 0.25. The fit converged.

    == Ann's group: 3 climbers, 3 routes, converged after 4 iterations ==

    Climber  Grade  Ability  Successes
    Ann      V4        0.94     3 of 4
    Kim      V3       -0.03     3 of 5
    Bo       V3       -0.31     1 of 3

    Route    Grade  Difficulty  Successes
    Roof     V3           0.26     3 of 6
    Warm-up  V3          -0.32     2 of 3
    Ladder   V2          -0.53     2 of 3

    """
  expect run_on(warm_up_log(kims_falls: 1), example_scale, options: "--penalty 0.25")
    == CommandResult { stdout }
}

test "warns of parts that are linked only by a climber who tops everything" with scenarios {
  gym_log = log_with([
    ("Abe,Roof", 1, 0),
    ("Abe,Slab", 1, 0),
    ("Abe,Ladder", 1, 0),
    ("Kim,Ladder", 1, 1),
    ("Bo,Roof", 1, 2),
    ("Cy,Slab", 2, 1),
    ("Eve,Cave", 1, 1),
    ("Eve,Jugs", 1, 0),
    ("Flo,Jugs", 1, 0),
  ])
  stdout = """
    Fitted 15 attempts with penalty 0.05. The fit converged.

    The log falls into 2 groups, with no attempts linking them. Each is
    graded around its own average, so grades CAN'T be compared between groups.
    To link two groups, have a climber from one try a route from the other.

    == Abe's group: 4 climbers, 3 routes, converged after 7 iterations ==
    WEAKLY linked, so don't compare grades between these parts: Bo's, Cy's, Kim's.

    Climber  Grade  Ability  Successes
    Abe      V6+       2.64     3 of 3  always succeeded: grade set mostly by the penalty
    Cy       V3        0.00     2 of 3
    Kim      V3       -0.41     1 of 2
    Bo       V2       -0.85     1 of 3

    Route   Grade  Difficulty  Successes
    Roof    V3          -0.23     2 of 4
    Ladder  V3          -0.45     2 of 3
    Slab    V2          -0.69     3 of 4

    == Eve's group: 2 climbers, 2 routes, converged after 7 iterations ==

    Climber  Grade  Ability  Successes
    Flo      V4        0.92     1 of 1  always succeeded: grade set mostly by the penalty
    Eve      V4        0.63     2 of 3

    Route  Grade  Difficulty  Successes
    Cave   V4           0.57     1 of 2
    Jugs   V0          -2.12     2 of 2  every attempt succeeded: grade set mostly by the penalty

    """
  expect run_on(gym_log, example_scale) == CommandResult { stdout }
}
