# routegrade

Estimates climbers' abilities and routes' difficulties from a log of attempts, prints them as
grades, and points out where the log can't support them.

    stet release -o out/routegrade
    out/routegrade example/log.csv --scale example/scale.csv

That prints:

    Fitted 18 attempts with penalty 0.25. The fit converged.

    The log falls into 2 groups, with no attempts linking them. Each is
    graded around its own average, so grades CAN'T be compared between groups.
    To link two groups, have a climber from one try a route from the other.

    == Ann's group: 4 climbers, 3 routes, converged after 5 iterations ==

    Climber  Grade  Ability  Successes
    Di       V5        1.61     2 of 2  always succeeded: grade set mostly by the penalty
    Ann      V4        0.87     3 of 4
    Bo       V3       -0.25     2 of 4
    Cy       V2       -1.24     1 of 3

    Route       Grade  Difficulty  Successes
    Black Roof  V4           0.61     2 of 4
    Red Arete   V3          -0.29     3 of 5
    Blue Slab   V1          -1.31     3 of 4

    == Eve's group: 2 climbers, 2 routes, converged after 5 iterations ==

    Climber  Grade  Ability  Successes
    Eve      V4        0.70     2 of 3
    Flo      V3       -0.16     1 of 2

    Route         Grade  Difficulty  Successes
    Kids' Cave    V4           0.83     1 of 3
    Kids' Ladder  V1          -1.37     2 of 2  every attempt succeeded: grade set mostly by the penalty

## The files
Both are UTF-8 CSV with a header. Columns may come in any order, and others are ignored.

- **The log** has the columns `climber`, `route` and `outcome`, which is `success` or `failure`.
  Each row is one attempt. Give `-` as its name to read standard input.
- **The scale** has the columns `grade` and `from`, with the easiest grade first. A grade runs from
  its `from`, in logits with at most two decimal places, up to the next one's. The last has no upper
  end, and an estimate under the first is printed as, say, `below V0`.

To set up a scale, note that 0 logits is the average of a group's climbers and routes. A climber
succeeds half the time on a route at their own level, and 73% of the time on one a logit easier.

## The fit
The chance of success is `logistic(ability - difficulty)`. Newton's method maximizes the
log-likelihood, less `penalty / 2` times the sum of the squared estimates, for each group by itself.
"Converged" means that every estimate is within 0.0001 logits of that maximum, before it's rounded
for the report. A log of a million attempts takes a few seconds at the default penalty.

| Option | Default | |
|-|-|-|
| `--penalty STRENGTH` | 0.25 | At least 0.0001. A larger one pulls estimates harder toward 0. The default amounts to expecting a standard deviation of 2 logits. |
| `--max-iterations N` | 200 | When to give up on a group's fit. |

The exit code is 0 if the fit converged, 1 if it didn't (the report is still printed), 2 for a bad
option or file, and 3 if the report couldn't be written. If its reader goes away, as with `| head`,
the command ends quietly with 141.

## What's proved, and what's tested
The proofs are about runs that finish. None says that the program can't panic or run out of memory.

Proved of the step that turns a list of attempts into rankings:
- Every climber and route in the log is listed exactly once, and nobody else is.
- Two of them share a group exactly when a chain of attempts links them.
- Each has their true counts of successes and failures in the whole log, and those counts earn a
  flag exactly when all of their attempts ended the same way.
- A group's ranking is worked out from its own attempts alone, so no other group affects it. Its
  estimates are its fit's, rounded to two places, and its verdict is its fit's.
- Each list runs from the highest estimate to the lowest, with ties in order of name. A group is
  called after its first climber by name, and the groups are in that order.

Proved of the other parts:
- The same attempts in any order give the same report, byte for byte.
- The scale gives an estimate the grade whose range holds it, and never gives a higher estimate a
  lower grade.
- The counts that the fit starts from have every attempt once, under its own climber and route. The
  fit gives up at the iteration limit, and no sooner.
- Once the options are accepted, the exit code is 2 if a file is refused, and no report is printed.
  It's 3 if writing the report fails. Otherwise the whole report was printed, and the code is 0 or 1
  by the report's verdict.

Checked on every run:
- "Converged" is only said if the gradient that's computed at the final estimates has no entry above
  0.0001 times the penalty. It's proved that this check can't be missed or loosened. That it gives
  the accuracy above is argued in a comment in src/rasch.stet, and tested.
- An estimate that isn't finite would stop the program.

Only tested:
- Reading the options and the files, refusing bad ones, and handing all that was read to the ranking
  step. That includes deciding which spellings are one name.
- The arithmetic of the fit, including its gradient, that it converges at all, and looking up each
  name's estimate in it. It's compared with worked cases, a slow optimizer and logs drawn from known
  levels, and at penalties down to 0.0001 with bisection and a gradient that's worked out
  separately.
- Turning the rankings into the report: that it prints each group, heading, row, grade and flag in
  the right place, and that its verdict is "converged" only if every group's is.
- The exit code for a bad option, and 141.
