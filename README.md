# routegrade

Estimates climbers' abilities and routes' difficulties from a log of attempts, prints them as
grades, and points out where the log can't support them.

    stet release -o out/routegrade
    out/routegrade example/log.csv --scale example/scale.csv

That prints:

    Fitted 18 attempts with penalty 0.25. The fit converged.

    The log falls into 2 groups, with no attempts linking them. Each is
    graded around its own average, so grades CAN'T be compared between groups.
    To link two groups, have a climber from one try a route from the other.

    == Ann's group: 4 climbers, 3 routes, converged after 5 iterations ==

    Climber  Grade  Ability  Successes
    Di       V5        1.61     2 of 2  always succeeded: grade set mostly by the penalty
    Ann      V4        0.87     3 of 4
    Bo       V3       -0.25     2 of 4
    Cy       V2       -1.24     1 of 3

    Route       Grade  Difficulty  Successes
    Black Roof  V4           0.61     2 of 4
    Red Arete   V3          -0.29     3 of 5
    Blue Slab   V1          -1.31     3 of 4

    == Eve's group: 2 climbers, 2 routes, converged after 5 iterations ==

    Climber  Grade  Ability  Successes
    Eve      V4        0.70     2 of 3
    Flo      V3       -0.16     1 of 2

    Route         Grade  Difficulty  Successes
    Kids' Cave    V4           0.83     1 of 3
    Kids' Ladder  V1          -1.37     2 of 2  every attempt succeeded: grade set mostly by the penalty

## The files
Both are UTF-8 CSV with a header. Columns may come in any order, and others are ignored.

- **The log** has the columns `climber`, `route` and `outcome`, which is `success` or `failure`.
  Each row is one attempt. Give `-` as its name to read standard input.
- **The scale** has the columns `grade` and `from`, with the easiest grade first. A grade runs from
  its `from`, in logits with at most two decimal places, up to the next one's. The last has no upper
  end, and an estimate under the first is printed as, say, `below V0`.

To set up a scale, note that 0 logits is the average of a group's climbers and routes. A climber
succeeds half the time on a route at their own level, and 73% of the time on one a logit easier.

## The fit
The chance of success is `logistic(ability - difficulty)`. Newton's method maximizes the
log-likelihood, less `penalty / 2` times the sum of the squared estimates, for each group by itself.
"Converged" means that every estimate is within 0.0001 logits of that maximum, before it's rounded
for the report. A log of a million attempts takes a few seconds at the default penalty.

| Option | Default | |
|-|-|-|
| `--penalty STRENGTH` | 0.25 | At least 0.0001. A larger one pulls estimates harder toward 0. The default amounts to expecting a standard deviation of 2 logits. |
| `--max-iterations N` | 200 | When to give up on a group's fit. |

The exit code is 0 if the fit converged, 1 if it didn't (the report is still printed), 2 for a bad
option or file, and 3 if the report couldn't be written.

## What's proved, and what's tested
Proved, starting from the attempts that were read:
- The same attempts in any order give the same report, byte for byte.
- Splitting the log into groups loses and repeats no attempt, puts no climber or route in two
  groups, and leaves no group that could be split further.
- Everyone in a group is rated with their true counts of successes and failures, and those counts
  earn a flag exactly when all of their attempts ended the same way.
- The scale gives an estimate the grade whose range holds it, and never gives a higher estimate a
  lower grade.

Checked on every run: "converged" is only said of a gradient that's small enough for the bound
above, and an estimate that isn't finite would stop the program.

Only tested: reading the files, the arithmetic of the fit (against worked cases, a slow optimizer
and logs drawn from known levels), the order of the rankings, that one group doesn't affect another,
and that the report prints each grade, flag and group in the right place.
