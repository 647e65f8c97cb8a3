# Reviews

## 2027-01-06, of edaf8de
Two bugs, both of which lose rows without a warning. None was found in the fit, the groups,
anchoring or the hardest routes.

### Bugs
Each log was run as `routegrade LOG --scale example/scale.csv`.

**1. Three ditto marks in a row drop every second attempt.**

    climber,route,outcome,date,wall,setter
    Ann,Roof,success,6 Jan,Cave,Jo
    Bo,Roof,success,",","
    Cy,Roof,failure,",","

- Right: exit 2 and no report, as when only the date is dittoed. NOTES.md refuses a quoted cell
  that runs over several rows, and its rule 6 says that every attempt counts once.
- Seen: exit 0 and `Fitted 2 attempts`. Cy is missing, and Roof is `2 of 2  every attempt
  succeeded`. With two more such rows, 3 of the 5 attempts are fitted. Swap Bo's row with Cy's and
  it's Bo who is missing, so a shuffle changes the results, which SPEC.md forbids.
- It can invent names too. Under `date,climber,route,outcome`, the rows `6 Jan,Ann,Roof,failure`,
  `",",",failure` and `",",",success` give 2 attempts, one by a climber `,failure` on a route `,`.
- Posted grades are lost the same way. Under `route,grade,setter,date,wall`, post
  `Red Arete,V4,Jo,6 Jan,Cave`, `Blue Slab,V3,",","` and `Black Roof,V5,",","` for example/log.csv.
  Black Roof is shown as unposted, and its group is shifted by +1.24 in place of +1.17.

**2. A mistyped row between two ditto marks is skipped, and doesn't stop the run.**

    climber,route,outcome,notes
    Ann,Roof,success,wet
    Bo,Roof,success,"
    Cy,Roof,fail,"

- Right: exit 2 and no report. The file is refused if it has just the dittos or just the typo.
  NOTES.md's test for joined rows asks for two valid ones, but its rule 6 says that a row that can't
  be understood is never skipped.
- Seen: exit 0, `Fitted 2 attempts`, no Cy, and Roof flagged `every attempt succeeded`.
- Any number of rows can go at once. Put `Cy,Roof,failure`, `Di,Roof,failure` and `Eve,Roof,fail,"`
  after Bo's row, and all three are lost.
- The other files lose rows too. The scale `grade,from,note`, `V0,-1,"`, `V1,0.125,"`, `V2,2,x` is
  read without V1, so 0.74 is graded V0. A posted grade that isn't on the scale is skipped likewise.

### For the owner to decide
Each of these follows the rules as they're written, but could mislead staff.
- **A catch-all lowest grade can wreck anchoring.** Take the scale VB from -99, V0 from -1, V1 from
  0 and V2 from 1, and post Blue Slab as VB and Black Roof as V1 for example/log.csv. VB's middle is
  -50, so the group is shifted by -24.40, everyone in it is VB, and Black Roof is `easier than
  posted`. It takes half of a group's anchors to be in that grade. README.md doesn't warn of it.
- **Names that look the same can be two climbers.** `Ann` followed by an invisible U+200C, U+200D or
  U+FE0F gets a row of her own. So does a name with a doubled space, or with ’ in place of '.
- **A ditto mark that a spreadsheet exports (`""""`) is a climber called `"`,** who gets every
  attempt that was dittoed, whoever made it.
- **A route that one climber failed once can top the hardest routes,** though with the penalty note.
- **The list of hardest routes doesn't say that the fit didn't converge,** so a copy on the notice
  board loses that warning.

### What was tried
- 1,500 random logs, scales and posted grades, at penalties from 0.0001 to 5, against a separately
  written model. Estimates, margins, grades, flags, shifts, remarks and hardest routes all agreed,
  a shuffle changed nothing, and `--hardest` only added lines.
- Twelve shapes of log, with up to a million attempts, including long chains, one route for a
  million climbers, and perfectly ordered outcomes. All converged, within 4 s at the default penalty
  and about a minute at 0.0001.
- Byte order marks, CR line ends, UTF-16, short and long rows, stray quotes, control and invisible
  characters, a log joined to itself or cut short, a link, a folder, and the report piped back in.
- The edges of each option and of a scale's `from`, and a fit that's stopped early.

## 2027-01-06, a second review, of 050fe75
The code is as it was for the first review, so its two bugs are still open. This one looked
elsewhere, and found one small bug. The first two points for the owner matter more than it does.

### Bug
**3. Spaces in two unnamed columns get a good file refused.**

    printf 'climber, route, outcome, , \nAnn, Roof, success, , \n' |
      routegrade - --scale example/scale.csv

- Right: exit 0 and `Fitted 1 attempt`, as for the same file without its spaces. NOTES.md says that
  spaces around a cell are dropped, and no column is named twice here.
- Seen: exit 2 and `line 1: two columns have the same name`. Posted grades are refused likewise.

### For the owner to decide
Each of these follows the rules as they're written, but could mislead staff.
- **The default penalty squeezes the grades together, and correct tags get the blame.** It happens
  when people climb near their own level.
  - Take the grades V0 to V10, with Vn from 1.1 × n, and 10 climbers and 3 correctly posted routes
    at each. Everyone makes 4 attempts on each route within a grade of their own. They succeed 3
    times on an easier one, twice on an equal one and once on a harder one, as the model predicts.
  - The V0 routes are graded V2 and the V10 routes V8, each about 2.2 logits off, with a margin of
    0.47. Of the 33 routes, 24 are called harder or easier than posted, and none is flagged.
    A separate optimizer gets the same estimates. At `--penalty 0.01` every route's grade is right.
  - In ten random gyms, 150 climbers each made 40 attempts within two grades of their own, at a
    logit to a grade. 41% of the correct tags were disputed, and none at 0.01.
  - README.md calls the margin rough, but doesn't warn of this. Should the default be weaker?
- **A warm-up that everyone tops links two groups, though it says next to nothing about them.**
  - Take 20 adults on 3 routes posted V5, and 10 children on 3 posted V0, on example/scale.csv. Each
    succeeds twice and fails twice on each of their own routes. That's two groups, graded V5 and V0.
  - Add one success each on a shared route. The warning goes, everyone and all six routes are V3,
    and all six tags are disputed, with margins of 0.44 and 0.62. Only the warm-up is flagged.
  - The report's own advice, to have a climber try one of the other group's routes, is as thin. Add
    `Flo,Blue Slab,failure` to example/log.csv, and Kids' Cave is the gym's second hardest route.
- **One wrong tag moves a group that has one or two anchors, and may get no remark.** Post only Red
  Arete, as V0, for example/log.csv. Everyone drops by 2.21, and Red Arete agrees with its tag.
- **An option that's given twice silently loses its first value.** With `--posted boulders.csv
  --posted ropes.csv`, the first file isn't even opened. `--hardest 0 --hardest 2` exits 0.
- **A line break or a tab inside a name makes a second route.** `Black Roof`, wrapped in its
  spreadsheet cell, is graded apart from the unwrapped one. A break and a tab are both printed as
  U+FFFD, so two rows can look the same.
- **A spreadsheet's valid note can be refused as a stray quote.** Under
  `climber,route,outcome,notes`, it takes a note whose second line is `Mon, wet, failure, slipped`.

### What was tried
- Logs built from known grades, to see whether the report gives those grades back.
- Nine shapes of log at three penalties, including gyms whose routes are reset every week, a log of
  nearly all successes, and ladders with a link from top to bottom. All converged within 4 s.
- Ten million attempts (19 s, 3.4 GB), a log of over 4 GB, 16,384 columns, a million multi-line
  notes, very long names, and 200,000 groups or tied routes with `--posted` and `--hardest`.
- 87,808 code points, each inside a route's name. Every name was normalized, no control character
  was printed raw, and the table and the list of hardest routes always spelled a name alike.
- Named pipes, slow and non-blocking pipes, closed input, a full or closed standard error, a limit
  on the report's size, a file name that isn't UTF-8, `..` after a link, and swapped files. The line
  numbers in errors were right after blank lines, CR LF and multi-line notes.
