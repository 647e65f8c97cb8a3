# Reviews

## 2027-01-06, of edaf8de
Two bugs, both of which lose rows without a warning. None was found in the fit, the groups,
anchoring or the hardest routes.

### Bugs
Each log was run as `routegrade LOG --scale example/scale.csv`.

**1. Three ditto marks in a row drop every second attempt.**

    climber,route,outcome,date,wall,setter
    Ann,Roof,success,6 Jan,Cave,Jo
    Bo,Roof,success,",","
    Cy,Roof,failure,",","

- Right: exit 2 and no report, as when only the date is dittoed. NOTES.md refuses a quoted cell
  that runs over several rows, and its rule 6 says that every attempt counts once.
- Seen: exit 0 and `Fitted 2 attempts`. Cy is missing, and Roof is `2 of 2  every attempt
  succeeded`. With two more such rows, 3 of the 5 attempts are fitted. Swap Bo's row with Cy's and
  it's Bo who is missing, so a shuffle changes the results, which SPEC.md forbids.
- It can invent names too. Under `date,climber,route,outcome`, the rows `6 Jan,Ann,Roof,failure`,
  `",",",failure` and `",",",success` give 2 attempts, one by a climber `,failure` on a route `,`.
- Posted grades are lost the same way. Under `route,grade,setter,date,wall`, post
  `Red Arete,V4,Jo,6 Jan,Cave`, `Blue Slab,V3,",","` and `Black Roof,V5,",","` for example/log.csv.
  Black Roof is shown as unposted, and its group is shifted by +1.24 in place of +1.17.

**2. A mistyped row between two ditto marks is skipped, and doesn't stop the run.**

    climber,route,outcome,notes
    Ann,Roof,success,wet
    Bo,Roof,success,"
    Cy,Roof,fail,"

- Right: exit 2 and no report. The file is refused if it has just the dittos or just the typo.
  NOTES.md's test for joined rows asks for two valid ones, but its rule 6 says that a row that can't
  be understood is never skipped.
- Seen: exit 0, `Fitted 2 attempts`, no Cy, and Roof flagged `every attempt succeeded`.
- Any number of rows can go at once. Put `Cy,Roof,failure`, `Di,Roof,failure` and `Eve,Roof,fail,"`
  after Bo's row, and all three are lost.
- The other files lose rows too. The scale `grade,from,note`, `V0,-1,"`, `V1,0.125,"`, `V2,2,x` is
  read without V1, so 0.74 is graded V0. A posted grade that isn't on the scale is skipped likewise.

### For the owner to decide
Each of these follows the rules as they're written, but could mislead staff.
- **A catch-all lowest grade can wreck anchoring.** Take the scale VB from -99, V0 from -1, V1 from
  0 and V2 from 1, and post Blue Slab as VB and Black Roof as V1 for example/log.csv. VB's middle is
  -50, so the group is shifted by -24.40, everyone in it is VB, and Black Roof is `easier than
  posted`. It takes half of a group's anchors to be in that grade. README.md doesn't warn of it.
- **Names that look the same can be two climbers.** `Ann` followed by an invisible U+200C, U+200D or
  U+FE0F gets a row of her own. So does a name with a doubled space, or with ’ in place of '.
- **A ditto mark that a spreadsheet exports (`""""`) is a climber called `"`,** who gets every
  attempt that was dittoed, whoever made it.
- **A route that one climber failed once can top the hardest routes,** though with the penalty note.
- **The list of hardest routes doesn't say that the fit didn't converge,** so a copy on the notice
  board loses that warning.

### What was tried
- 1,500 random logs, scales and posted grades, at penalties from 0.0001 to 5, against a separately
  written model. Estimates, margins, grades, flags, shifts, remarks and hardest routes all agreed,
  a shuffle changed nothing, and `--hardest` only added lines.
- Twelve shapes of log, with up to a million attempts, including long chains, one route for a
  million climbers, and perfectly ordered outcomes. All converged, within 4 s at the default penalty
  and about a minute at 0.0001.
- Byte order marks, CR line ends, UTF-16, short and long rows, stray quotes, control and invisible
  characters, a log joined to itself or cut short, a link, a folder, and the report piped back in.
- The edges of each option and of a scale's `from`, and a fit that's stopped early.
