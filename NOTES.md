# Notes

## What must always hold
1. Shuffling the log or the posted grades never changes the report.
2. Climbers and routes share a group exactly when a chain of attempts links them. Nobody is ranked
   against another group, or affected by its attempts or its posted grades. So each group gets its
   own list of hardest routes, anchored or not.
3. A climber or a route is flagged exactly when all of its attempts ended the same way.
4. Every estimate is finite, and when the report says "converged", the estimates are the ones that
   maximize the penalized likelihood, plus their group's shift if it's anchored.
5. A grade is the one that the scale gives the estimate beside it, so a higher estimate never gets
   a lower grade.
6. Every attempt counts once. A row that can't be understood stops the run, and is never skipped.
   Wherever ditto marks stand, every row is read as a row of its own, or the file is refused. The
   one exception is two rows that both lack cells, and that ditto marks join into just enough for
   one. They can't be told from a row whose note is only a line break, which is accepted.
7. Posted grades move a whole group by one amount, and change no difference, order, count or flag
   within it. A flagged route's posted grade never moves anyone.
8. `--hardest` only adds lines, and they agree with the tables: a listed route has the same grade as
   in its table, and carries the note about the penalty exactly when it's flagged there.
9. A group is called WEAKLY linked exactly when its attempts between unflagged climbers and
   unflagged routes fall into several parts.
10. Adding unnamed empty columns to a file never changes the report. Nor does respelling a name with
    ‘ or ’ for ', or with any run of spaces, tabs and line breaks for a space. But a name that has
    a comma, such as `Up, up`, is refused if it's wrapped in its cell, like any cell that holds both
    a line break and a comma.

## Other rules
### Reading the files
- Spaces around a cell are dropped.
- Case doesn't matter in a column's name or an outcome. A column's name is blank if it has only
  spaces and invisible characters.
- A file with no rows, a blank climber, route or grade, and a scale with a repeated grade or a
  `from` that doesn't rise are refused.
- An empty line is skipped. A row of only spaces or commas is refused.
- A quoted cell can't have spaces outside its quotes. A quote inside a cell, as in 6" crack, has to
  be doubled and the cell quoted, as a spreadsheet does.
- A line break is an LF or a CR. A quoted cell that has one and no comma is accepted, except where
  it would hide a row:
  - The header runs on, after its needed columns, into a line that's a valid row by itself.
  - The cell is blank, as between a ditto mark that ends a line and one that starts the next, and a
    later cell isn't. Also, either a cell in its row starts with a comma, as between two more ditto
    marks, or the header has a line break in or after its last needed column.

### Names
- The two Unicode spellings of an accented letter are one, and any kind of space is a plain one. An
  invisible character is kept only if it attaches to the character before it, as the joiners in
  Persian and emoji do.
- Apart from that and rule 10, names have to match exactly, in the posted grades too. So "Ann" and
  "ann" are two climbers, and a posted "v3" isn't the scale's "V3".
- A climber and a route with the same name are unrelated.
- Names sort by code point, so capitals come first.
- A control character other than a tab or a line break is printed as U+FFFD.

### The report
- Estimates are rounded to two places before they're graded and ranked.
- A margin that's exactly halfway between two hundredths is rounded up.
- A climber whose attempts are all set aside is in no part of a weakly linked group, even if they
  aren't flagged.
