# Notes

## Open questions
- May a few files be refused that have no cell with both a line break and a comma? The ticket on
  ditto marks asks for that one rule, but by itself it breaks rule 6. Under six columns,
  `Bo,Roof,success,",","` and then `",",failure,6 Jan,Cave,"` would be read as one attempt. So such
  files are refused too, as "Other rules" says.
- Should a note that's only a line break be refused? It's accepted. But two rows that are both too
  short, and are joined by ditto marks into exactly one row's worth of cells, look just the same.
- Should a name with a comma, such as `Up, up`, be read if it's wrapped in its cell? Rule 12 suggests
  so, but it's refused, like any cell that has both a line break and a comma.

## What must always hold
1. Shuffling the log or the posted grades never changes the report.
2. Climbers and routes share a group exactly when a chain of attempts links them. Nobody is ranked
   against another group, or affected by its attempts or its posted grades.
3. A climber or a route is flagged exactly when all of its attempts ended the same way.
4. Every estimate is finite, and when the report says "converged", the estimates are the ones that
   maximize the penalized likelihood, plus their group's shift if it's anchored.
5. A grade is the one that the scale gives the estimate beside it, so a higher estimate never gets
   a lower grade.
6. Every attempt counts once. A row that can't be understood stops the run, and is never skipped.
   Wherever ditto marks stand, every row is read as a row of its own, or the file is refused.
7. Posted grades move a whole group by one amount. Every difference, order, count and flag within it
   stays as it was.
8. A flagged route's posted grade never moves anyone.
9. A route that's listed among the hardest has the same grade as in its table, and carries the note
   about the penalty exactly when it's flagged there.
10. `--hardest` only adds lines. The rest of the report, and the exit code, are as without it.
11. Each group gets its own list of hardest routes, anchored or not.
12. Adding unnamed empty columns to a file never changes the report. Nor does respelling a name with
    ‘ or ’ for ', or with any run of spaces, tabs and line breaks for a space.
13. A group is called WEAKLY linked exactly when its attempts between unflagged climbers and
    unflagged routes fall into several parts. The warning changes nothing else.

## Other rules
- Spaces around a cell are dropped, and the two Unicode spellings of an accented letter are one.
  In a name, any kind of space is a plain one, and invisible characters are dropped, unless they
  attach to the character before them, as the joiners in Persian and emoji do. Apart from that
  and rule 12, names have to match exactly, so "Ann" and "ann" are two climbers.
- Case doesn't matter in a column's name or an outcome. A column's name is blank if it has only
  spaces and invisible characters.
- A climber and a route with the same name are unrelated.
- A file with no rows, a header that names any column twice, a blank climber, route or grade, and a
  scale with a repeated grade or a `from` that doesn't rise are refused.
- A quoted cell can't have spaces outside its quotes. A quote inside a cell, as in 6" crack, has to
  be doubled and the cell quoted, as a spreadsheet does.
- An empty line is skipped. A row of only spaces or commas is refused.
- A line break is an LF or a CR. A quoted cell that has one and no comma is accepted, except where
  it would hide a row:
  - The header runs on, after its needed columns, into a line that's a valid row by itself.
  - The cell is blank, as between a ditto mark that ends a line and one that starts the next, and a
    later cell isn't. Also, either a cell in its row starts with a comma, as between two more ditto
    marks, or the header has a line break in or after its last needed column.
- Estimates are rounded to two places before they're graded and ranked. Ties go by name.
- Names sort by code point, so capitals come first. A group is called after the climber whose name
  sorts first, and groups are printed in that order.
- A climber whose attempts are all set aside is in no part, even if they aren't flagged.
- A posted route and its grade are read as names, so "v3" isn't the scale's "V3". A route that's
  listed twice is refused even if its grades agree, and so is a blank grade.
- A margin that's exactly halfway between two hundredths is rounded up.
- In a name, a control character other than a tab or a line break is printed as U+FFFD.
