# Notes

## Open questions
- **Should grades be anchored to routes whose grade is known?** Attempts only show differences, and
  the spec gives no anchor. So 0 logits is the average of a group's climbers and routes, and the
  scale says which grade that is. Every group is printed on that one scale, under a warning that
  grades can't be compared between groups.
- **Should more be flagged than the spec lists?** A mixed record can owe its grade mostly to the
  penalty too. Say that Bo always gets up a route and Cy never does, and otherwise both only try
  routes that everyone gets up or nobody does. Nothing in the log limits the gap between them, so a
  weaker penalty moves them several grades. Their outcomes are mixed, so neither is flagged.
- **Should a header be allowed to repeat a column that's ignored?** An export with two "Notes"
  columns is refused, and has to be edited first. Only a repeat of a needed column is ambiguous.

## What must always hold
1. Shuffling the log never changes the report.
2. Climbers and routes share a group exactly when a chain of attempts links them. Nobody is ranked
   against, or affected by, another group.
3. A climber or a route is flagged exactly when all of its attempts ended the same way.
4. Every estimate is finite, and when the report says "converged", the estimates are the ones that
   maximize the penalized likelihood.
5. A grade is the one that the scale gives the estimate beside it, so a higher estimate never gets
   a lower grade.
6. Every attempt counts once. A row that can't be understood stops the run, and is never skipped.

## Other rules
- Spaces around a cell are dropped, and the two Unicode spellings of an accented letter are one.
  In a name, any kind of space is a plain one, and invisible characters are dropped, unless they
  attach to the character before them, as the joiners in Persian and emoji do. Otherwise names have
  to match exactly, so "Ann" and "ann" are two climbers.
- Case doesn't matter in a column's name or an outcome.
- A climber and a route with the same name are unrelated.
- A file with no rows, a header that names any column twice, a blank name, and a scale with a
  repeated grade or a `from` that doesn't rise are refused.
- A quoted cell can't have spaces outside its quotes. A quote inside a cell, as in 6" crack, has to
  be doubled and the cell quoted, as a spreadsheet does.
- An empty line is skipped. A row of only spaces or commas is refused.
- A quoted cell may run over several lines, but not over several rows, as it does between two ditto
  marks ("). It's refused if two of its lines are valid rows by themselves, or if it joins one to
  the header.
- Estimates are rounded to two places before they're graded and ranked. Ties go by name.
- Names sort by code point, so capitals come first. A group is called after the climber whose name
  sorts first, and groups are printed in that order.
- A control character in a name is printed as U+FFFD.
