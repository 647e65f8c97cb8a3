// Three guards against ditto marks (") and other stray quotes.
//
// CSV makes one cell of everything between two quotes, even if they're on different lines. The file
// is still valid, but has fewer rows than were typed. Each guard's comment shows a file that only
// that guard stops.
part of sheet

const line_breaks = ascii_set("\n\r")

const break_and_comma = "a cell holds both a line break and a comma: "
  + "write out any ditto marks, close any open quote, or take one of the two out of the cell"

const stray_quote =
  "a quote here isn't closed until a later row: close it, or write out any ditto marks"

fn has_line_break(cell: Str) -> Bool { cell.bytes.find_in(line_breaks) is not none }

// Stops a cell that has swallowed cells from another line. Here Cy's row would become Bo's note:
//
//     climber,route,outcome,notes
//     Bo,Roof,success,"
//     Cy,Roof,failure,"
//
// That can't always be told from an honest note with a line break and a comma, so both are refused.
fn refuse_break_and_comma(row: Row) {
  if row.cells.any(cell => has_line_break(cell) and cell.has(',')) {
    fail row.invalid(break_and_comma)
  }
}

// Stops a ditto mark that ends a line and one that starts the next. They have no comma between
// them, so they make a blank cell, which the rest of the second line follows. A note that's only a
// line break looks the same, and is allowed. What tells them apart is that joined lines have too
// many cells, so this only refuses them in the two cases where the count can't be trusted.
//
// More ditto marks may have merged some cells, as in ",", to leave just enough:
//
//     climber,route,outcome,date,wall,setter
//     Bo,Roof,success,",","
//     ",",failure,6 Jan,Cave,"
//
// Or the header may have been widened to match, here by a mistyped row:
//
//     date,climber,route,outcome,"notes
//     6",Ann,Roof,fail,
//     ,Bo,Roof,failure,"
//     ",Cy,Roof,success,
fn refuse_joined_lines(row: Row, header_may_be_widened: Bool) {
  joint = row.cells.find_where(cell => has_line_break(cell) and looks_blank(cell)) else return
  if row.cells[joint..].all(cell => looks_blank(cell)) { return }

  has_merged_cells = row.cells.any(cell => cell.trim().starts_with(","))
  if has_merged_cells or header_may_be_widened { fail row.invalid(stray_quote) }
}

// Stops a header that runs on into a line that's a valid row by itself. Here the lines would pair
// up into a header and a row of nine cells each, and only Bo's attempt would be read:
//
//     date,climber,route,outcome,"notes
//     6",Ann,Roof,failure,
//     6,Bo,Roof,failure,"wet
//     7",Cy,Roof,success,
fn refuse_row_in_header<T: Owned>(
  header: Row,
  last_needed: Int,
  parse: fn(Row) -> T fails Invalid,
) {
  // The cell with the line break ends the real header and starts the row. Both need every column
  // up to `last_needed`, so that many cells have to come before that cell, and that many after it.
  for start in last_needed..header.cells.size - last_needed {
    if not has_line_break(header.cells[start]) { continue }
    _ = parse(Row { ..header, cells: header.cells[start..] }) catch _ { continue }
    fail header.invalid(stray_quote)
  }
}
