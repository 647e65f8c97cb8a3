// Reads the CSV files that staff keep by hand or export from a spreadsheet.
import csv
import unicode
import ./spelling { looks_blank }

// What's wrong with a file, in words for the person who has to mend it.
pub data Invalid { message: Text }

const line_breaks = ascii_set("\n\r")

const break_and_comma = "a cell holds both a line break and a comma: "
  + "write out any ditto marks, close any open quote, or take one of the two out of the cell"

const stray_quote =
  "a quote here isn't closed until a later row: close it, or write out any ditto marks"

pub type Row { names: [Text], cells: [Text], line: Size }

// Passes on each row below the header, with what `parse` makes of it. It fails if a column is
// missing or there are no rows. `parse` is also tried on lines that may not be rows.
pub fn each_row<T: Owned>(
  text: Str,
  columns: [Str],
  parse: fn(Row) -> T fails Invalid,
  handle: fn(Row, T) fails Invalid,
) {
  {
    // csv.named_reader would take two names that are only spaces for a repeat.
    var reader = csv.reader(text, ',')
    titles = if reader.next() { reader.row } else { List<Text>() }
    names = titles.map(title => unicode.trim(title).lower_ascii())
    header = Row { names, cells: titles, line: reader.line }
    if header.has_break_and_comma() { fail header.invalid(break_and_comma) }
    if repeats_a_name(names) {
      fail csv.ParseError { line: header.line, kind: :duplicate_column }
    }

    if columns.first_where(column => not names.has(column)) is some(missing) {
      fail Invalid { message: "the header has no column named {missing}" }
    }

    // A line break after the needed columns may be the header's real end, with a row joined on.
    last_needed =
      names.find_last_where(name => columns.has(name)) else panic("the columns were just found")
    may_be_widened = titles[last_needed..].any(title => has_line_break(title))
    if header.ends_with_row(last_needed, parse) or header.is_joined_by_dittos(may_be_widened) {
      fail header.invalid(stray_quote)
    }

    if not reader.next() {
      fail Invalid { message: "there are no rows below the header" }
    }

    loop {
      row = Row { names, cells: reader.row, line: reader.line }
      if row.has_break_and_comma() { fail row.invalid(break_and_comma) }
      if row.is_joined_by_dittos(may_be_widened) { fail row.invalid(stray_quote) }
      if row.cells.size != names.size {
        fail csv.ParseError { line: row.line, kind: :wrong_cell_count }
      }

      handle(row, parse(row))
      if not reader.next() { break }
    }
  } catch csv.ParseError(e) {
    fail Invalid { message: "line {e.line}: {e.kind.message()}" }
  }
}

fn repeats_a_name(names: [Text]) -> Bool {
  not_blank = names.filter(name => not looks_blank(name))
  Set.of(not_blank).size < not_blank.size
}

fn has_line_break(cell: Str) -> Bool { cell.bytes.find_in(line_breaks) is not none }

// Two stray quotes, such as ditto marks, make one cell of all the rows between them. That's valid
// CSV, and can't always be told from a note.
fn Row.has_break_and_comma(self) -> Bool {
  @cells.any(cell => has_line_break(cell) and cell.has(','))
}

// A ditto mark that ends a line and one that starts the next have no comma between them. The row
// that they make has too many cells, unless the header was widened in the same way, or more ditto
// marks have merged some cells, as in ",".
fn Row.is_joined_by_dittos(self, header_may_be_widened: Bool) -> Bool {
  joint = @cells.find_where(cell => has_line_break(cell) and looks_blank(cell)) else return false
  @cells[joint..].any(cell => not looks_blank(cell))
    and (header_may_be_widened or @cells.any(cell => cell.trim().starts_with(",")))
}

// True if the header goes on, after its needed columns, to a line that's a valid row by itself.
fn Row.ends_with_row<T: Owned>(self, last_needed: Int, parse: fn(Row) -> T fails Invalid) -> Bool {
  for i in last_needed..@cells.size - last_needed {
    if not has_line_break(@cells[i]) { continue }
    _ = parse(Row { names: @names, cells: @cells[i..], line: @line }) catch _ { continue }
    return true
  }

  false
}

// Returns a cell without the spaces around it. The column has to be one that `each_row` was given.
pub fn Row.cell(self, column: Str) -> Str {
  position = @names.find_where(name => name == column)
    else panic("each_row checked the header for this column")
  unicode.trim(@cells[position])
}

// Returns the name of a climber, a route or a grade, which can't be blank.
pub fn Row.name(self, column: Str) -> Text {
  name = spelling.normalize(@cell(column))
  if name.is_empty() { fail @invalid("the {column} is blank") }
  name
}

pub fn Row.invalid(self, problem: Str) -> Invalid { Invalid { message: "line {@line}: {problem}" } }
