// Reads the CSV files that staff keep by hand or export from a spreadsheet.
import csv
import unicode
import ./spelling { looks_blank }

part sheet/dittos

// What's wrong with a file, in words for the person who has to mend it.
pub data Invalid { message: Text }

// `columns` are the header's cells, trimmed and in lower case.
pub type Row { columns: [Text], cells: [Text], line: Size }

type Header {
  columns: List<Text>,
  may_be_widened: Bool,  // Quotes may have joined a row to it, and so added to its columns.
}

// Passes on each row below the header, with what `parse` makes of it. It fails if a needed column
// is missing or there are no rows. `parse` is also tried on lines that may not be rows.
pub fn each_row<T: Owned>(
  text: Str,
  needed: [Str],
  parse: fn(Row) -> T fails Invalid,
  handle: fn(Row, T) fails Invalid,
) {
  var reader = csv.reader(text, ',')
  header = read_header(edit reader, needed, parse)
  if not advance(edit reader) {
    fail Invalid { message: "there are no rows below the header" }
  }

  loop {
    row = Row { columns: header.columns, cells: reader.row, line: reader.line }
    row.check_shape(header)
    handle(row, parse(row))
    if not advance(edit reader) { break }
  }
}

// Returns false at the end of the file.
fn advance(edit reader: csv.Reader) -> Bool {
  reader.next() catch e { fail invalid_line(e.line, "{e.kind.message()}") }
}

// csv.named_reader won't do, since it takes two columns whose names are only spaces for a repeat.
fn read_header<T: Owned>(
  edit reader: csv.Reader,
  needed: [Str],
  parse: fn(Row) -> T fails Invalid,
) -> Header {
  cells = if advance(edit reader) { reader.row } else { List<Text>() }
  columns = cells.map(cell => unicode.trim(cell).lower_ascii())
  row = Row { columns, cells, line: reader.line }

  // This comes first, so that ditto marks get the blame for a column that they swallow.
  refuse_break_and_comma(row)
  if has_repeat(columns) { fail row.invalid("two columns have the same name") }
  if needed.first_where(column => not columns.has(column)) is some(missing) {
    fail Invalid { message: "the header has no column named {missing}" }
  }

  // A line break in or after the last needed column may be the header's real end.
  last_needed =
    columns.find_last_where(column => needed.has(column)) else panic("the columns were just found")
  may_be_widened = cells[last_needed..].any(cell => has_line_break(cell))
  refuse_row_in_header(row, last_needed, parse)
  refuse_joined_lines(row, may_be_widened)
  Header { columns, may_be_widened }
}

fn has_repeat(columns: [Text]) -> Bool {
  named = columns.filter(column => not looks_blank(column))
  Set.of(named).size < named.size
}

// The cells are counted last, so that ditto marks get the blame for those that they swallow.
fn Row.check_shape(self, header: Header) {
  refuse_break_and_comma(self)
  refuse_joined_lines(self, header.may_be_widened)
  if @cells.size != header.columns.size {
    fail @invalid("a row has a different number of cells than the header")
  }
}

// Returns a cell without the spaces around it. The column has to be one that `each_row` was given.
pub fn Row.cell(self, column: Str) -> Str {
  position = @columns.find_where(each => each == column)
    else panic("each_row checked the header for this column")
  unicode.trim(@cells[position])
}

// Returns the name of a climber, a route or a grade, which can't be blank.
pub fn Row.name(self, column: Str) -> Text {
  name = spelling.normalize(@cell(column))
  if name.is_empty() { fail @invalid("the {column} is blank") }
  name
}

pub fn Row.invalid(self, problem: Str) -> Invalid { invalid_line(@line, problem) }

fn invalid_line(line: Size, problem: Str) -> Invalid {
  Invalid { message: "line {line}: {problem}" }
}
