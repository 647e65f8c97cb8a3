// Reads the CSV files that staff keep by hand or export from a spreadsheet.
import csv
import unicode

// What's wrong with a file, in words for the person who has to mend it.
pub data Invalid { message: Text }

const stray_quote = "a quote here isn't closed until a later row"

pub type Row { names: [Text], cells: [Text], line: Size }

// Passes on each row below the header, with what `parse` makes of it. It fails if a column is
// missing or there are no rows. `parse` is also tried on lines that may not be rows.
pub fn each_row<T: Owned>(
  text: Str,
  columns: [Str],
  parse: fn(Row) -> T fails Invalid,
  handle: fn(Row, T) fails Invalid,
) {
  {
    // csv.named_reader would take two names that are only spaces for a repeat.
    var reader = csv.reader(text, ',')
    titles = if reader.next() { reader.row } else { List<Text>() }
    names = titles.map(title => unicode.trim(title).lower_ascii())
    header = Row { names, cells: titles, line: reader.line }
    if repeats_a_name(names) {
      fail csv.ParseError { line: header.line, kind: :duplicate_column }
    }

    if columns.first_where(column => not names.has(column)) is some(missing) {
      fail Invalid { message: "the header has no column named {missing}" }
    }

    // A stray quote in the header can add to its columns, so its size says nothing of a row's.
    last_needed =
      names.find_last_where(name => columns.has(name)) else panic("the columns were just found")
    if header.count_joined_rows(parse, min_cells: last_needed + 1) > 0 {
      fail header.invalid(stray_quote)
    }

    if not reader.next() {
      fail Invalid { message: "there are no rows below the header" }
    }

    loop {
      row = Row { names, cells: reader.row, line: reader.line }
      if row.cells.size != names.size {
        fail csv.ParseError { line: row.line, kind: :wrong_cell_count }
      }

      if row.count_joined_rows(parse, min_cells: row.cells.size) > 1 {
        fail row.invalid(stray_quote)
      }

      handle(row, parse(row))
      if not reader.next() { break }
    }
  } catch csv.ParseError(e) {
    fail Invalid { message: "line {e.line}: {e.kind.message()}" }
  }
}

fn repeats_a_name(names: [Text]) -> Bool {
  not_blank = names.filter(name => not unicode.trim(as_seen(name)).is_empty())
  Set.of(not_blank).size < not_blank.size
}

// Two stray quotes, such as ditto marks, make one cell of all the rows between them, and that's
// valid CSV. It differs from a note of several lines in that its lines are rows in their own right.
fn Row.count_joined_rows<T: Owned>(self, parse: fn(Row) -> T fails Invalid, min_cells: Int) -> Int {
  if not @cells.any(cell => cell.has('\n')) { return 0 }

  @cells_by_line().count(cells => {
    if cells.size < min_cells { return false }
    _ = parse(Row { names: @names, cells, line: @line }) catch _ { return false }
    true
  })
}

// Returns the cells on each of the row's lines, taking quotes that span lines as ordinary text.
fn Row.cells_by_line(self) -> List<List<Text>> {
  var lines: List<List<Text>> = [[]]
  for cell in @cells {
    if not cell.has('\n') {
      lines[lines.size - 1].push(cell)
      continue
    }

    quoted = "\"{cell}\""
    for i, line in quoted.lines() {
      if i > 0 { lines.push([]) }
      for piece in line.split(',') { lines[lines.size - 1].push(piece) }
    }
  }

  lines
}

// Returns a cell without the spaces around it. The column has to be one that `each_row` was given.
pub fn Row.cell(self, column: Str) -> Str {
  position = @names.find_where(name => name == column)
    else panic("each_row checked the header for this column")
  unicode.trim(@cells[position])
}

// Returns a cell that can't be blank. It's normalized, since keyboards differ in how they spell an
// accented letter, pasted text brings invisible marks, and neither may turn one climber into two.
pub fn Row.name(self, column: Str) -> Text {
  name = unicode.nfc(unicode.trim(as_seen(@cell(column))))
  if name.is_empty() { fail @invalid("the {column} is blank") }
  name
}

// Drops invisible characters, and makes every kind of space a plain one. It goes by graphemes, to
// keep a mark that changes how the character before it is drawn, as in Persian or an emoji.
fn as_seen(text: Str) -> Text {
  if text.is_ascii() { return text }

  var seen = ""
  for grapheme in unicode.graphemes(text) {
    var follows_visible = false
    for c in grapheme.chars {
      if unicode.category(c) == :space_separator {
        seen.push(' ')
      } else if follows_visible or not unicode.is_default_ignorable(c) {
        seen.push_char(c)
        follows_visible = true
      }
    }
  }

  seen
}

pub fn Row.invalid(self, problem: Str) -> Invalid { Invalid { message: "line {@line}: {problem}" } }
