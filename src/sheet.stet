// Reads the CSV files that staff keep by hand or export from a spreadsheet.
import csv
import unicode

// What's wrong with a file, in words for the person who has to mend it.
pub data Invalid { message: Text }

pub type Row { reader: read csv.Reader }

// Passes on each row below the header. It fails if a column is missing or there are no rows.
pub fn each_row(text: Str, columns: [Str], handle: fn(Row) fails Invalid) {
  {
    var reader = csv.named_reader(text, ',')
    reader.rename_columns(name => unicode.trim(name).lower_ascii())
    if columns.first_where(column => not reader.names.has(column)) is some(missing) {
      fail Invalid { message: "the header has no column named {missing}" }
    }

    if not reader.next() {
      fail Invalid { message: "there are no rows below the header" }
    }

    loop {
      handle(Row { reader })
      if not reader.next() { break }
    }
  } catch csv.ParseError(e) {
    fail Invalid { message: "line {e.line}: {e.kind.message()}" }
  }
}

// Returns a cell without the spaces around it. The column has to be one that `each_row` was given.
pub fn Row.cell(self, column: Str) -> Str {
  unicode.trim(@reader.get(column) else panic("each_row checked the header for this column"))
}

// Returns a cell that can't be blank. It's normalized, since keyboards differ in how they spell an
// accented letter, and that mustn't turn one climber into two.
pub fn Row.name(self, column: Str) -> Text {
  name = @cell(column)
  if name.is_empty() { fail @invalid("the {column} is blank") }
  unicode.nfc(name)
}

pub fn Row.invalid(self, problem: Str) -> Invalid {
  Invalid { message: "line {@reader.line}: {problem}" }
}
