// Ditto marks and other stray quotes, in all three kinds of file.
import ../attempts { Attempt }
import ../posted { read_posted }
import ../samples { Draw, log_of }
import ../scale

test "ditto marks don't swallow the rows between them" {
  text = """
    climber,route,outcome,notes
    Ann,Roof,success,wet holds
    Bo,Roof,failure,"
    Cy,Roof,failure,"
    Di,Roof,success,
    """
  expect problem_with(attempts.parse, text) == "line 3: {mend_the_cell}"
}

test "a quote in the header doesn't swallow the first row" {
  text = "climber,route,outcome,\"\nAnn,Roof,success,\"\nBo,Roof,failure,\n"
  expect problem_with(attempts.parse, text) == "line 1: {mend_the_cell}"
}

test "quotes that join every pair of lines don't make one wide header" {
  text = """
    date,climber,route,outcome,"notes
    6",Ann,Roof,failure,
    ,Bo,Roof,failure,"
    ",Cy,Roof,success,
    """
  expect problem_with(attempts.parse, text) == "line 1: {mend_the_quote}"
}

// No cell here holds both a line break and a comma.
test "ditto marks that end one line and start the next don't join two rows" {
  merged_to_fit = """
    climber,route,outcome,date,wall,setter
    Bo,Roof,success,",","
    ",",failure,6 Jan,Cave,"
    """
  expect problem_with(attempts.parse, merged_to_fit) == "line 2: {mend_the_quote}"

  widened_by_a_mistyped_row = """
    date,climber,route,outcome,"
    ",Ann,Roof,fail,
    ,Bo,Roof,failure,"
    ",Cy,Roof,success,
    """
  expect problem_with(attempts.parse, widened_by_a_mistyped_row) == "line 1: {mend_the_quote}"
}

test "a header that runs on into a valid row is refused, even if no later cell is blank" {
  text = """
    date,climber,route,outcome,"notes
    6",Ann,Roof,failure,
    6,Bo,Roof,failure,"wet
    7",Cy,Roof,success,
    """
  expect problem_with(attempts.parse, text) == "line 1: {mend_the_quote}"
}

test "joined rows are refused under a header that a mistyped row has widened to match" {
  text = """
    date,climber,route,outcome,"notes
    6",Ann,Roof,fail,
    ,Bo,Roof,failure,"
    ",Cy,Roof,success,
    """
  expect problem_with(attempts.parse, text) == "line 3: {mend_the_quote}"
}

test "ditto marks get the blame for the cells or the columns that they swallow" {
  swallowed_cells = "climber,route,outcome\n\nAnn,\",success\nBo,Roof,\""
  expect problem_with(attempts.parse, swallowed_cells) == "line 3: {mend_the_cell}"

  swallowed_column = "climber,route,\",outcome\nAnn,Roof,\",success"
  expect problem_with(attempts.parse, swallowed_column) == "line 1: {mend_the_cell}"
}

test "a column's name may be wrapped, and so may the notes under it" {
  text =
    "climber,route,outcome,\"date\nset\",wall,setter,notes\nAnn,Roof,success,\"6\nJan\",A,Jo,wet"
  expect attempts.parse(text) == [Attempt { climber: "Ann", route: "Roof", is_success: true }]
}

test "a note may run over several lines, even if it has outcomes" {
  var names: List<Text> = ["climber", "route", "outcome"]
  var cells: List<Text> = ["Ann", "Roof", "success"]
  position = each(0..=3)
  names.insert(position, "notes")
  cells.insert(
    position,
    each("wet\n\n", "crux:\nleft; right; heel; top", "failure\nfailure\nsuccess"),
  )
  var writer = csv.Writer.for_programs(',')
  writer.write_row(names)
  writer.write_row(cells)
  expect attempts.parse(writer.take_text())
    == [Attempt { climber: "Ann", route: "Roof", is_success: true }]
}

test "a note may run over several lines, unless it has a comma" {
  text = "route,grade,notes\nRoof,V1,\"crux:\nleft, right, heel\""
  expect problem_with(read_posted, text) == "line 2: {mend_the_cell}"
  expect read_posted(text.replace(", ", "; ")).grades == Map.of_pairs([("Roof", 1)])
}

table NotePiece   | typed: Str {
  word            | "wet"
  space           | " "
  comma           | ","
  quote           | `""`
  line_feed       | "\n"
  carriage_return | "\r"
}

test "a note or its title is refused exactly when it has a line break and a comma" (
  pieces: List<NotePiece>,
) {
  (line, position) = (each(1..=3), each(0..=2))
  var rows: List<List<Text>> = [["a", "b"], ["1", "2"], ["3", "4"]]
  note = "\"{pieces.map(piece => piece.typed).join("")}\""
  for i, edit row in rows {
    row.insert(position, if i + 1 == line { note } else { "" })
  }

  answer = read_pairs(rows.map(row => row.join(",")).join("\n"))
  if pieces.has(:comma) and (pieces.has(:line_feed) or pieces.has(:carriage_return)) {
    expect answer == "line {line}: {mend_the_cell}"
  } else {
    expect answer == "1=2 3=4"
  }
}

// What someone might type in a column that's ignored. A stray quote isn't paired within its cell.
table Note | typed: Str    | is_stray: Bool {
  empty    | ""            | false
  plain    | "wet holds"   | false
  quoted   | `"wet, cold"` | false
  ditto    | `"`           | true
  unclosed | `"big move`   | true
  inches   | `short by 6"` | true
}

test "a log that's typed a row to a line is read in full, or refused" (
  title: Note,
  first: (Draw, Note, Note),
  rest: List<(Draw, Note, Note)>,
) {
  (rows, position) = ([first] + rest.first_items(each(1, 2, 6)), each(0..=3))
  var names: List<Text> = ["climber", "route", "outcome", title.typed]
  names.insert(position, "date")
  var lines: List<Text> = [names.join(",")]
  for (draw, date, note) in rows {
    outcome = if draw.is_success { "success" } else { "failure" }
    var cells: List<Text> = [draw.climber.name, draw.route.name, outcome, note.typed]
    cells.insert(position, date.typed)
    lines.push(cells.join(","))
  }

  log = attempts.parse(lines.join(each("\n", "\r\n"))) catch _ {
    expect title.is_stray or rows.any(row => row.1.is_stray or row.2.is_stray)
    return
  }

  expect log == log_of(rows.map(row => row.0))
}

// Types each of three rows with every kind of note. `read_names` returns the first column.
fn expect_read_in_full_or_refused(
  header: Str,
  rows: [Str; 3],
  read_names: fn(Str) -> List<Text> fails Invalid,
) {
  notes = [each(Note.all), each(Note.all), each(Note.all)]
  var text = "{header},notes\n"
  for i, row in rows { text.add("{row},{notes[i].typed}\n") }
  names = read_names(text) catch _ {
    expect notes.any(note => note.is_stray)
    return
  }

  expect names == rows.map(row => Text(row.cut(',').0))
}

test "a scale that's typed a row to a line is read in full, or refused" {
  expect_read_in_full_or_refused("grade,from", ["V0,0", "V1,1", "V2,2"], text => {
    scale.parse(text).grades.map(grade => grade.name)
  })
}

test "posted grades that are typed a row to a line are read in full, or refused" {
  expect_read_in_full_or_refused("route,grade", ["R0,V1", "R1,V1", "R2,V1"], text => {
    read_posted(text).grades.keys()
  })
}

// Types a file a row to a line. Each bit of `dittos` puts a ditto mark in place of one cell.
fn typed_file(width: Int, line_count: Int, column: Int, mistyped_line: Int?, dittos: Int) -> Text {
  var text = ""
  for line in 1..=line_count {
    needed = if line == 1 { "outcome" } else if line == mistyped_line { "oops" } else { "ok" }
    for i in 0..width {
      is_ditto = ((dittos >> ((line - 1) * width + i)) & 1) == 1
      text += if is_ditto { `"` } else if i == column { needed } else { "{line}.{i}" }
      text += if i + 1 < width { "," } else { "\n" }
    }
  }

  text
}

fn parse_ok(row: Row) -> Size {
  if row.cell("outcome") != "ok" { fail row.invalid("it's mistyped") }
  row.line
}

test "wherever ditto marks stand, each row is read as its own, or the file is refused" {
  set_time_limit(120s)
  (width, line_count) = each((2, 5), (3, 4), (4, 3), (5, 3))
  column = each(0..width)
  mistyped_line: Int? = each(none, 2, 3)
  for dittos in 0..(1 << (width * line_count)) {
    text = typed_file(width, line_count, column, mistyped_line, dittos)
    var lines = List<Int>()
    each_row(text, ["outcome"], parse_ok, (_, line) => lines.push(line)) catch _ {
      expect dittos != 0 or mistyped_line is not none
      continue
    }

    expect (text, lines) == (text, List.filled_by(line_count - 1, i => i + 2))
  }
}
