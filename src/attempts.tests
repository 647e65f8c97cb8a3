import csv
import ./samples { Draw, Note, log_of, mend_the_cell, mend_the_quote }

const header = "climber,route,outcome\n"

fn problem_with(text: Str) -> Text {
  _ = parse(text) catch e { return e.message }
  "no problem"
}

test "each row is an attempt, even a repeated one" {
  fell = Attempt { climber: "Ann", route: "Roof", is_success: false }
  sent = Attempt { ..fell, is_success: true }
  expect parse("{header}Ann,Roof,failure\nAnn,Roof,failure\nAnn,Roof,success") == [fell, fell, sent]
}

test "reads a spreadsheet's export" {
  text = "\u{feff}Date, Outcome ,Route,Climber\r\n\r\n5 May, SUCCESS ,\"Up, up\", Ann \r\n"
  expect parse(text) == [Attempt { climber: "Ann", route: "Up, up", is_success: true }]
}

test "both spellings of an accented letter name one climber" {
  attempts = parse("{header}Zo\u{e9},Roof,success\nZoe\u{301},Roof,success\n")
  expect attempts[0] == attempts[1]
}

test "other names have to match exactly" {
  name = each("ann", "ANN", "An n", "Ann.", "\u{ff21}nn")
  expect parse("{header}{name},{name},success")
    == [Attempt { climber: name, route: name, is_success: true }]
}

test "any kind of space around a cell is dropped" {
  space = each(" ", "\t", "\u{a0}", "\u{3000}")
  expect parse("{header}{space}Ann{space},{space}Roof{space},{space}failure{space}")
    == [Attempt { climber: "Ann", route: "Roof", is_success: false }]
  expect problem_with("{header}{space},Roof,success") == "line 2: the climber is blank"
}

test "an outcome is never guessed" {
  outcome = each("", "s", "fail", "successful", "failure?", "no success", "0", "1", "true")
  expect problem_with("{header}Ann,Roof,{outcome}")
    == "line 2: the outcome must be success or failure, not \"{outcome}\""
}

test "a bad row is never skipped, wherever it is" {
  bad_row =
    each(",,", " ", "# a note", "Ann,Roof,", ",Roof,success", "Ann,Roof,success,", header.trim())
  (before, after) = (each(0..3), each(0..3))
  good_row = "Ann,Roof,success\n"
  text = "{header}{good_row.repeat(before)}{bad_row}\n{good_row.repeat(after)}"
  expect problem_with(text).starts_with("line {before + 2}: ")
}

test "ditto marks don't swallow the rows between them" {
  text = """
    climber,route,outcome,notes
    Ann,Roof,success,wet holds
    Bo,Roof,failure,"
    Cy,Roof,failure,"
    Di,Roof,success,
    """
  expect problem_with(text) == "line 3: {mend_the_cell}"
}

test "a quote in the header doesn't swallow the first row" {
  expect problem_with("climber,route,outcome,\"\nAnn,Roof,success,\"\nBo,Roof,failure,\n")
    == "line 1: {mend_the_cell}"
}

test "quotes that join every pair of lines don't make one wide header" {
  text = """
    date,climber,route,outcome,"notes
    6",Ann,Roof,failure,
    ,Bo,Roof,failure,"
    ",Cy,Roof,success,
    """
  expect problem_with(text) == "line 1: {mend_the_quote}"
}

// No cell here holds both a line break and a comma.
test "ditto marks that end one line and start the next don't join two rows" {
  merged_to_fit = """
    climber,route,outcome,date,wall,setter
    Bo,Roof,success,",","
    ",",failure,6 Jan,Cave,"
    """
  expect problem_with(merged_to_fit) == "line 2: {mend_the_quote}"

  widened_by_a_mistyped_row = """
    date,climber,route,outcome,"
    ",Ann,Roof,fail,
    ,Bo,Roof,failure,"
    ",Cy,Roof,success,
    """
  expect problem_with(widened_by_a_mistyped_row) == "line 1: {mend_the_quote}"
}

test "ditto marks get the blame for the cells or the columns that they swallow" {
  expect problem_with("{header}\nAnn,\",success\nBo,Roof,\"") == "line 3: {mend_the_cell}"
  expect problem_with("climber,route,\",outcome\nAnn,Roof,\",success") == "line 1: {mend_the_cell}"
}

test "a column's name may be wrapped, and so may the notes under it" {
  text =
    "climber,route,outcome,\"date\nset\",wall,setter,notes\nAnn,Roof,success,\"6\nJan\",A,Jo,wet"
  expect parse(text) == [Attempt { climber: "Ann", route: "Roof", is_success: true }]
}

test "a log that's typed a row to a line is read in full, or refused" (
  title: Note,
  first: (Draw, Note, Note),
  rest: List<(Draw, Note, Note)>,
) {
  (rows, position) = ([first] + rest.first_items(each(1, 2, 6)), each(0..=3))
  var names: List<Text> = ["climber", "route", "outcome", title.typed]
  names.insert(position, "date")
  var lines: List<Text> = [names.join(",")]
  for (draw, date, note) in rows {
    outcome = if draw.is_success { "success" } else { "failure" }
    var cells: List<Text> = [draw.climber.name, draw.route.name, outcome, note.typed]
    cells.insert(position, date.typed)
    lines.push(cells.join(","))
  }

  attempts = parse(lines.join(each("\n", "\r\n"))) catch _ {
    expect title.is_stray or rows.any(row => row.1.is_stray or row.2.is_stray)
    return
  }

  expect attempts == log_of(rows.map(row => row.0))
}

test "a note may run over several lines, even if it has outcomes" {
  var names: List<Text> = ["climber", "route", "outcome"]
  var cells: List<Text> = ["Ann", "Roof", "success"]
  position = each(0..=3)
  names.insert(position, "notes")
  cells.insert(
    position,
    each("wet\n\n", "crux:\nleft; right; heel; top", "failure\nfailure\nsuccess"),
  )
  var writer = csv.Writer.for_programs(',')
  writer.write_row(names)
  writer.write_row(cells)
  expect parse(writer.take_text()) == [Attempt { climber: "Ann", route: "Roof", is_success: true }]
}

test "a header that names a column twice is refused" {
  expect problem_with(
    "climber,route,outcome,{each("outcome", " Outcome")}\nAnn,Roof,success,failure"
  ) == "line 1: two columns have the same name"
}

test "a log that can't be understood is refused, with the place and the reason" {
  expect problem_with("") == "the header has no column named climber"
  expect problem_with("climber,route\nAnn,Roof\n") == "the header has no column named outcome"
  expect problem_with(header) == "there are no rows below the header"
  expect problem_with("{header} ,Roof,success") == "line 2: the climber is blank"
  expect problem_with("{header}Ann,,success") == "line 2: the route is blank"
  expect problem_with("{header}Ann,Roof,success\n\nAnn,Roof,flash")
    == "line 4: the outcome must be success or failure, not \"flash\""
  expect problem_with("{header}Ann,\"Roof,success") == "line 2: a quote isn't closed"
  expect problem_with("{header}Ann,Roof").starts_with("line 2: ")
  expect problem_with("{header}Ann,Roof,success,success").starts_with("line 2: ")
}

test "what a spreadsheet writes reads back" (first: (u8, u8, Bool), rest: List<(u8, u8, Bool)>) {
  var writer = csv.Writer.for_programs(','), expected = List<Attempt>()
  for (climber, route, is_success) in [first] + rest {
    attempt = Attempt { climber: "\"{climber}\"", route: "wall, {route}", is_success }
    writer.write_row([
      attempt.climber,
      attempt.route,
      if is_success { "success" } else { "failure" },
    ])
    expected.push(attempt)
  }

  expect parse("{header}{writer.take_text()}") == expected
}

test "a damaged log is read or refused, and never panics" (position: u16, new_byte: u8?) {
  var bytes = copy "{header}\"A, B\",Roof,success\r\nZo\u{e9},Slab,failure\n".bytes
  index = Int(position) % bytes.size
  if new_byte is some(byte) { bytes[index] = byte } else { bytes.truncate(index) }
  _ = problem_with(bytes.utf8_lossy())
}
