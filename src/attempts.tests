import csv
import ./sheet { problem_with }

const header = "climber,route,outcome\n"

test "each row is an attempt, even a repeated one" {
  fell = Attempt { climber: "Ann", route: "Roof", is_success: false }
  sent = Attempt { ..fell, is_success: true }
  expect parse("{header}Ann,Roof,failure\nAnn,Roof,failure\nAnn,Roof,success") == [fell, fell, sent]
}

test "reads a spreadsheet's export" {
  text = "\u{feff}Date, Outcome ,Route,Climber\r\n\r\n5 May, SUCCESS ,\"Up, up\", Ann \r\n"
  expect parse(text) == [Attempt { climber: "Ann", route: "Up, up", is_success: true }]
}

test "both spellings of an accented letter name one climber" {
  attempts = parse("{header}Zo\u{e9},Roof,success\nZoe\u{301},Roof,success\n")
  expect attempts[0] == attempts[1]
}

test "other names have to match exactly" {
  name = each("ann", "ANN", "An n", "Ann.", "\u{ff21}nn")
  expect parse("{header}{name},{name},success")
    == [Attempt { climber: name, route: name, is_success: true }]
}

test "any kind of space around a cell is dropped" {
  space = each(" ", "\t", "\u{a0}", "\u{3000}")
  expect parse("{header}{space}Ann{space},{space}Roof{space},{space}failure{space}")
    == [Attempt { climber: "Ann", route: "Roof", is_success: false }]
  expect problem_with(parse, "{header}{space},Roof,success") == "line 2: the climber is blank"
}

test "an outcome is never guessed" {
  outcome = each("", "s", "fail", "successful", "failure?", "no success", "0", "1", "true")
  expect problem_with(parse, "{header}Ann,Roof,{outcome}")
    == "line 2: the outcome must be success or failure, not \"{outcome}\""
}

test "a bad row is never skipped, wherever it is" {
  bad_row =
    each(",,", " ", "# a note", "Ann,Roof,", ",Roof,success", "Ann,Roof,success,", header.trim())
  (before, after) = (each(0..3), each(0..3))
  good_row = "Ann,Roof,success\n"
  text = "{header}{good_row.repeat(before)}{bad_row}\n{good_row.repeat(after)}"
  expect problem_with(parse, text).starts_with("line {before + 2}: ")
}

test "a header that names a column twice is refused" {
  text = "climber,route,outcome,{each("outcome", " Outcome")}\nAnn,Roof,success,failure"
  expect problem_with(parse, text) == "line 1: two columns have the same name"
}

test "a log that can't be understood is refused, with the place and the reason" {
  expect problem_with(parse, "") == "the header has no column named climber"
  expect problem_with(parse, "climber,route\nAnn,Roof\n")
    == "the header has no column named outcome"
  expect problem_with(parse, header) == "there are no rows below the header"
  expect problem_with(parse, "{header} ,Roof,success") == "line 2: the climber is blank"
  expect problem_with(parse, "{header}Ann,,success") == "line 2: the route is blank"
  expect problem_with(parse, "{header}Ann,Roof,success\n\nAnn,Roof,flash")
    == "line 4: the outcome must be success or failure, not \"flash\""
  expect problem_with(parse, "{header}Ann,\"Roof,success") == "line 2: a quote isn't closed"

  wrong_count = "line 2: a row has a different number of cells than the header"
  expect problem_with(parse, "{header}Ann,Roof") == wrong_count
  expect problem_with(parse, "{header}Ann,Roof,success,success") == wrong_count
}

test "what a spreadsheet writes reads back" (first: (u8, u8, Bool), rest: List<(u8, u8, Bool)>) {
  var writer = csv.Writer.for_programs(','), expected = List<Attempt>()
  for (climber, route, is_success) in [first] + rest {
    attempt = Attempt { climber: "\"{climber}\"", route: "wall, {route}", is_success }
    writer.write_row([
      attempt.climber,
      attempt.route,
      if is_success { "success" } else { "failure" },
    ])
    expected.push(attempt)
  }

  expect parse("{header}{writer.take_text()}") == expected
}

test "a damaged log is read or refused, and never panics" (position: u16, new_byte: u8?) {
  var bytes = copy "{header}\"A, B\",Roof,success\r\nZo\u{e9},Slab,failure\n".bytes
  index = Int(position) % bytes.size
  if new_byte is some(byte) { bytes[index] = byte } else { bytes.truncate(index) }
  _ = problem_with(parse, bytes.utf8_lossy())
}
