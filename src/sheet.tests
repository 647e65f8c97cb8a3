// Reads the columns a and b, and returns the rows or else what's wrong.
fn read_pairs(text: Str) -> Text {
  var pairs = List<Text>()
  each_row(
    text,
    ["a", "b"],
    row => "{row.name("a")}={row.name("b")}",
    (_, pair) => { pairs.push(pair) },
  ) catch e {
    return e.message
  }

  pairs.join(" ")
}

table Blank        | typed: Str {
  empty            | ""
  space            | " "
  spaces           | "  "
  tab              | "\t"
  no_break_space   | "\u{a0}"
  zero_width_space | "\u{200b}"
  quoted           | `" "`
}

test "unnamed columns change nothing, and don't hide a repeated name" (added: List<(Blank, u8)>) {
  (third, expected) = each(("c", "1=2"), (" A", "line 1: two columns have the same name"))
  var names: List<Text> = ["a", "b", third], cells: List<Text> = ["1", "2", "3"]
  for (blank, position) in added {
    at = Int(position) % (names.size + 1)
    names.insert(at, blank.typed)
    cells.insert(at, blank.typed)
  }

  expect read_pairs("{names.join(",")}\n{cells.join(",")}") == expected
}

// Types a file a row to a line. Each bit of `dittos` puts a ditto mark in place of one cell.
fn typed_file(width: Int, line_count: Int, column: Int, mistyped_line: Int?, dittos: Int) -> Text {
  var text = ""
  for line in 1..=line_count {
    needed = if line == 1 { "outcome" } else if line == mistyped_line { "oops" } else { "ok" }
    for i in 0..width {
      is_ditto = ((dittos >> ((line - 1) * width + i)) & 1) == 1
      text += if is_ditto { `"` } else if i == column { needed } else { "{line}.{i}" }
      text += if i + 1 < width { "," } else { "\n" }
    }
  }

  text
}

fn parse_ok(row: Row) -> Size {
  if row.cell("outcome") != "ok" { fail row.invalid("it's mistyped") }
  row.line
}

test "wherever ditto marks stand, each row is read as its own, or the file is refused" {
  set_time_limit(120s)
  (width, line_count) = each((2, 5), (3, 4), (4, 3), (5, 3))
  column = each(0..width)
  mistyped_line: Int? = each(none, 2, 3)
  for dittos in 0..(1 << (width * line_count)) {
    text = typed_file(width, line_count, column, mistyped_line, dittos)
    var lines = List<Int>()
    each_row(text, ["outcome"], parse_ok, (_, line) => lines.push(line)) catch _ {
      expect dittos != 0 or mistyped_line is not none
      continue
    }

    expect (text, lines) == (text, List.filled_by(line_count - 1, i => i + 2))
  }
}

table NotePiece   | typed: Str {
  word            | "wet"
  space           | " "
  comma           | ","
  quote           | `""`
  line_feed       | "\n"
  carriage_return | "\r"
}

test "a note or its title is refused exactly when it has a line break and a comma" (
  pieces: List<NotePiece>,
) {
  (line, position) = (each(1..=3), each(0..=2))
  var rows: List<List<Text>> = [["a", "b"], ["1", "2"], ["3", "4"]]
  note = "\"{pieces.map(piece => piece.typed).join("")}\""
  for i, edit row in rows {
    row.insert(position, if i + 1 == line { note } else { "" })
  }

  answer = read_pairs(rows.map(row => row.join(",")).join("\n"))
  if pieces.has(:comma) and (pieces.has(:line_feed) or pieces.has(:carriage_return)) {
    expect answer.starts_with("line {line}: a cell holds both a line break and a comma")
  } else {
    expect answer == "1=2 3=4"
  }
}
