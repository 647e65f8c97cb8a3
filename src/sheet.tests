// Returns the name that a cell is read as, or none if it's refused as blank.
fn read_name(cell: Str) -> Text? {
  var names = List<Text>()
  text = "name,notes\n\"{cell}\","
  each_row(text, ["name"], row => row.name("name"), (_, name) => names.push(name)) catch e {
    expect e.message == "line 2: the name is blank"
    return none
  }

  names[0]
}

// A piece of a name, and what a person sees of it.
table Piece        | typed: Str | seen: Str {
  letter           | "e"        | "e"
  hebrew           | "\u{5e9}"  | "\u{5e9}"
  accent           | "\u{301}"  | "\u{301}"
  apostrophe       | "'"        | "'"
  opening_quote    | "\u{2018}" | "'"
  closing_quote    | "\u{2019}" | "'"
  space            | " "        | " "
  tab              | "\t"       | " "
  line_feed        | "\n"       | " "
  carriage_return  | "\r"       | " "
  no_break_space   | "\u{a0}"   | " "
  narrow_space     | "\u{202f}" | " "
  wide_space       | "\u{3000}" | " "
  direction_mark   | "\u{200e}" | ""
  embedding        | "\u{202a}" | ""
  isolate          | "\u{2069}" | ""
  zero_width_space | "\u{200b}" | ""
  word_joiner      | "\u{2060}" | ""
  soft_hyphen      | "\u{ad}"   | ""
  byte_order_mark  | "\u{feff}" | ""
  filler           | "\u{3164}" | ""
}

test "a name is what a person sees of it, and is blank if that's nothing" (pieces: List<Piece>) {
  name = read_name(pieces.map(piece => piece.typed).join(""))
  seen = pieces.map(piece => piece.seen).join("").words().list().join(" ")
  if seen.is_blank() { expect name is none } else { expect name == unicode.nfc(seen) }
}

// U+0600 makes one grapheme with a space that follows it, but not with a tab.
test "an invisible character doesn't break a run of spaces" {
  (before, space) = (each("A", "\u{600}"), each(" ", "\t", "\r\n"))
  invisible = each("\u{200b}", "\u{200d}", "\u{fe0f}")
  expect read_name("{before}{space}{invisible}{space}B") == "{before} B"
}

test "other lookalikes stay apart" {
  lookalike = each("`", "\u{b4}", "\u{2bc}", "\u{2032}", "\u{201d}", "\u{b}", "\u{c}", "\u{2028}")
  expect read_name("A{lookalike}B") == "A{lookalike}B"
}

test "no space or invisible character makes a name, or changes one by coming before it" {
  for code in 0..=0xe0fff {
    c = Char.of(u32(code)) else continue
    if c.is_space() or unicode.is_default_ignorable(c) {
      expect read_name("{c}") is none and read_name("{c} {c}") is none
      expect read_name("{c}Ann") == "Ann"
    }
  }
}

test "a mark that changes how a letter or an emoji is drawn is kept" {
  persian = "\u{639}\u{644}\u{6cc}\u{200c}\u{631}\u{636}\u{627}"
  woman_climbing = "\u{1f9d7}\u{200d}\u{2640}\u{fe0f}"
  flag_of_wales = "\u{1f3f4}\u{e0067}\u{e0062}\u{e0077}\u{e006c}\u{e0073}\u{e007f}"
  name = each(persian, woman_climbing, flag_of_wales)
  expect read_name(name) == name
}

// Reads the columns a and b, and returns the rows or else what's wrong.
fn read_pairs(text: Str) -> Text {
  var pairs = List<Text>()
  each_row(
    text,
    ["a", "b"],
    row => "{row.name("a")}={row.name("b")}",
    (_, pair) => { pairs.push(pair) },
  ) catch e {
    return e.message
  }

  pairs.join(" ")
}

table Blank        | typed: Str {
  empty            | ""
  space            | " "
  spaces           | "  "
  tab              | "\t"
  no_break_space   | "\u{a0}"
  zero_width_space | "\u{200b}"
  quoted           | `" "`
}

test "unnamed columns change nothing, and don't hide a repeated name" (added: List<(Blank, u8)>) {
  (third, expected) = each(("c", "1=2"), (" A", "line 1: two columns have the same name"))
  var names: List<Text> = ["a", "b", third], cells: List<Text> = ["1", "2", "3"]
  for (blank, position) in added {
    at = Int(position) % (names.size + 1)
    names.insert(at, blank.typed)
    cells.insert(at, blank.typed)
  }

  expect read_pairs("{names.join(",")}\n{cells.join(",")}") == expected
}

// Types a file a row to a line. Each bit of `dittos` puts a ditto mark in place of one cell.
fn typed_file(width: Int, line_count: Int, column: Int, mistyped_line: Int?, dittos: Int) -> Text {
  var text = ""
  for line in 1..=line_count {
    needed = if line == 1 { "outcome" } else if line == mistyped_line { "oops" } else { "ok" }
    for i in 0..width {
      is_ditto = ((dittos >> ((line - 1) * width + i)) & 1) == 1
      text += if is_ditto { `"` } else if i == column { needed } else { "{line}.{i}" }
      text += if i + 1 < width { "," } else { "\n" }
    }
  }

  text
}

fn parse_ok(row: Row) -> Size {
  if row.cell("outcome") != "ok" { fail row.invalid("it's mistyped") }
  row.line
}

test "wherever ditto marks stand, each row is read as its own, or the file is refused" {
  set_time_limit(120s)
  (width, line_count) = each((2, 5), (3, 4), (4, 3), (5, 3))
  column = each(0..width)
  mistyped_line: Int? = each(none, 2, 3)
  for dittos in 0..(1 << (width * line_count)) {
    text = typed_file(width, line_count, column, mistyped_line, dittos)
    var lines = List<Int>()
    each_row(text, ["outcome"], parse_ok, (_, line) => lines.push(line)) catch _ {
      expect dittos != 0 or mistyped_line is not none
      continue
    }

    expect (text, lines) == (text, List.filled_by(line_count - 1, i => i + 2))
  }
}

table NotePiece   | typed: Str {
  word            | "wet"
  space           | " "
  comma           | ","
  quote           | `""`
  line_feed       | "\n"
  carriage_return | "\r"
}

test "a note or its title is refused exactly when it has a line break and a comma" (
  pieces: List<NotePiece>,
) {
  (line, position) = (each(1..=3), each(0..=2))
  var rows: List<List<Text>> = [["a", "b"], ["1", "2"], ["3", "4"]]
  note = "\"{pieces.map(piece => piece.typed).join("")}\""
  for i, edit row in rows {
    row.insert(position, if i + 1 == line { note } else { "" })
  }

  answer = read_pairs(rows.map(row => row.join(",")).join("\n"))
  if pieces.has(:comma) and (pieces.has(:line_feed) or pieces.has(:carriage_return)) {
    expect answer.starts_with("line {line}: a cell holds both a line break and a comma")
  } else {
    expect answer == "1=2 3=4"
  }
}
