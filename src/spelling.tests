import ./sheet

// Returns the name that a cell is read as, or none if it's refused as blank.
fn read_name(cell: Str) -> Text? {
  var names = List<Text>()
  text = "name,notes\n\"{cell}\","
  sheet.each_row(text, ["name"], row => row.name("name"), (_, name) => names.push(name)) catch e {
    expect e.message == "line 2: the name is blank"
    return none
  }

  names[0]
}

// A piece of a name, and what a person sees of it.
table Piece        | typed: Str | seen: Str {
  letter           | "e"        | "e"
  hebrew           | "\u{5e9}"  | "\u{5e9}"
  accent           | "\u{301}"  | "\u{301}"
  apostrophe       | "'"        | "'"
  opening_quote    | "\u{2018}" | "'"
  closing_quote    | "\u{2019}" | "'"
  space            | " "        | " "
  tab              | "\t"       | " "
  line_feed        | "\n"       | " "
  carriage_return  | "\r"       | " "
  no_break_space   | "\u{a0}"   | " "
  narrow_space     | "\u{202f}" | " "
  wide_space       | "\u{3000}" | " "
  direction_mark   | "\u{200e}" | ""
  embedding        | "\u{202a}" | ""
  isolate          | "\u{2069}" | ""
  zero_width_space | "\u{200b}" | ""
  word_joiner      | "\u{2060}" | ""
  soft_hyphen      | "\u{ad}"   | ""
  byte_order_mark  | "\u{feff}" | ""
  filler           | "\u{3164}" | ""
}

test "a name is what a person sees of it, and is blank if that's nothing" (pieces: List<Piece>) {
  name = read_name(pieces.map(piece => piece.typed).join(""))
  seen = pieces.map(piece => piece.seen).join("").words().list().join(" ")
  if seen.is_blank() { expect name is none } else { expect name == unicode.nfc(seen) }
}

// U+0600 makes one grapheme with a space that follows it, but not with a tab.
test "an invisible character doesn't break a run of spaces" {
  (before, space) = (each("A", "\u{600}"), each(" ", "\t", "\r\n"))
  invisible = each("\u{200b}", "\u{200d}", "\u{fe0f}")
  expect read_name("{before}{space}{invisible}{space}B") == "{before} B"
}

test "other lookalikes stay apart" {
  lookalike = each("`", "\u{b4}", "\u{2bc}", "\u{2032}", "\u{201d}", "\u{b}", "\u{c}", "\u{2028}")
  expect read_name("A{lookalike}B") == "A{lookalike}B"
}

test "no space or invisible character makes a name, or changes one by coming before it" {
  for code in 0..=0xe0fff {
    c = Char.of(u32(code)) else continue
    if c.is_space() or unicode.is_default_ignorable(c) {
      expect read_name("{c}") is none and read_name("{c} {c}") is none
      expect read_name("{c}Ann") == "Ann"
    }
  }
}

test "a mark that changes how a letter or an emoji is drawn is kept" {
  persian = "\u{639}\u{644}\u{6cc}\u{200c}\u{631}\u{636}\u{627}"
  woman_climbing = "\u{1f9d7}\u{200d}\u{2640}\u{fe0f}"
  flag_of_wales = "\u{1f3f4}\u{e0067}\u{e0062}\u{e0077}\u{e006c}\u{e0073}\u{e007f}"
  name = each(persian, woman_climbing, flag_of_wales)
  expect read_name(name) == name
}
