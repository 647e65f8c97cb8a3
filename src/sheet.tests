// The tests of ditto marks are in sheet/dittos.tests.

// The two refusals of ditto marks. They're written out so that they check the code's wording.
pub const mend_the_cell = "a cell holds both a line break and a comma: "
  + "write out any ditto marks, close any open quote, or take one of the two out of the cell"

pub const mend_the_quote =
  "a quote here isn't closed until a later row: close it, or write out any ditto marks"

// Returns the message with which a parser refuses a whole file.
pub fn problem_with<T: Owned>(parse: fn(Str) -> T fails Invalid, text: Str) -> Text {
  _ = parse(text) catch e { return e.message }
  "no problem"
}

// Reads the columns a and b, and returns the rows or else what's wrong.
fn read_pairs(text: Str) -> Text {
  var pairs = List<Text>()
  each_row(
    text,
    ["a", "b"],
    row => "{row.name("a")}={row.name("b")}",
    (_, pair) => { pairs.push(pair) },
  ) catch e {
    return e.message
  }

  pairs.join(" ")
}

table Blank        | typed: Str {
  empty            | ""
  space            | " "
  spaces           | "  "
  tab              | "\t"
  no_break_space   | "\u{a0}"
  zero_width_space | "\u{200b}"
  quoted           | `" "`
}

test "unnamed columns change nothing, and don't hide a repeated name" (added: List<(Blank, u8)>) {
  (third, expected) = each(("c", "1=2"), (" A", "line 1: two columns have the same name"))
  var names: List<Text> = ["a", "b", third], cells: List<Text> = ["1", "2", "3"]
  for (blank, position) in added {
    at = Int(position) % (names.size + 1)
    names.insert(at, blank.typed)
    cells.insert(at, blank.typed)
  }

  expect read_pairs("{names.join(",")}\n{cells.join(",")}") == expected
}
