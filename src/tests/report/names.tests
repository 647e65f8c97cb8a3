// How names with odd spellings and characters come out in the report.
import random
import /src/attempts
import /src/report { read_groups, report_on }
import /src/samples { Draw, fell, sent }

// Spells each apostrophe and space in a file in one of the ways that staff do.
fn respell(file: Str, edit rng: random.Rng) -> Text {
  apostrophes = ["'", "\u{2018}", "\u{2019}"]
  spaces = [" ", "  ", "\t", "\n", "\r", " \r\n", "\u{a0}\u{200b} "]
  var text = ""
  for c in file.chars {
    match c {
      '\'' => text.add(apostrophes[rng.below(apostrophes.size)])
      ' ' => text.add(spaces[rng.below(spaces.size)])
      else => text.push_char(c)
    }
  }

  text
}

test "respelling climbers, routes and grades never changes the report" (
  first: Draw,
  rest: List<Draw>,
  seed: u64,
) {
  var log = "climber,route,outcome\n", rng = random.new(seed)
  for draw in [first] + rest {
    outcome = if draw.is_success { "success" } else { "failure" }
    log += "\"Jo O'{draw.climber.name}\",\"Kids' {draw.route.name}\",{outcome}\n"
  }

  grades = "\"kids' one\",-1\n\"kids' two\",0"
  tags = "\"Kids' a\",\"kids' two\"\n\"Kids' old wall\",\"kids' one\""
  respelled = report_on(
    attempts.parse(respell(log, edit rng)),
    posted_rows: respell(tags, edit rng),
    last_place: 2,
    scale_rows: respell(grades, edit rng),
  )
  expect respelled
    == report_on(attempts.parse(log), posted_rows: tags, last_place: 2, scale_rows: grades)
}

test "a name that was pasted with an invisible mark isn't a second climber" {
  log = attempts.parse("climber,route,outcome\nAnn,Roof,success\nAnn\u{200e},Roof,failure\n")
  expect report_on(log).text == report_on([sent("Ann", "Roof"), fell("Ann", "Roof")]).text
}

test "a name can't start a line of its own, or control the terminal" {
  text = report_on([sent("A\n\u{1b}[2J", "B\n\u{1b}[2J")]).text
  expect not text.contains("\u{1b}")
  expect text.contains("== A\u{fffd}\u{fffd}[2J's group")
  expect text.contains("\nA\u{fffd}\u{fffd}[2J ") and text.contains("\nB\u{fffd}\u{fffd}[2J ")
  expect text.lines().size == report_on([sent("A", "B")]).text.lines().size
}

test "odd characters are printed among the hardest routes as they are in the tables" {
  (odd, shown) = each(
    ("\n", " "),
    ("\u{b}", "\u{fffd}"),
    ("\u{1b}", "\u{fffd}"),
    ("\u{200e}", ""),
    ("\u{61c}", ""),
  )
  log = attempts.parse("climber,route,outcome\n\"A{odd}a\",\"R{odd}r\",failure\nBo,Slab,failure")
  text = report_on(log, last_place: 1, scale_rows: "\"G{odd}g\",0").text
  expect read_groups(text)[0].routes[1].starts_with("R{shown}r G{shown}g ")
  expect text.contains("\nHardest routes in A{shown}a's group:\n  1. R{shown}r (G{shown}g), ")
}
