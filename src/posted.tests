import random
import ./samples { sent }
import ./sheet { problem_with }

const header = "route,grade\n"

pub fn read_posted(text: Str) -> Posted {
  parse(text, scale.parse("grade,from\nV0,-1\nV1,0\n\u{c9},1"))
}

test "reads a spreadsheet's export, and its names as they're seen" {
  text = "\u{feff}Grade,Setter, ROUTE\r\n\r\n V1 ,Jo,\"Up, up\"\r\nE\u{301},Jo, Roof\u{200e}\r\n"
  expect read_posted(text).grades == Map.of_pairs([("Roof", 2), ("Up, up", 1)])
}

test "a grade that isn't on the scale is refused" {
  grade = each("V2", "v1", "V", "below V0", "-")
  expect problem_with(read_posted, "{header}Roof,V0\nSlab,{grade}")
    == "line 3: the grade {grade} isn't on the scale"
}

test "a route that's listed twice is refused, even with the same grade" {
  (route, grade) = (each("Roof", " Roof ", "Roof\u{200b}"), each("V0", "V1"))
  expect problem_with(read_posted, "{header}Roof,V0\nSlab,V1\n{route},{grade}")
    == "line 4: the route Roof is listed twice"
}

test "what's refused in the other files is refused here" {
  expect problem_with(read_posted, header) == "there are no rows below the header"
  expect problem_with(read_posted, "route\nRoof") == "the header has no column named grade"
  expect problem_with(read_posted, "route,grade,x,X\nRoof,V0,,")
    == "line 1: two columns have the same name"
  expect problem_with(read_posted, "{header},V0") == "line 2: the route is blank"
  expect problem_with(read_posted, "{header}Roof, ") == "line 2: the grade is blank"
}

test "untried routes come in order of name, however the file is ordered" (seed: u64) {
  var rows: List<Text> = ["roof,V0", "Roof,V0", "Slab,V1", "Ann,V1", "Zed,V0"]
  var rng = random.new(seed)
  rng.shuffle(edit rows)
  log = [sent("Ann", "Roof"), sent("Ann", "Arete")]
  expect read_posted(header + rows.join("\n")).untried(log) == ["Ann", "Slab", "Zed", "roof"]
}
