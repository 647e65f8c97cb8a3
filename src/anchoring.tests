import ./posted { Posting }
import ./scale { Logits }
import ./tallies { Tally }

// The middles are -1.5, -0.495, 0.505 and 1.495.
const scale_text = "grade,from\na,-2\nb,-1\nc,0.01\nd,1"

type Letter = a | b | c | d

// Anchors a group of routes, each of which has a difficulty and a posted grade.
fn shift_for(anchors: [(Logits, Letter)]) -> Text {
  var routes = List<Rating>(), postings = List<Posting>()
  for i, (logits, grade) in anchors {
    routes.push(Rating {
      name: "{i}",
      logits,
      margin: 1,
      tally: Tally { successes: 1, failures: 1 },
    })

    postings.push(Posting { route: "{i}", grade: Int(grade) })
  }

  grades = scale.parse(scale_text) catch e { panic("{e.message}") }
  anchoring = of(routes, Posted(postings), grades) else return "none"
  expect anchoring.anchor_count == anchors.size
  "{anchoring.shift}"
}

test "one anchor is moved to the middle of its grade" {
  expect shift_for([]) == "none"
  expect shift_for([(0.25, :a)]) == "-1.75"
  expect shift_for([(-1.5, :a)]) == "0.00"
}

test "the last grade is as wide as the one before" {
  expect shift_for([(0, :d)]) == "1.50"
  expect shift_for([(2, :d)]) == "-0.51"
}

test "the shift is the median gap, however far off the others are" {
  expect shift_for([(-50, :a), (0, :a), (-1, :a)]) == "-0.50"
  expect shift_for([(-50, :a), (9, :a), (0, :a), (-1, :a)]) == "-1.00"
}

test "a half is rounded away from zero" {
  expect shift_for([(0.48, :c)]) == "0.03" and shift_for([(0.53, :c)]) == "-0.03"
  expect shift_for([(-1.5, :a), (-1.51, :a)]) == "0.01"
  expect shift_for([(-1.5, :a), (-1.49, :a)]) == "-0.01"
}

// The gaps are 0 and 0.005, or 0 and -0.005. Rounding them first would give 0.01 or -0.01.
test "nothing is rounded before the median is" {
  expect shift_for([(-1.5, :a), (each(0.5, 0.51), :c)]) == "0.00"
}

test "a route that's flagged or unposted isn't an anchor" {
  tally = each(Tally { successes: 3 }, Tally { failures: 3 })
  routes = [
    Rating { name: "Roof", logits: 1, margin: 1, tally },
    Rating { name: "Slab", logits: 0, margin: 1, tally: Tally { successes: 1, failures: 1 } },
  ]
  expect of(routes, Posted([Posting { route: "Roof", grade: 0 }]), scale.parse(scale_text)) is none
}

// The route is shifted by 1, and has a margin of 0.25. The grade b runs from -1 to 0.
fn verdict(logits: Logits, grade: Letter = :b, failures: Size = 1) -> Disagreement? {
  route = Rating { name: "Roof", logits, margin: 0.25, tally: Tally { successes: 1, failures } }
  tags = Posted([Posting { route: "Roof", grade: Int(grade) }])
  grades = scale.parse(scale_text) catch e { panic("{e.message}") }
  disagreement(route, Level { hundredths: 100 }, tags, grades)
}

test "a route disagrees only if its whole margin is outside the posted grade" {
  expect verdict(-0.74) == :harder and verdict(-0.75) is none
  expect verdict(-2.26) == :easier and verdict(-2.25) is none
}

test "below the scale is easier than its first grade, and nothing is harder than its last" {
  expect verdict(-3.26, :a) == :easier and verdict(-3.25, :a) is none
  expect verdict(50, :d) is none
}

test "a flagged route never disagrees" { expect verdict(each(-50, 50), failures: 0) is none }
