import ./sheet { problem_with }

const header = "grade,from\n"

fn level(logits: Logits) -> Level { Level { hundredths: logits.units } }

test "a grade runs from its own start up to the next one's" {
  scale = parse("grade,from\n6a,-1.5\n6b,0\n6c,+0.25\n")
  expect scale.label(level(-1.51)) == "below 6a"
  expect scale.label(level(-1.5)) == "6a"
  expect scale.label(level(-0.01)) == "6a"
  expect scale.label(level(0)) == "6b"
  expect scale.label(level(0.25)) == "6c"
  expect scale.label(level(1000)) == "6c"
}

test "a scale that's ambiguous or empty is refused" {
  expect problem_with(parse, header) == "there are no rows below the header"
  expect problem_with(parse, "{header},0") == "line 2: the grade is blank"
  expect problem_with(parse, "{header}V0,0\nV0,1") == "line 3: the grade V0 is listed twice"
  expect problem_with(parse, "{header}V0,1\nV1,{each("1", "0.5")}")
    == "line 3: V1 must begin above V0, which begins at 1.00"
}

test "a start that isn't a plain number is refused" {
  expect problem_with(
    parse,
    "{header}V0,{each("", "easy", "nan", "inf", "0.125", "99999999999999999999")}",
  ) == "line 2: from must be a number with at most two decimal places"
}

test "a grade is checked against more than its neighbor or the first" {
  expect problem_with(parse, "{header}V0,0\nV1,1\nV0,2") == "line 4: the grade V0 is listed twice"
  expect problem_with(parse, "{header}V0,0\nV1,2\nV2,1")
    == "line 4: V2 must begin above V1, which begins at 2.00"
}

test "a scale that rises is read as it was written" (first: i16, rises: List<u8>) {
  var expected: List<Grade> = [Grade { name: "G0", from: Logits.units(first) }]
  for i, rise in rises {
    from = expected[i].from + Logits.units(Int(rise) + 1)
    expected.push(Grade { name: "G{i + 1}", from })
  }

  rows = expected.map(grade => "{grade.from},{grade.name}\n")
  expect parse("from,grade\n{rows.join("")}").grades == expected
}

test "a level is printed as logits are" (logits: Logits) {
  expect "{level(logits)}" == "{logits}"
  for units in -101..=101 {
    expect "{level(Logits.units(units))}" == "{Logits.units(units)}"
  }
}
