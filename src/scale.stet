// The user's grade scale, which says at how many logits each grade begins.
import ./sheet

// An estimate as the report prints it. Grades and ranks come from this rounded value, so that
// rounding noise can't separate two equal records, or put a grade at odds with the number beside
// it.
pub type Logits = Decimal(2)

pub data Grade { name: Text, from: Logits }

pub type Scale { pub readonly grades: List<Grade> }
  claim @grades.size > 0
  claim every j in 0..@grades.size {
    every i in 0..j { @grades[i].from < @grades[j].from }
  }

// Reads a scale with the columns grade and from, whose easiest grade comes first.
pub fn parse(text: Str) -> Scale {
  var grades = List<Grade>(), names = Set<Text>()
  sheet.each_row(text, ["grade", "from"], parse_grade, (row, grade) => {
    Grade { name, from } = grade
    if not names.add(name) { fail row.invalid("the grade {name} is listed twice") }
    if grades.last() is some(easier) and from <= easier.from {
      fail row.invalid("{name} must begin above {easier.name}, which begins at {easier.from}")
    }

    grades.push(grade)
  })

  Scale { grades }
}

fn parse_grade(row: sheet.Row) -> Grade {
  name = row.name("grade")
  from = Logits.read(row.cell("from"))
    else fail row.invalid("from must be a number with at most two decimal places")
  Grade { name, from }
}

// Returns the index of the grade that `logits` falls in, or none if it's below the easiest.
fn Scale.position(self, logits: Logits) -> Int? {
  @grades.find_last_where(grade => grade.from <= logits)
}

pub fn Scale.label(self, logits: Logits) -> Text {
  // The label is the name of the grade whose range holds the estimate.
  claim every i, grade in @grades {
    if grade.from <= logits and (i == @grades.size - 1 or logits < @grades[i + 1].from) {
      result == grade.name
    }
  }

  claim if logits < @grades[0].from { result == "below {@grades[0].name}" }

  if @position(logits) is some(i) { @grades[i].name } else { "below {@grades[0].name}" }
}

pub proof fn higher_estimate_never_gets_lower_grade(scale: Scale, low: Logits, high: Logits) {
  require low <= high

  claim (scale.position(low) else -1) <= (scale.position(high) else -1)
}
