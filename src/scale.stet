// The user's grade scale, which says at how many logits each grade begins.
import ./sheet

// An estimate as the report prints it. Grades and ranks come from this rounded value, so that
// rounding noise can't separate two equal records, or put a grade at odds with the number beside
// it.
pub type Logits = Decimal(2)

// An estimate once its group is shifted, or the shift itself. A grade may begin at any Logits, so
// these need a wider range.
pub data Level { hundredths: i128 }

pub Level is Shown {
  fn text(self) -> Text {
    (sign, size) = (if @hundredths < 0 { "-" } else { "" }, @hundredths.abs())
    "{sign}{size / 100}.{Int(size % 100).zero_pad(2)}"
  }
}

pub fn Level.plus(self, logits: Logits) -> Level {
  claim result.hundredths == @hundredths + logits.units

  Level { hundredths: @hundredths + logits.units }
}

pub data Grade { name: Text, from: Logits }

pub type Scale { pub readonly grades: List<Grade> }
  claim @grades.size > 0
  claim every j in 0..@grades.size {
    every i in 0..j { @grades[i].from < @grades[j].from }
  }

// Reads a scale with the columns grade and from, whose easiest grade comes first.
pub fn parse(text: Str) -> Scale {
  var grades = List<Grade>(), names = Set<Text>()
  sheet.each_row(text, ["grade", "from"], parse_grade, (row, grade) => {
    Grade { name, from } = grade
    if not names.add(name) { fail row.invalid("the grade {name} is listed twice") }
    if grades.last() is some(easier) and from <= easier.from {
      fail row.invalid("{name} must begin above {easier.name}, which begins at {easier.from}")
    }

    grades.push(grade)
  })

  Scale { grades }
}

fn parse_grade(row: sheet.Row) -> Grade {
  name = row.name("grade")
  from = Logits.read(row.cell("from"))
    else fail row.invalid("from must be a number with at most two decimal places")
  Grade { name, from }
}

// Returns the index of the grade that `level` falls in, or none if it's below the easiest.
pub fn Scale.position(self, level: Level) -> Int? {
  @grades.find_last_where(grade => grade.from.units <= level.hundredths)
}

pub fn Scale.label(self, level: Level) -> Text {
  // The label is the name of the grade whose range holds the estimate.
  claim every i, grade in @grades {
    if grade.from.units <= level.hundredths
        and (i == @grades.size - 1 or level.hundredths < @grades[i + 1].from.units) {
      result == grade.name
    }
  }

  claim if level.hundredths < @grades[0].from.units { result == "below {@grades[0].name}" }

  if @position(level) is some(i) { @grades[i].name } else { "below {@grades[0].name}" }
}

pub proof fn higher_estimate_never_gets_lower_grade(scale: Scale, low: Level, high: Level) {
  require low.hundredths <= high.hundredths

  claim (scale.position(low) else -1) <= (scale.position(high) else -1)
}

// The last grade has no upper end, and counts as being as wide as the one before. So it has no
// middle if it's the only one.
pub fn Scale.has_middles(self) -> Bool { @grades.size > 1 }

// Returns a grade's middle in hundredths, doubled to keep it whole.
pub fn Scale.twice_middle(self, position: Size) -> i128 {
  require @has_middles(), position < @grades.size

  spec from = @grades[position].from.units
  claim result
    == from
      + if position + 1 < @grades.size {
        @grades[position + 1].from.units
      } else {
        from + (from - @grades[position - 1].from.units)
      }

  measured = min(position, @grades.size - 2)
  width = i128(@grades[measured + 1].from.units) - @grades[measured].from.units
  2 * i128(@grades[position].from.units) + width
}
