// The grades that the setters posted, for some or all of the routes.
import ./attempts { Attempt }
import ./scale { Scale }
import ./sheet

// The grade is given by its position on the scale.
pub data Posting { route: Text, grade: Size }
pub Posting is Ordered

// The routes are kept in order of name, so that the order of the file's rows can't matter.
pub type Posted { pub readonly grades: Map<Text, Size> }

pub fn Posted.new(postings: [Posting]) -> Posted {
  Posted { grades: Map.of(postings.sorted(), posting => (posting.route, posting.grade)) }
}

pub proof fn shuffling_changes_nothing(postings: [Posting], shuffled: [Posting]) {
  require is_permutation(postings, shuffled)

  claim identical(Posted(postings), Posted(shuffled))
}

// Reads a file with the columns route and grade.
pub fn parse(text: Str, scale: Scale) -> Posted {
  var postings = List<Posting>(), routes = Set<Text>()
  sheet.each_row(
    text,
    ["route", "grade"],
    row => parse_posting(row, scale),
    (row, posting) => {
      if not routes.add(posting.route) {
        fail row.invalid("the route {posting.route} is listed twice")
      }

      postings.push(posting)
    },
  )

  Posted(postings)
}

fn parse_posting(row: sheet.Row, scale: Scale) -> Posting {
  route = row.name("route")
  name = row.name("grade")
  grade = scale.grades.find_where(each => each.name == name)
    else fail row.invalid("the grade {name} isn't on the scale")
  Posting { route, grade }
}

spec fn is_tried(route: Str, log: [Attempt]) -> Bool {
  any attempt in log { attempt.route == route }
}

// Returns the posted routes that aren't in the log, in order of name.
pub fn Posted.untried(self, log: [Attempt]) -> List<Text> {
  claim identical(result, @grades.keys().filter(route => not is_tried(route, log)))

  var tried = Set<Text>()
  for attempt in log { _ = tried.add(attempt.route) }
  proof filter_same(
    @grades.keys(),
    route => not tried.has(route),
    route => not is_tried(route, log),
  )
  @grades.keys().filter(route => not tried.has(route))
}

pub proof fn untried_ignores_order(posted: Posted, log: [Attempt], shuffled: [Attempt]) {
  require is_permutation(log, shuffled)

  claim identical(posted.untried(log), posted.untried(shuffled))

  filter_same(
    posted.grades.keys(),
    route => not is_tried(route, log),
    route => not is_tried(route, shuffled),
  )
}
