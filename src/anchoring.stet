// Works out how far a group has to move for its routes to line up with their posted grades, and
// which of them still don't.
import ./posted { Posted }
import ./ratings { Rating }
import ./scale { Level, Scale }

pub data Anchoring { anchor_count: Size, shift: Level }

// Returns none if none of the group's routes is an anchor.
pub fn of(routes: [Rating], posted: Posted, scale: Scale) -> Anchoring? {
  gaps = routes.filter_map(route => twice_gap(route, posted, scale)).sorted()
  if gaps.is_empty() { return none }

  // For an odd count, these two are the same gap.
  four_medians = gaps[(gaps.size - 1) / 2] + gaps[gaps.size / 2]
  hundredths = four_medians.div_round(4, :half_up) else never
  Anchoring { anchor_count: gaps.size, shift: Level { hundredths } }
}

// Returns the gap in hundredths, doubled to keep it whole, or none if the route isn't an anchor.
fn twice_gap(route: Rating, posted: Posted, scale: Scale) -> i128? {
  grade = try anchor_grade(route, posted)
  scale.twice_middle(grade) - 2 * i128(route.logits.units)
}

// Returns the route's posted grade, or none if it isn't an anchor.
fn anchor_grade(route: Rating, posted: Posted) -> Size? {
  if route.tally.flag() is none { posted.grades.get(route.name) } else { none }
}

pub type Disagreement = harder | easier

// Says which way an anchor is off its posted grade, if its margin can't explain that.
pub fn disagreement(route: Rating, shift: Level, posted: Posted, scale: Scale) -> Disagreement? {
  grade = try anchor_grade(route, posted)
  easiest = scale.position(shift.plus(route.logits - route.margin))
  hardest = scale.position(shift.plus(route.logits + route.margin))
  if easiest is some(at) and at > grade { return :harder }
  if hardest is some(at) and at >= grade { none } else { :easier }
}
