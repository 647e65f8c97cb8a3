// Works out how far a group has to move for its routes to line up with their posted grades, and
// which of them still don't.
import ./posted { Posted }
import ./ratings { Rating }
import ./scale { Level, Scale }

part proofs/anchoring

pub data Anchoring { anchor_count: Size, shift: Level }

spec fn is_anchor(route: Rating, posted: Posted) -> Bool {
  posted.grades.has(route.name) and route.tally.successes > 0 and route.tally.failures > 0
}

// True if `rounded` is a quarter of `exact`, to the nearest whole number, halves away from zero.
spec fn is_rounded_quarter(rounded: Int, exact: Int) -> Bool {
  if exact >= 0 { -2 < 4 * rounded - exact <= 2 } else { -2 <= 4 * rounded - exact < 2 }
}

spec fn holds_most(low: Int, high: Int, doubled: [i128]) -> Bool {
  2 * doubled.count(gap => 2 * low <= gap <= 2 * high) > doubled.size
}

// Returns none if none of the group's routes is an anchor.
pub fn of(routes: [Rating], posted: Posted, scale: Scale) -> Anchoring? {
  claim (result is none) == not routes.any(route => is_anchor(route, posted))
  claim if result is some(found) {
    found.anchor_count == routes.count(route => is_anchor(route, posted))
  }

  // The shift is the median gap, rounded once.
  claim if result is some(found) {
    ordered = twice_gaps(routes, posted, scale).sorted()
    half = ordered.size / 2
    is_rounded_quarter(
      found.shift.hundredths,
      if ordered.size % 2 == 1 { 2 * ordered[half] } else { ordered[half - 1] + ordered[half] },
    )
  }

  // A minority of wrong tags can't drag a group away: a range that holds most of the gaps holds the
  // shift too.
  claim every low: Int, high: Int {
    if result is some(found) and holds_most(low, high, twice_gaps(routes, posted, scale)) {
      low <= found.shift.hundredths <= high
    }
  }

  gaps = twice_gaps(routes, posted, scale).sorted()
  if gaps.is_empty() { return none }

  // For an odd count, these two are the same gap.
  four_medians = gaps[(gaps.size - 1) / 2] + gaps[gaps.size / 2]
  hundredths = four_medians.div_round(4, :half_up) else never
  prove every low: Int, high: Int {
    if holds_most(low, high, twice_gaps(routes, posted, scale)) { low <= hundredths <= high }
  } by {
    prove holds_most(low, high, gaps)  // Sorting changes no count.
    majority_holds_the_middle(gaps, low, high)
  }

  Anchoring { anchor_count: gaps.size, shift: Level { hundredths } }
}

// Returns each anchor's gap in hundredths, doubled to keep it whole.
fn twice_gaps(routes: [Rating], posted: Posted, scale: Scale) -> List<i128> {
  // Other claims call this function, so a slip here would change what they say.
  claim identical(result, routes.filter_map(route => twice_gap(route, posted, scale)))

  routes.filter_map(route => twice_gap(route, posted, scale))
}

fn twice_gap(route: Rating, posted: Posted, scale: Scale) -> i128? {
  claim (result is not none) == is_anchor(route, posted)
  claim if result is some(gap) and posted.grades.get(route.name) is some(at) {
    gap + 2 * route.logits.units == scale.twice_middle(at)
  }

  grade = try anchor_grade(route, posted)
  scale.twice_middle(grade) - 2 * i128(route.logits.units)
}

// Returns the route's posted grade, or none if it isn't an anchor.
fn anchor_grade(route: Rating, posted: Posted) -> Size? {
  if route.tally.flag() is none { posted.grades.get(route.name) } else { none }
}

pub type Disagreement = harder | easier

// Says which way an anchor is off its posted grade, if its margin can't explain that.
pub fn disagreement(route: Rating, shift: Level, posted: Posted, scale: Scale) -> Disagreement? {
  claim if not is_anchor(route, posted) { result is none }

  // A tag is disputed exactly when no difficulty within the margin has the posted grade.
  claim if is_anchor(route, posted)
      and posted.grades.get(route.name) is some(tag)
      and tag < scale.grades.size {
    printed = route.logits.units + shift.hundredths
    is_harder = tag + 1 < scale.grades.size
      and printed - route.margin.units >= scale.grades[tag + 1].from.units
    is_easier = printed + route.margin.units < scale.grades[tag].from.units
    (result == :harder) == is_harder and (result == :easier) == (is_easier and not is_harder)
  }

  grade = try anchor_grade(route, posted)
  easiest = scale.position(shift.plus(route.logits - route.margin))
  hardest = scale.position(shift.plus(route.logits + route.margin))
  if easiest is some(at) and at > grade { return :harder }
  if hardest is some(at) and at >= grade { none } else { :easier }
}

// No other posted grade moves the group: not a flagged route's, another group's or an untried
// one's.
pub proof fn only_anchors_move_a_group(routes: [Rating], one: Posted, other: Posted, scale: Scale) {
  require every route in routes {
    route.tally.flag() is not none or one.grades.get(route.name) == other.grades.get(route.name)
  }

  claim if of(routes, one, scale) returns first {
    if of(routes, other, scale) returns second { first == second }
  }

  same_gaps(routes, one, other, scale)
}
