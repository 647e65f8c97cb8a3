// Works out how far a group has to move for its routes to line up with their posted grades.
import ./posted { Posted }
import ./ratings { Rating }
import ./scale { Level, Scale }

pub data Anchoring { anchor_count: Size, shift: Level }

// Returns none if none of the group's routes is an anchor.
pub fn of(routes: [Rating], posted: Posted, scale: Scale) -> Anchoring? {
  gaps = routes.filter_map(route => twice_gap(route, posted, scale)).sorted()
  if gaps.is_empty() { return none }

  // For an odd count, these two are the same gap.
  four_medians = gaps[(gaps.size - 1) / 2] + gaps[gaps.size / 2]
  hundredths = four_medians.div_round(4, :half_up) else never
  Anchoring { anchor_count: gaps.size, shift: Level { hundredths } }
}

// Returns the gap in hundredths, doubled to keep it whole, or none if the route isn't an anchor.
fn twice_gap(route: Rating, posted: Posted, scale: Scale) -> i128? {
  if route.tally.flag() is not none { return none }

  grade = try posted.grades.get(route.name)
  scale.twice_middle(grade) - 2 * i128(route.logits.units)
}
