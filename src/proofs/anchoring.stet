// Lemmas about the anchors' gaps and their median.
part of anchoring

proof fn same_gaps(routes: [Rating], one: Posted, other: Posted, scale: Scale) {
  require every route in routes { anchor_grade(route, one) == anchor_grade(route, other) }

  claim if twice_gaps(routes, one, scale) returns these {
    if twice_gaps(routes, other, scale) returns those { identical(these, those) }
  }

  if routes.size > 0 { same_gaps(routes[..routes.size - 1], one, other, scale) }
}

proof fn majority_holds_the_middle(sorted: [i128], low: Int, high: Int) {
  require sorted.is_sorted(), holds_most(low, high, sorted)

  claim 2 * low <= sorted[(sorted.size - 1) / 2] and sorted[sorted.size / 2] <= 2 * high

  spec (first, second) = ((sorted.size + 1) / 2, sorted.size / 2)

  // If a middle gap were outside the range, so would be the whole half of the list beyond it.
  count_join(sorted[..first], sorted[first..], gap => 2 * low <= gap <= 2 * high)

  // The same goes for the upper of the two middle gaps.
  count_join(sorted[..second], sorted[second..], gap => 2 * low <= gap <= 2 * high)
}
