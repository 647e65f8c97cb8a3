// Picks a group's hardest routes, and gives each its place.
import ./ratings { Rating }

pub type Place = Int where it >= 1
pub data Entry { place: Place, route: Rating }

spec fn place_of(route: Rating, routes: [Rating]) -> Int {
  1 + routes.count(other => other.logits > route.logits)
}

// The routes are one group's, hardest first. A shift moves them all alike, so it changes no place.
pub fn of(routes: [Rating], last_place: Place) -> List<Entry> {
  proved require ratings.is_highest_first(routes)

  // The list is the top of the table, down to the last route whose place is in range.
  claim result.size <= routes.size
  claim every i, entry in result {
    entry.route == routes[i] and entry.place == place_of(routes[i], routes)
  }

  claim every i, route in routes { (i < result.size) == (place_of(route, routes) <= last_place) }

  // No route is left off for one that's no harder, and the list is never short.
  claim every entry in result {
    every i in result.size..routes.size { routes[i].logits < entry.route.logits }
  }

  claim result.size >= min(last_place, routes.size)

  var entries = List<Entry>()
  for i, route in routes {
    invariant entries.size == i

    // The places so far are right, so a route that ties can take the last one.
    invariant every j, entry in entries {
      entry.route == routes[j]
        and entry.place == place_of(routes[j], routes)
        and entry.place <= last_place
    }

    is_tied = i > 0 and route.logits == routes[i - 1].logits
    place = if is_tied { entries[i - 1].place } else { i + 1 }
    if place > last_place { break }

    entries.push(Entry { place, route })
  }

  entries
}
