// Picks a group's hardest routes, and gives each its place.
import ./ratings { Rating }

pub type Place = Int where it >= 1
pub data Entry { place: Place, route: Rating }

// The routes are one group's, hardest first. A shift moves them all alike, so it changes no place.
pub fn of(routes: [Rating], last_place: Place) -> List<Entry> {
  var entries = List<Entry>()
  for i, route in routes {
    is_tied = i > 0 and route.logits == routes[i - 1].logits
    place = if is_tied { entries[i - 1].place } else { i + 1 }
    if place > last_place { break }

    entries.push(Entry { place, route })
  }

  entries
}
