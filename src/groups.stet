// Splits a log into the groups of climbers and routes that its attempts link together.
import graph { UnionFind }
import ./attempts { Attempt, Side }

part proofs/groups

pub spec fn are_linked(a: Attempt, b: Attempt) -> Bool {
  a.climber == b.climber or a.route == b.route
}

// True if `subset` is taken from the log, and has no link to the rest of it.
pub spec fn stands_apart(subset: [Attempt], log: [Attempt]) -> Bool {
  every member in subset {
    log.has(member) and every other in log {
      if are_linked(member, other) { subset.has(other) }
    }
  }
}

pub spec fn is_inside_or_outside(group: [Attempt], subset: [Attempt]) -> Bool {
  every a in group {
    every b in group { subset.has(a) == subset.has(b) }
  }
}

// True if some of the log's attempts, but not all, have no link to the rest.
pub spec fn falls_apart(log: [Attempt]) -> Bool {
  any subset: List<Attempt> {
    stands_apart(subset, log) and not is_inside_or_outside(log, subset)
  }
}

// True if the first of `early`'s attempts comes before the first of `late`'s.
pub spec fn starts_before(early: [Attempt], late: [Attempt], log: [Attempt]) -> Bool {
  early.size > 0 and late.size > 0 and any j in 0..log.size {
    log[j] == late[0] and any i in 0..j { log[i] == early[0] }
  }
}

// Returns each group's attempts. The groups, and the attempts in each, keep the order of the log.
pub fn split(attempts: [Attempt]) -> List<List<Attempt>> {
  // No climber or route is in two groups.
  claim every j in 0..result.size {
    every i in 0..j {
      every a in result[i] {
        every b in result[j] { not are_linked(a, b) }
      }
    }
  }

  // Each group has some of the log's attempts, and all that are linked to them.
  claim every group in result { group.size > 0 and stands_apart(group, attempts) }

  // No group could be split further without breaking a link.
  claim every subset: List<Attempt> {
    if stands_apart(subset, attempts) {
      every group in result { is_inside_or_outside(group, subset) }
    }
  }

  claim (result.size > 1) == falls_apart(attempts)

  // No attempt is lost or repeated.
  claim every attempt in attempts {
    any group in result { group.has(attempt) }
  }

  claim every wanted: Attempt {
    result.sum(group => group.count_of(wanted)) == attempts.count_of(wanted)
  }

  // A group has its attempts as often as the log does, and in the same order.
  claim every group in result { group == attempts.filter(attempt => group.has(attempt)) }

  // The groups are in the order of their first attempts.
  claim every j in 0..result.size {
    every i in 0..j { starts_before(result[i], result[j], attempts) }
  }

  label_of = labels(attempts)
  var groups = Map<Size, List<Attempt>>()
  for i, attempt in attempts {
    invariant every label, group in groups {
      every member in group {
        any k in 0..i { attempts[k] == member and label_of[k] == label }
      }
    }

    invariant every wanted: Attempt {
      groups.values().sum(group => group.count_of(wanted)) == attempts[..i].count_of(wanted)
    }

    invariant every k in 0..i {
      groups.get(label_of[k]) is some(group) and group.has(attempts[k])
    }

    invariant every _, group in groups { group.size > 0 }
    invariant every label, group in groups {
      group == attempts[..i].filter(each => has_label(each, label, attempts, label_of))
    }

    invariant every later in 0..groups.size {
      every earlier in 0..later {
        starts_before(groups.values()[earlier], groups.values()[later], attempts)
      }
    }

    // An attempt has just one label, and if that's new, no earlier attempt has it.
    prove every label: Size {
      has_label(attempt, label, attempts, label_of) == (label == label_of[i])
    }

    prove if not groups.has(label_of[i]) {
      attempts[..i].filter(each => has_label(each, label_of[i], attempts, label_of)).size == 0
    }

    groups.get_or_insert(label_of[i], []).push(attempt)
  }

  prove every subset: List<Attempt> {
    if stands_apart(subset, attempts) {
      every i in 0..attempts.size {
        every j in 0..attempts.size {
          if label_of[i] == label_of[j] { subset.has(attempts[i]) == subset.has(attempts[j]) }
        }
      }
    }
  } by {
    prove keeps_links_together(attempts.map(attempt => Size(Int(subset.has(attempt)))), attempts)
  }

  proof several_groups_exactly_when_it_falls_apart(groups.values(), attempts)
  groups.values()
}

spec fn has_label(attempt: Attempt, label: Int, attempts: [Attempt], labels: [Size]) -> Bool {
  labels.size == attempts.size
    and any k in 0..attempts.size { attempts[k] == attempt and labels[k] == label }
}

// A list of labels, one for each attempt, stands for any way of dividing up the log.
spec fn keeps_links_together(labels: [Size], attempts: [Attempt]) -> Bool {
  labels.size == attempts.size and every i in 0..attempts.size {
    every j in 0..attempts.size {
      if are_linked(attempts[i], attempts[j]) { labels[i] == labels[j] }
    }
  }
}

// Gives two attempts the same label if a chain of shared climbers and routes leads between them.
fn labels(attempts: [Attempt]) -> List<Size> {
  claim keeps_links_together(result, attempts)

  // Attempts that share a label can't be parted without breaking a link.
  claim every other: List<Size> {
    if keeps_links_together(other, attempts) {
      every i in 0..attempts.size {
        every j in 0..attempts.size {
          if result[i] == result[j] { other[i] == other[j] }
        }
      }
    }
  }

  same_climber = first_with_same_name(attempts, :climber)
  same_route = first_with_same_name(attempts, :route)
  var sets = UnionFind.new()
  for i in 0..attempts.size {
    invariant every k in 0..i {
      sets.smallest_in_set(k) == sets.smallest_in_set(same_climber[k])
        and sets.smallest_in_set(k) == sets.smallest_in_set(same_route[k])
    }

    invariant every other: List<Size> {
      if keeps_links_together(other, attempts) {
        every k in 0..attempts.size { other[k] == other[sets.smallest_in_set(k)] }
      }
    }

    _ = sets.union(i, same_climber[i])
    _ = sets.union(i, same_route[i])
  }

  sets.labels(attempts.size)
}

// For each attempt, returns the position of the first one that has the same name on this side.
fn first_with_same_name(attempts: [Attempt], side: Side) -> List<Size> {
  claim result.size == attempts.size
  claim every i, at in result {
    at <= i and attempts[at].name(side) == attempts[i].name(side)
  }

  claim every i in 0..attempts.size {
    every j in 0..attempts.size {
      if attempts[i].name(side) == attempts[j].name(side) { result[i] == result[j] }
    }
  }

  var first = Map<Text, Size>(), positions = List<Size>()
  for i, attempt in attempts {
    invariant positions.size == i
    invariant every name, at in first { at < i and attempts[at].name(side) == name }
    invariant every k, at in positions { at <= k and first.get(attempts[k].name(side)) == at }

    positions.push(first.get_or_insert(attempt.name(side), i))
  }

  positions
}
