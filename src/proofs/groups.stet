// A lemma about how many groups a log has.
part of groups

proof fn several_groups_exactly_when_it_falls_apart(groups: [List<Attempt>], log: [Attempt]) {
  require every group in groups { group.size > 0 and stands_apart(group, log) }
  require every attempt in log {
    any group in groups { group.has(attempt) }
  }

  require if groups.size > 1 { not groups[0].has(groups[1][0]) }
  require every subset: List<Attempt> {
    if stands_apart(subset, log) {
      every group in groups { is_inside_or_outside(group, subset) }
    }
  }

  claim (groups.size > 1) == falls_apart(log)

  prove if groups.size > 1 {
    stands_apart(groups[0], log) and not is_inside_or_outside(log, groups[0])
  }
}
