// Splits a log into the groups of climbers and routes that its attempts link together.
import graph { UnionFind }
import ./attempts { Attempt, Side }

// Returns each group's attempts. The groups, and the attempts in each, keep the order of the log.
pub fn split(attempts: [Attempt]) -> List<List<Attempt>> {
  var groups = Map<Size, List<Attempt>>()
  for i, label in labels(attempts) { groups.get_or_insert(label, []).push(attempts[i]) }
  groups.values()
}

// Gives two attempts the same label if a chain of shared climbers and routes leads between them.
fn labels(attempts: [Attempt]) -> List<Size> {
  same_climber = first_with_same_name(attempts, :climber)
  same_route = first_with_same_name(attempts, :route)
  var sets = UnionFind.new()
  for i in 0..attempts.size {
    _ = sets.union(i, same_climber[i])
    _ = sets.union(i, same_route[i])
  }

  sets.labels(attempts.size)
}

// For each attempt, returns the position of the first one that has the same name on this side.
fn first_with_same_name(attempts: [Attempt], side: Side) -> List<Size> {
  var first = Map<Text, Size>(), positions = List<Size>()
  for i, attempt in attempts { positions.push(first.get_or_insert(attempt.name(side), i)) }
  positions
}
