import random

test "the groups are the loops, and come in the order that routes go through them" (seed: u64) {
  var rng = random.new(seed)
  count = 1 + rng.below(12)
  exits = List.filled_by(count, _ => List.filled_by(rng.below(4), _ => Size(rng.below(count))))
  skipped = List.filled_by(rng.below(3), _ => Size(rng.below(count)))
  groups = order_of(Graph(0, exits), skipped)
  found = List.filled_by(count, start => Graph(start, exits).search_without(skipped).arrivals)
  for node in 0..count {
    expect groups.count(group => group.has(node)) == if found[0][node] is none { 0 } else { 1 }
    here = groups.find_where(group => group.has(node)) else continue
    for at, group in groups {
      for other in group {
        if at <= here { expect (found[node][other] is not none) == (at == here) }
      }
    }
  }
}
