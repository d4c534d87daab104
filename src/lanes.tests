import random { Rng }

fn random_nodes(edit rng: Rng, most: Int, node_count: Size) -> List<Size> {
  List.filled_by(rng.below(most + 1), _ => Size(rng.below(node_count)))
}

test "each lane answers as a search of its own does" (seed: u64) {
  var rng = random.new(seed)
  count = 1 + rng.below(20)
  graph = Graph(0, List.filled_by(count, _ => random_nodes(edit rng, 4, count)))
  (skipped, goals) = (random_nodes(edit rng, 2, count), random_nodes(edit rng, 3, count))
  for group_count in [0, 1, 63, 64, 65, 130] {
    groups = List.filled_by(group_count, _ => random_nodes(edit rng, 3, count))
    expect can_skip_each(graph, skipped, groups, goals) == groups.map(group => {
      found = graph.search_without(skipped + group)
      goals.any(goal => found.arrivals[goal] is not none)
    })
  }
}
