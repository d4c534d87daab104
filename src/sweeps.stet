// The order in which flood.stet leaves a graph's nodes. Any order gives the same answer, but a good
// one keeps the lanes together, so that each node is left only a few times.
import ./graph { Graph }
import ./lists { are_below }
import ./search { has_no_loose_ends }

// Groups the nodes that can all reach each other, without going on from any of `skipped`. No group
// leads back to an earlier one, so each can be finished in turn. A group lists its nodes three
// times: toward the node where it's entered, away from that, and back the way that it came.
pub fn of(graph: Graph, skipped: [Size]) -> List<List<Size>> {
  proved require every node in skipped { node < graph.exits.size }
  claim never panics
  claim terminates
  claim are_below(result, graph.exits.size)

  var exits = copy graph.exits
  for node in skipped { exits[node].clear() }
  var is_open = List.filled(exits.size, true)
  outward = postorder(exits, graph.opening, edit is_open).reversed()

  // This is Kosaraju's search, back through the nodes that the first one reached.
  entrances = lists.inverted(exits, exits.size)
  var is_left = is_open.map(flag => not flag), groups = List<List<Size>>()
  var group_of: List<Size?> = List.filled(exits.size, none)
  for start in outward {
    invariant every group in group_of {
      if group is some(number) { number < groups.size }
    }

    if not is_left[start] { continue }
    inward = postorder(entrances, start, edit is_left)
    for node in inward { group_of[node] = groups.size }
    groups.push(inward)
  }

  for node in outward + outward.reversed() {
    if group_of[node] is some(group) and groups[group].size > 1 { groups[group].push(node) }
  }

  groups
}

data Visit { node: Size, is_finish: Bool = false }

// Searches depth first through the open nodes, and closes them. Lists them as it finishes them.
fn postorder(exits: [List<Size>], start: Size, edit is_open: List<Bool>) -> List<Size> {
  proved require has_no_loose_ends(exits), start < exits.size, is_open.size == exits.size
  claim never panics
  claim terminates
  claim is_open.size == exits.size and every node in result { node < exits.size }

  var finished = List<Size>(), stack: List<Visit> = [Visit { node: start }]
  loop {
    invariant every visit in stack { visit.node < exits.size }
    decreases (is_open.count(flag => flag), stack.size)

    Visit { node, is_finish } = stack.pop() else break
    if is_finish {
      finished.push(node)
    } else if is_open[node] {
      is_open[node] = false
      stack.push(Visit { node, is_finish: true })
      for next in reverse exits[node] { stack.push(Visit { node: next }) }
    }
  }

  finished
}
