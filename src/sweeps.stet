// The order in which flood.stet leaves a graph's nodes. Any order gives the same answer, but a good
// one keeps the lanes together, so that each node is left only a few times.
import ./graph { Graph }
import ./lists { are_below }
import ./search { has_no_loose_ends }
import ./steps { Steps }

// ## The order

// Groups the nodes that can all reach each other, without going on from any of `skipped`. No group
// leads back to an earlier one, so each can be finished in turn.
//
// One pass carries lanes all along a path that runs in its direction, but only a step along one
// that runs against it. No direction suits every path in a loop, so a loop lists its nodes in
// three:
// - inward, for the paths that lead around to the node where the loop is entered
// - outward, for those that lead on from there
// - backward, for those that retrace the outward ones, as in a corridor that can be walked both
//   ways
pub fn order_of(graph: Graph, skipped: [Size]) -> List<List<Size>> {
  proved require every node in skipped { node < graph.exits.size }
  claim never panics
  claim terminates
  claim are_below(result, graph.exits.size)

  var exits = copy graph.exits
  for node in skipped { exits[node].clear() }
  var is_open = List.filled(exits.size, true)
  backward = postorder(exits, graph.opening, edit is_open)
  outward = backward.reversed()

  // This is Kosaraju's search, back through the nodes that the first one reached. It finds each
  // group in its inward order.
  entrances = lists.inverted(exits, exits.size)
  var is_left = is_open.map(flag => not flag), groups = List<List<Size>>()
  var group_of: List<Size?> = List.filled(exits.size, none)
  for start in outward {
    invariant every group in group_of {
      if group is some(number) { number < groups.size }
    }

    if not is_left[start] { continue }
    inward = postorder(entrances, start, edit is_left)
    for node in inward { group_of[node] = groups.size }
    groups.push(inward)
  }

  // A group of one node needs no other direction.
  for node in outward + backward {
    if group_of[node] is some(group) and groups[group].size > 1 { groups[group].push(node) }
  }

  groups
}

data Visit { node: Size, is_finish: Bool = false }

// Searches depth first through the open nodes, and closes them. Lists them as it finishes them.
fn postorder(exits: [List<Size>], start: Size, edit is_open: List<Bool>) -> List<Size> {
  proved require has_no_loose_ends(exits), start < exits.size, is_open.size == exits.size
  claim never panics
  claim terminates
  claim is_open.size == exits.size and every node in result { node < exits.size }

  var finished = List<Size>(), stack: List<Visit> = [Visit { node: start }]
  loop {
    invariant every visit in stack { visit.node < exits.size }
    decreases (is_open.count(flag => flag), stack.size)

    Visit { node, is_finish } = stack.pop() else break
    if is_finish {
      finished.push(node)
    } else if is_open[node] {
      is_open[node] = false
      stack.push(Visit { node, is_finish: true })
      for next in reverse exits[node] { stack.push(Visit { node: next }) }
    }
  }

  finished
}

// ## Going through it

// A place in the order.
pub type Sweep { group: Size = 0, at: Size = 0 }

pub fn Sweep.new() -> Sweep { Sweep {} }

// Moves on to a node that's waiting, or returns none if none is. It goes around and around one
// group until none of those is waiting, and then on to the next.
pub fn Sweep.next(edit self, order: [List<Size>], is_waiting: [Bool], edit steps: Steps) -> Size? {
  proved require are_below(order, is_waiting.size)
  claim if result is some(node) {
    node < is_waiting.size and is_waiting[node]
  } else {
    not is_waiting.has(true)
  }

  while @group < order.size {
    nodes = order[@group]
    for _ in 0..nodes.size {
      if @at >= nodes.size { @at = 0 }
      node = nodes[@at]
      @at += 1
      steps.add(1)
      if is_waiting[node] { return node }
    }

    (@group, @at) = (@group + 1, 0)
  }

  // Looking through every node at the end means that no proof depends on the order.
  is_waiting.find(true)
}
