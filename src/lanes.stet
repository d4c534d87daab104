// Runs 64 searches of a graph at once. Each has a *lane*, which is one bit of a word.
part proofs/lanes

import ./graph { Graph, Route }
import ./lists { are_below }
import ./search { avoids }

const lane_count = 64

// A flag for each group, which is set if a route can arrive at a goal without having been through
// any of that group's nodes, or any of `skipped`.
pub fn can_skip_each(
  graph: Graph,
  skipped: [Size],
  groups: [List<Size>],
  goals: [Size],
) -> List<Bool> {
  proved require every node in skipped { node < graph.exits.size }
  proved require are_below(groups, graph.exits.size),
    every goal in goals { goal < graph.exits.size }
  claim never panics
  claim terminates
  claim result.size == groups.size
  claim every at in 0..groups.size {
    result[at] == any goal in goals { graph.can_skip(skipped + groups[at], goal) }
  }

  var flags = List<Bool>()
  while flags.size < groups.size {
    invariant flags.size <= groups.size and every at in 0..flags.size {
      flags[at] == any goal in goals { graph.can_skip(skipped + groups[at], goal) }
    }

    batch = groups[flags.size..].first_items(lane_count)
    reached = spread(graph, stops_of(skipped, batch, graph.exits.size))
    var at_a_goal: u64 = 0
    for index, goal in goals {
      invariant every lane in 0..lane_count {
        has_bit(at_a_goal, lane)
          == any earlier in 0..index { has_bit(reached[goals[earlier]], lane) }
      }

      at_a_goal = either(at_a_goal, reached[goal])
    }

    flags.append(List.filled_by(batch.size, lane => (at_a_goal >> lane) & 1 == 1))
  }

  flags
}

inline fn either(lanes: u64, others: u64) -> u64 {
  claim result >= lanes
  claim every lane in 0..64 {
    has_bit(result, lane) == (has_bit(lanes, lane) or has_bit(others, lane))
  }

  lanes | others
}

inline fn without(lanes: u64, others: u64) -> u64 {
  claim every lane in 0..64 {
    has_bit(result, lane) == (has_bit(lanes, lane) and not has_bit(others, lane))
  }

  lanes & ~others
}

// The lanes that stop at each node.
fn stops_of(skipped: [Size], batch: [List<Size>], node_count: Size) -> List<u64> {
  proved require every node in skipped { node < node_count }
  proved require are_below(batch, node_count), batch.size <= lane_count
  claim result.size == node_count
  claim every lane in 0..batch.size { are_stops_of(result, lane, skipped + batch[lane]) }

  var stops = List.filled(node_count, u64(0))
  for node in skipped { stops[node] = u64.max_value() }
  for lane, group in batch {
    for node in group { stops[node] = either(stops[node], u64(1) << lane) }
  }

  stops
}

// The lanes that reach each node from the opening. A node is left again whenever more lanes reach
// it. Any order gives the same answer, but taking the node with the most lanes first means that few
// are left twice, even where each lane has a detour of another length.
fn spread(graph: Graph, stops: [u64]) -> List<u64> {
  proved require stops.size == graph.exits.size
  claim result.size == stops.size

  var reached = List.filled(stops.size, u64(0)), left = List.filled(stops.size, u64(0))
  reached[graph.opening] = u64.max_value()
  var queue = Queue()
  queue.push(graph.opening, u64.max_value())
  while queue.pop() is some(node) {
    lanes = without(reached[node], stops[node])
    if lanes == left[node] { continue }
    left[node] = lanes
    for next in graph.exits[node] {
      more = either(reached[next], lanes)
      if more != reached[next] {
        reached[next] = more
        queue.push(next, without(more, stops[next]))
      }
    }
  }

  reached
}

// `stacks[count]` has the nodes that were queued with that many lanes. Those above `top` are empty.
type Queue { stacks: List<List<Size>>, top: Size }
  claim @stacks.size == lane_count + 1 and @top <= lane_count
  claim every count in @top + 1..@stacks.size { @stacks[count].is_empty() }

fn Queue.new() -> Queue {
  Queue { stacks: List.filled(lane_count + 1, List<Size>()), top: 0 }
}

fn Queue.push(edit self, node: Size, lanes: u64) {
  count = lanes.count_ones()
  @top = max(@top, count)
  @stacks[count].push(node)
}

fn Queue.pop(edit self) -> Size? {
  while @top > 0 and @stacks[@top].is_empty() { @top -= 1 }
  @stacks[@top].pop()
}
