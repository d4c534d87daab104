// The lemmas behind graph.stet's claims.
part of graph

// A route goes through `node` and on to a goal exactly when the node can be reached, and a search
// backward from the goals finds one of its exits.
proof fn precedes_exactly(
  graph: Graph,
  entrances: [List<Size>],
  goals: [Size],
  backward: Search,
  node: Size,
) {
  require node < graph.exits.size, entrances.size == graph.exits.size
  require every to in 0..entrances.size {
    every from in 0..entrances.size { entrances[to].has(from) == graph.exits[from].has(to) }
  }

  require backward.is_finished(entrances, goals)
  require every each_node in 0..entrances.size { not backward.is_stop[each_node] }
  claim (graph.can_reach(node) and any next in graph.exits[node] { backward.has_reached(next) })
    == any goal in goals { graph.can_pass(node, goal) }

  if graph.exits[node].first_where(next => backward.has_reached(next)) is some(next) {
    back = search.witness(backward, entrances, goals, next)
    tail = back.reversed()
    prove is_connected(graph.exits, tail)
    prove every head: Route {
      if graph.is_route_to(head.nodes, node) { graph.can_pass(node, back[0]) }
    } by {
      whole = Route { nodes: head.nodes + tail }
      prove graph.is_route_to(whole.nodes, back[0])
    }
  }

  if goals.first_where(goal => graph.can_pass(node, goal)) is some(goal) {
    prove every route: Route {
      every at in 0..route.nodes.size - 1 {
        if graph.is_route_to(route.nodes, goal) and route.nodes[at] == node {
          graph.can_reach(node) and any next in graph.exits[node] { backward.has_reached(next) }
        }
      }
    } by {
      head = Route { nodes: route.nodes[..at + 1] }
      prove graph.is_route_to(head.nodes, node)
      back = route.nodes[at + 1..].reversed()
      search.misses_nothing(backward, entrances, goals, back)
    }
  }
}

// The stops are `skipped`, and the route's nodes from `at` on.
spec fn stops_are(found: Search, skipped: [Size], route: [Size], at: Int) -> Bool {
  0 <= at <= route.size and every node in 0..found.is_stop.size {
    found.is_stop[node]
      == (skipped.has(node) or any later in at..route.size { route[later] == node })
  }
}

spec fn is_farthest(found: Search, route: [Size], farthest: Int) -> Bool {
  0 <= farthest < route.size
    and found.has_reached(route[farthest])
    and every later in farthest + 1..route.size { not found.has_reached(route[later]) }
}

// While the opening is a stop, the search is no further along the route.
proof fn stays_at_opening(graph: Graph, found: Search, route: [Size], goal: Size) {
  require graph.is_route_to(route, goal), has_no_repeats(route)
  require found.is_finished(graph.exits, [graph.opening]), found.is_stop[graph.opening]
  claim is_farthest(found, route, 0)

  prove every later in 1..route.size {
    if found.has_reached(route[later]) { false }
  } by {
    way = search.witness(found, graph.exits, [graph.opening], route[later])
    prove way[0] == graph.opening
    prove way.size == 1
  }
}

// If the search has got past route[at], its way there and the rest of the route skip that node.
// Otherwise no route can leave the nodes that the search has reached, except through that one.
proof fn is_bottleneck(
  graph: Graph,
  found: Search,
  route: [Size],
  skipped: [Size],
  goal: Size,
  at: Int,
  farthest: Int,
) {
  require graph.is_route_to(route, goal), avoids(route, skipped), has_no_repeats(route)
  require found.is_finished(graph.exits, [graph.opening]), stops_are(found, skipped, route, at)
  require 0 <= at < route.size - 1, at <= farthest, is_farthest(found, route, farthest)
  claim graph.can_skip(skipped + [route[at]], goal) == (farthest > at)

  if farthest > at {
    head = search.witness(found, graph.exits, [graph.opening], route[farthest])
    around = Route { nodes: head + route[farthest + 1..] }
    prove graph.is_route_to(around.nodes, goal)
    prove avoids(head, skipped + [route[at]])
  } else {
    prove every other: Route {
      if graph.is_route_to(other.nodes, goal) and avoids(other.nodes, skipped + [route[at]]) {
        found.has_reached(goal)
      }
    } by {
      search.misses_nothing(found, graph.exits, [graph.opening], other.nodes)
    }
  }
}
