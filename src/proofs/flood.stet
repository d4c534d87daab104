// Why each lane reaches just what a search of its own would.
part of flood

spec fn keeps_going(stops: [Lanes], lane: Int, route: [Size]) -> Bool {
  every at in 0..route.size - 1 { route[at] < stops.size and not stops[route[at]].has(lane) }
}

spec fn can_arrive(graph: Graph, stops: [Lanes], lane: Int, node: Int) -> Bool {
  opaque

  any route: Route {
    graph.is_route_to(route.nodes, node) and keeps_going(stops, lane, route.nodes)
  }
}

// Every lane is at the opening, and has only reached nodes that one of its routes does.
spec fn is_sound(graph: Graph, stops: [Lanes], reached: [Lanes]) -> Bool {
  stops.size == graph.exits.size
    and reached.size == stops.size
    and every lane in 0..lane_count { reached[graph.opening].has(lane) }
    and every node in 0..reached.size {
      every lane in 0..lane_count {
        if reached[node].has(lane) { can_arrive(graph, stops, lane, node) }
      }
    }
}

// The lanes that have left a node have reached all of its exits.
spec fn have_arrived(graph: Graph, left: [Lanes], reached: [Lanes]) -> Bool {
  left.size == graph.exits.size and reached.size == left.size and every node in 0..left.size {
    every next in graph.exits[node] { reached[next].has_all(left[node]) }
  }
}

spec fn have_all_left(reached: Lanes, stops: Lanes, left: Lanes) -> Bool {
  every lane in 0..lane_count {
    if reached.has(lane) and not stops.has(lane) { left.has(lane) }
  }
}

spec fn work_left(reached: [Lanes], is_waiting: [Bool]) -> Int {
  claim result >= 0

  reached.sum(lanes => lanes.room()) + is_waiting.count(flag => flag)
}

// The lanes have been added at just these exits, and each node that gained any is waiting.
spec fn has_carried(
  lanes: Lanes,
  exits: [Size],
  before: [Lanes],
  was_waiting: [Bool],
  reached: [Lanes],
  is_waiting: [Bool],
) -> Bool {
  reached.size == before.size
    and was_waiting.size == before.size
    and is_waiting.size == before.size
    and every node in 0..reached.size {
      every lane in 0..lane_count {
        reached[node].has(lane) == (before[node].has(lane) or (exits.has(node) and lanes.has(lane)))
      }
    }
    and every node in 0..reached.size { is_waiting[node] or before[node].has_all(reached[node]) }
    and every node in 0..reached.size {
      if was_waiting[node] { is_waiting[node] }
    }
}

proof fn starts_at_the_opening(graph: Graph, stops: [Lanes]) {
  claim every lane in 0..lane_count { can_arrive(graph, stops, lane, graph.opening) }

  route = Route { nodes: [graph.opening] }
  prove graph.is_route_to(route.nodes, graph.opening)
}

proof fn goes_on(graph: Graph, stops: [Lanes], lane: Int, node: Size, next: Size) {
  require stops.size == graph.exits.size, node < stops.size, graph.exits[node].has(next)
  require can_arrive(graph, stops, lane, node), not stops[node].has(lane)
  claim can_arrive(graph, stops, lane, next)

  prove every route: Route {
    if graph.is_route_to(route.nodes, node) and keeps_going(stops, lane, route.nodes) {
      can_arrive(graph, stops, lane, next)
    }
  } by {
    longer = Route { nodes: route.nodes + [next] }
    prove graph.is_route_to(longer.nodes, next) and keeps_going(stops, lane, longer.nodes)
  }
}

spec fn is_settled(graph: Graph, stops: [Lanes], left: [Lanes], reached: [Lanes]) -> Bool {
  is_sound(graph, stops, reached)
    and have_arrived(graph, left, reached)
    and every node in 0..left.size { have_all_left(reached[node], stops[node], left[node]) }
}

proof fn misses_no_route(
  graph: Graph,
  stops: [Lanes],
  left: [Lanes],
  reached: [Lanes],
  lane: Int,
  route: [Size],
) {
  require is_settled(graph, stops, left, reached), 0 <= lane < lane_count
  require graph.is_route(route), keeps_going(stops, lane, route)
  claim reached[route[route.size - 1]].has(lane)
  decreases route.size

  if route.size > 1 {
    misses_no_route(graph, stops, left, reached, lane, route[..route.size - 1])
  }
}

spec fn is_exact(graph: Graph, stops: [Lanes], reached: [Lanes]) -> Bool {
  reached.size == graph.exits.size and every node in 0..reached.size {
    every lane in 0..lane_count {
      reached[node].has(lane) == can_arrive(graph, stops, lane, node)
    }
  }
}

proof fn settles_exactly(graph: Graph, stops: [Lanes], left: [Lanes], reached: [Lanes]) {
  require is_settled(graph, stops, left, reached)
  claim is_exact(graph, stops, reached)

  prove every route: Route {
    every lane in 0..lane_count {
      if graph.is_route(route.nodes) and keeps_going(stops, lane, route.nodes) {
        reached[route.nodes[route.nodes.size - 1]].has(lane)
      }
    }
  } by {
    misses_no_route(graph, stops, left, reached, lane, route.nodes)
  }
}

// A lane that stops at every situation in some scenes goes where a route that skips them can.
proof fn skips_its_scenes(all: Situations, stops: [Lanes], lane: Int, scenes: [Size], goal: Int) {
  require all.is_whole(), stops.size == all.scene_of.size, 0 <= goal < all.in_scene.size
  require every node in 0..stops.size { stops[node].has(lane) == scenes.has(all.scene_of[node]) }
  claim all.can_skip(scenes, goal)
    == any node in all.in_scene[goal] { can_arrive(all.graph, stops, lane, node) }
}
