// Which nodes of a graph its routes can skip, and which they have to go through.
part proofs/graph

import ./lists
import ./search { Search, avoids, has_no_loose_ends, is_connected, is_preferred, leads }

// Nodes are numbered from 0, and `exits[node]` lists where a node's choices lead.
pub type Graph { pub readonly opening: Size, pub readonly exits: List<List<Size>> }
  claim @opening < @exits.size and has_no_loose_ends(@exits)

pub fn Graph.new(opening: Size, take exits: List<List<Size>>) -> Graph {
  proved require opening < exits.size, has_no_loose_ends(exits)

  Graph { opening, exits }
}

// ## The rules, in terms of routes

// A list of nodes of any length.
pub spec data Route { nodes: List<Size> }

pub spec fn Graph.is_route(self, route: [Size]) -> Bool {
  is_connected(@exits, route) and route[0] == @opening
}

pub spec fn Graph.is_route_to(self, route: [Size], node: Int) -> Bool {
  leads(@exits, route, [@opening], node)
}

// Some route from the opening arrives at `node` before it has been through any of `nodes`.
pub spec fn Graph.can_skip(self, nodes: [Size], node: Int) -> Bool {
  any route: Route {
    @is_route_to(route.nodes, node) and avoids(route.nodes, nodes)
  }
}

pub spec fn Graph.skips_to(self, route: [Size], skipped: [Size], goals: [Size]) -> Bool {
  @is_route(route) and goals.has(route[route.size - 1]) and avoids(route, skipped)
}

// Some route from the opening has been through `node` when it arrives at `goal`.
pub spec fn Graph.can_pass(self, node: Int, goal: Int) -> Bool {
  any route: Route {
    @is_route_to(route.nodes, goal)
      and any at in 0..route.nodes.size - 1 { route.nodes[at] == node }
  }
}

pub spec fn Graph.can_reach(self, node: Int) -> Bool {
  any route: Route { @is_route_to(route.nodes, node) }
}

// ## Working them out

// Finds the nodes that the player can arrive at without having been through any of `skipped`.
pub fn Graph.search_without(self, skipped: [Size]) -> Search {
  proved require every node in skipped { node < @exits.size }
  claim result.is_finished(@exits, [@opening]) and result.is_in_order(@exits)
  claim every node in 0..@exits.size { result.is_stop[node] == skipped.has(node) }
  claim every node in 0..@exits.size { result.has_reached(node) == @can_skip(skipped, node) }

  found = Search.new(@exits, [@opening], skipped)
  prove every node in 0..@exits.size {
    if found.has_reached(node) { @can_skip(skipped, node) }
  } by {
    spec route = Route { nodes: search.witness(found, @exits, [@opening], node) }
    prove @is_route_to(route.nodes, node) and avoids(route.nodes, skipped)
  }

  prove every route: Route {
    if is_connected(@exits, route.nodes)
        and route.nodes[0] == @opening
        and avoids(route.nodes, skipped) {
      found.has_reached(route.nodes[route.nodes.size - 1])
    }
  } by {
    search.misses_nothing(found, @exits, [@opening], route.nodes)
  }

  found
}

// A flag for each node, which is set if a route from the opening leads to it.
pub fn Graph.reachable(self) -> List<Bool> {
  claim never panics
  claim terminates
  claim result.size == @exits.size
  claim every node in 0..@exits.size { result[node] == @can_reach(node) }

  @search_without([]).arrivals.map(arrival => arrival is not none)
}

// A flag for each node, which is set if some route goes through it and then arrives at a goal.
pub fn Graph.on_the_way_to(self, goals: [Size]) -> List<Bool> {
  proved require every goal in goals { goal < @exits.size }
  claim never panics
  claim terminates
  claim result.size == @exits.size
  claim every node in 0..@exits.size {
    result[node] == any goal in goals { @can_pass(node, goal) }
  }

  entrances = lists.inverted(@exits, @exits.size)
  backward = Search.new(entrances, goals, [])
  is_reachable = @reachable()
  prove every node in 0..@exits.size {
    (@can_reach(node) and any next in @exits[node] { backward.has_reached(next) })
      == any goal in goals { @can_pass(node, goal) }
  } by {
    precedes_exactly(self, entrances, goals, backward, node)
  }

  List.filled_by(@exits.size, node => {
    is_reachable[node] and @exits[node].any(next => backward.arrivals[next] is not none)
  })
}

// The shortest route to any of `goals` that avoids `skipped`, with ties going to the earlier exit.
pub fn Graph.best_route(self, skipped: [Size], goals: [Size]) -> List<Size>? {
  proved require every node in skipped { node < @exits.size }
  proved require every goal in goals { goal < @exits.size }
  claim never panics
  claim terminates
  claim (result is not none) == any goal in goals { @can_skip(skipped, goal) }
  claim if result is some(route) {
    @skips_to(route, skipped, goals) and has_no_repeats(route) and every other: Route {
      if @skips_to(other.nodes, skipped, goals) { is_preferred(@exits, route, other.nodes) }
    }
  }

  found = @search_without(skipped)
  route = found.route_to(@exits, [@opening], try found.first_of(goals))
  prove every other: Route {
    if @skips_to(other.nodes, skipped, goals) { is_preferred(@exits, route, other.nodes) }
  } by {
    search.takes_the_preferred_route(found, @exits, @opening, route, other.nodes)
  }

  route
}

pub spec fn has_no_repeats(route: [Size]) -> Bool {
  every a in 0..route.size {
    every b in 0..route.size {
      if route[a] == route[b] { a == b }
    }
  }
}

// The nodes that every route to `goal` goes through, among the routes that avoid `skipped`. Given
// one such route, they all lie on it. So this makes each of its nodes a stop, and lifts them in
// turn. A node is a bottleneck if the search hasn't got past it when its turn comes. It all takes
// as long as one search.
pub fn Graph.bottlenecks(self, route: [Size], skipped: [Size], goal: Size) -> List<Size> {
  proved require every node in skipped { node < @exits.size }
  proved require @is_route_to(route, goal), avoids(route, skipped), has_no_repeats(route)
  claim every node: Size { result.has(node) == not @can_skip(skipped + [node], goal) }

  places = places_on(route, @exits.size)
  var found = Search.new(@exits, [@opening], skipped + route)
  var farthest = 0, bottlenecks = List<Size>()
  proof stays_at_opening(self, found, route, goal)
  for at in 0..route.size - 1 {
    // The search has gone as far as it can with the rest of the route closed to it.
    invariant found.is_finished(@exits, [@opening]) and stops_are(found, skipped, route, at)
    invariant found.has_reached(route[at])
      and at <= farthest
      and is_farthest(found, route, farthest)
    invariant every node in bottlenecks { route[..at].has(node) }
    invariant every before in 0..at {
      bottlenecks.has(route[before]) == not @can_skip(skipped + [route[before]], goal)
    }

    proof is_bottleneck(self, found, route, skipped, goal, at, farthest)
    if farthest == at { bottlenecks.push(route[at]) }
    met = found.lift(@exits, [@opening], route[at])
    prove found.has_reached(route[at + 1])
    spec so_far = farthest
    for index, node in met {
      invariant so_far <= farthest < route.size and found.has_reached(route[farthest])
      invariant every earlier in 0..index { places[met[earlier]] <= farthest }

      farthest = max(farthest, places[node])
    }
  }

  bottlenecks
}

// Each node's position on the route, or -1 if it isn't on it.
fn places_on(route: [Size], node_count: Size) -> List<Int> {
  proved require has_no_repeats(route), every node in route { node < node_count }
  claim result.size == node_count and every at in 0..route.size { result[route[at]] == at }
  claim every node in 0..node_count {
    result[node] == -1 or (0 <= result[node] < route.size and route[result[node]] == node)
  }

  var places = List.filled(node_count, -1)
  for at, node in route { places[node] = at }
  places
}
