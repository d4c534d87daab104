// Which nodes of a graph its routes can skip, and which they have to go through.
part proofs/graph

import ./search { Search, avoids, has_no_loose_ends, is_connected, leads }

// Nodes are numbered from 0, and `exits[node]` lists where a node's choices lead.
pub type Graph { pub readonly opening: Size, pub readonly exits: List<List<Size>> }
  claim @opening < @exits.size and has_no_loose_ends(@exits)

pub fn Graph.new(opening: Size, take exits: List<List<Size>>) -> Graph {
  proved require opening < exits.size, has_no_loose_ends(exits)

  Graph { opening, exits }
}

// ## The rules, in terms of routes

// A list of nodes of any length.
pub spec data Route { nodes: List<Size> }

pub spec fn Graph.is_route_to(self, route: [Size], node: Int) -> Bool {
  leads(@exits, route, [@opening], node)
}

// Some route from the opening arrives at `node` before it has been through any of `nodes`.
pub spec fn Graph.can_skip(self, nodes: [Size], node: Int) -> Bool {
  any route: Route {
    @is_route_to(route.nodes, node) and avoids(route.nodes, nodes)
  }
}

// Some route from the opening has been through one of `nodes` when it arrives at `node`.
pub spec fn Graph.can_pass(self, nodes: [Size], node: Int) -> Bool {
  any route: Route {
    @is_route_to(route.nodes, node) and not avoids(route.nodes, nodes)
  }
}

pub spec fn Graph.can_reach(self, node: Int) -> Bool {
  any route: Route { @is_route_to(route.nodes, node) }
}

// ## Working them out

// Finds the nodes that the player can arrive at without having been through any of `skipped`.
pub fn Graph.search_without(self, skipped: [Size]) -> Search {
  proved require every node in skipped { node < @exits.size }
  claim result.is_finished(@exits, [@opening]) and result.is_in_order(@exits)
  claim every node in 0..@exits.size { result.is_stop[node] == skipped.has(node) }
  claim every node in 0..@exits.size { result.has_reached(node) == @can_skip(skipped, node) }

  found = Search.new(@exits, [@opening], skipped)
  prove every node in 0..@exits.size {
    if found.has_reached(node) { @can_skip(skipped, node) }
  } by {
    spec route = Route { nodes: search.witness(found, @exits, [@opening], node) }
    prove @is_route_to(route.nodes, node) and avoids(route.nodes, skipped)
  }

  prove every route: Route {
    if is_connected(@exits, route.nodes)
        and route.nodes[0] == @opening
        and avoids(route.nodes, skipped) {
      found.has_reached(route.nodes[route.nodes.size - 1])
    }
  } by {
    search.misses_nothing(found, @exits, [@opening], route.nodes)
  }

  found
}

// A flag for each node, which is set if a route from the opening leads to it.
pub fn Graph.reachable(self) -> List<Bool> {
  claim never panics
  claim terminates
  claim result.size == @exits.size
  claim every node in 0..@exits.size { result[node] == @can_reach(node) }

  @search_without([]).arrivals.map(arrival => arrival is not none)
}

// Whether the player may have been through one of `nodes` on arriving at `goal`.
pub fn Graph.may_follow(self, nodes: [Size], goal: Size, is_reachable: [Bool]) -> Bool {
  proved require goal < @exits.size and is_reachable.size == @exits.size
  proved require every node in nodes { node < @exits.size }
  proved require every node in 0..@exits.size { is_reachable[node] == @can_reach(node) }
  claim result == @can_pass(nodes, goal)

  starts = @exits_of(nodes.filter(node => is_reachable[node]))
  found = Search.new(@exits, starts, [])
  proof follows_exactly(self, nodes, starts, found, goal)
  found.arrivals[goal] is not none
}

fn Graph.exits_of(self, nodes: [Size]) -> List<Size> {
  proved require every node in nodes { node < @exits.size }
  claim every next in result {
    any node in nodes { @exits[node].has(next) }
  }

  claim every node in nodes {
    every next in @exits[node] { result.has(next) }
  }

  nodes.flat_map(node => @exits[node])
}

// Those of `nodes` that no route to `goal` can skip as well as `skipped`.
pub spec fn Graph.bottlenecks_among(self, nodes: [Size], skipped: [Size], goal: Int) -> [Size] {
  nodes.filter(node => not @can_skip(skipped + [node], goal))
}

pub spec fn has_no_repeats(route: [Size]) -> Bool {
  every a in 0..route.size {
    every b in 0..route.size {
      if route[a] == route[b] { a == b }
    }
  }
}

// The nodes that every route to `goal` goes through, among the routes that avoid `skipped`. Given
// one such route, they all lie on it. So this makes each of its nodes a stop, and lifts them in
// turn. A node is a bottleneck if the search hasn't got past it when its turn comes. It all takes
// as long as one search.
pub fn Graph.bottlenecks(self, route: [Size], skipped: [Size], goal: Size) -> List<Size> {
  proved require every node in skipped { node < @exits.size }
  proved require @is_route_to(route, goal), avoids(route, skipped), has_no_repeats(route)
  claim every node: Size { result.has(node) == not @can_skip(skipped + [node], goal) }
  claim result == @bottlenecks_among(route, skipped, goal)

  places = places_on(route, @exits.size)
  var found = Search.new(@exits, [@opening], skipped + route)
  var farthest = 0, bottlenecks = List<Size>()
  proof stays_at_opening(self, found, route, goal)
  for at in 0..route.size - 1 {
    // The search has gone as far as it can with the rest of the route closed to it.
    invariant found.is_finished(@exits, [@opening]) and stops_are(found, skipped, route, at)
    invariant found.has_reached(route[at])
      and at <= farthest
      and is_farthest(found, route, farthest)
    invariant every node in bottlenecks { route[..at].has(node) }
    invariant every before in 0..at {
      bottlenecks.has(route[before]) == not @can_skip(skipped + [route[before]], goal)
    }

    invariant bottlenecks == @bottlenecks_among(route[..at], skipped, goal)

    proof is_bottleneck(self, found, route, skipped, goal, at, farthest)
    if farthest == at { bottlenecks.push(route[at]) }
    met = found.lift(@exits, [@opening], route[at])
    prove found.has_reached(route[at + 1])
    spec so_far = farthest
    for index, node in met {
      invariant so_far <= farthest < route.size and found.has_reached(route[farthest])
      invariant every earlier in 0..index { places[met[earlier]] <= farthest }

      farthest = max(farthest, places[node])
    }
  }

  bottlenecks
}

// Each node's position on the route, or -1 if it isn't on it.
fn places_on(route: [Size], node_count: Size) -> List<Int> {
  proved require has_no_repeats(route), every node in route { node < node_count }
  claim result.size == node_count and every at in 0..route.size { result[route[at]] == at }
  claim every node in 0..node_count {
    result[node] == -1 or (0 <= result[node] < route.size and route[result[node]] == node)
  }

  var places = List.filled(node_count, -1)
  for at, node in route { places[node] = at }
  places
}
