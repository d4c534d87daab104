// Why what's true of a graph's nodes is true of the scenes that they're in.
part of plot

proof fn passes_the_same(all: Situations, scenes: [Size], goal: Size) {
  require all.is_whole(),
    goal < all.in_scene.size,
    every scene in scenes { scene < all.in_scene.size }
  claim all.can_pass(scenes, goal) == any scene in scenes { is_passed(all, scene, goal) }

  prove every route: Route {
    every at in 0..route.nodes.size - 1 {
      if all.is_route_to(route.nodes, goal) { is_passed(all, all.scene_of[route.nodes[at]], goal) }
    }
  } by {
    (node, last) = (route.nodes[at], route.nodes[route.nodes.size - 1])
    prove all.graph.is_route_to(route.nodes, last)
    prove all.graph.can_pass(node, last)
    prove all.in_scene[goal].has(last) and all.in_scene[all.scene_of[node]].has(node)
  }
}

spec fn is_passed(all: Situations, scene: Size, goal: Size) -> Bool {
  max(scene, goal) < all.in_scene.size and any node in all.in_scene[scene] {
    any last in all.in_scene[goal] { all.graph.can_pass(node, last) }
  }
}

proof fn skips_the_same(all: Situations, nodes: [Size], scenes: [Size], goal: Size) {
  require all.is_whole(), goal < all.in_scene.size, all.are_in(nodes, scenes)
  claim all.can_skip(scenes, goal)
    == any last in all.in_scene[goal] { all.graph.can_skip(nodes, last) }
}

proof fn fixes_lie_on(
  all: Situations,
  route: [Size],
  scenes: [Size],
  revealers: [Size],
  goal: Size,
) {
  require all.is_whole(),
    all.is_route_to(route, goal),
    all.skips(route, revealers),
    all.visits(route, scenes)
  claim every scene: Size { scenes.has(scene) or all.can_skip(revealers + [scene], goal) }
}

// Where a scene has one situation, to skip the one is to skip the other.
proof fn bottlenecks_are_fixes(
  plot: Plot,
  route: [Size],
  scenes: [Size],
  stops: [Size],
  revealers: [Size],
  bottlenecks: [Size],
  fixes: [Size],
  goal: Size,
) {
  spec all = plot.situations

  require all.is_route_to(route, goal), all.skips(route, revealers), all.are_in(stops, revealers)
  require all.visits(route, scenes), all.visits(bottlenecks, fixes)
  require every scene in scenes { scene < all.in_scene.size and all.in_scene[scene].size == 1 }
  require every node: Size {
    bottlenecks.has(node) == not all.graph.can_skip(stops + [node], route[route.size - 1])
  }

  claim plot.are_fixes(fixes, revealers, goal)

  last = route[route.size - 1]
  prove every at in 0..route.size { all.in_scene[scenes[at]] == [route[at]] } by {
    prove all.in_scene[scenes[at]].has(route[at])
  }

  prove every node in bottlenecks { route.has(node) } by {
    shown = Route { nodes: route }
    prove all.graph.is_route_to(shown.nodes, last)
    prove route.has(node) or avoids(shown.nodes, stops + [node])
  }

  prove every at in 0..route.size {
    fixes.has(scenes[at]) == not all.can_skip(revealers + [scenes[at]], goal)
  } by {
    prove all.in_scene[goal] == [last] and all.in_scene[scenes[at]] == [route[at]]
    skips_the_same(all, stops + [route[at]], revealers + [scenes[at]], goal)
    prove fixes.has(scenes[at]) == bottlenecks.has(route[at])
  }
}
