// The lemmas behind plot.stet's claims.
part of plot

// A route goes through one of `scenes` and on to `goal` exactly when a search finds `goal` from the
// exits of those that can be reached.
proof fn follows_exactly(plot: Plot, scenes: [Size], starts: [Size], found: Search, goal: Size) {
  require every scene in scenes { scene < plot.exits.size }
  require every start in starts {
    any scene in scenes { plot.can_reach(scene) and plot.exits[scene].has(start) }
  }

  require every scene in scenes {
    if plot.can_reach(scene) {
      every next in plot.exits[scene] { starts.has(next) }
    }
  }

  require found.is_finished(plot.exits, starts)
  require every scene in 0..plot.exits.size { not found.is_stop[scene] }
  claim found.has_reached(goal) == plot.can_pass(scenes, goal)

  if found.has_reached(goal) {
    tail = search.witness(found, plot.exits, starts, goal)
    prove any scene in scenes { plot.can_reach(scene) and plot.exits[scene].has(tail[0]) }
    if scenes.first_where(scene => plot.can_reach(scene) and plot.exits[scene].has(tail[0]))
        is some(through) {
      prove every head: Route {
        if plot.is_route_to(head.scenes, through) { plot.can_pass(scenes, goal) }
      } by {
        whole = Route { scenes: head.scenes + tail }
        prove plot.is_route_to(whole.scenes, goal)
        prove whole.scenes[head.scenes.size - 1] == through
        prove not avoids(whole.scenes, scenes)
      }
    }
  }

  prove every route: Route {
    if plot.is_route_to(route.scenes, goal) {
      every at in 0..route.scenes.size - 1 {
        if scenes.has(route.scenes[at]) { found.has_reached(goal) }
      }
    }
  } by {
    prove every at in 0..route.scenes.size - 1 {
      if scenes.has(route.scenes[at]) { found.has_reached(goal) }
    } by {
      head = Route { scenes: route.scenes[..at + 1] }
      prove plot.is_route_to(head.scenes, route.scenes[at])
      prove plot.can_reach(route.scenes[at])
      prove starts.has(route.scenes[at + 1])
      search.misses_nothing(found, plot.exits, starts, route.scenes[at + 1..])
    }
  }
}

// The stops are `skipped`, and the route's scenes from `at` on.
spec fn stops_are(found: Search, skipped: [Size], route: [Size], at: Int) -> Bool {
  0 <= at <= route.size and every scene in 0..found.is_stop.size {
    found.is_stop[scene]
      == (skipped.has(scene) or any later in at..route.size { route[later] == scene })
  }
}

spec fn is_farthest(found: Search, route: [Size], farthest: Int) -> Bool {
  0 <= farthest < route.size
    and found.has_reached(route[farthest])
    and every later in farthest + 1..route.size { not found.has_reached(route[later]) }
}

// While the opening is a stop, the search is no further along the route.
proof fn stays_at_opening(plot: Plot, found: Search, route: [Size], goal: Size) {
  require plot.is_route_to(route, goal), has_no_repeats(route)
  require found.is_finished(plot.exits, [plot.opening]), found.is_stop[plot.opening]
  claim is_farthest(found, route, 0)

  prove every later in 1..route.size {
    if found.has_reached(route[later]) { false }
  } by {
    way = search.witness(found, plot.exits, [plot.opening], route[later])
    prove way[0] == plot.opening
    prove way.size == 1
  }
}

// If the search has got past route[at], its way there and the rest of the route skip that scene.
// Otherwise no route can leave the scenes that the search has reached, except through that one.
proof fn is_bottleneck(
  plot: Plot,
  found: Search,
  route: [Size],
  skipped: [Size],
  goal: Size,
  at: Int,
  farthest: Int,
) {
  require plot.is_route_to(route, goal), avoids(route, skipped), has_no_repeats(route)
  require found.is_finished(plot.exits, [plot.opening]), stops_are(found, skipped, route, at)
  require 0 <= at < route.size - 1, at <= farthest, is_farthest(found, route, farthest)
  claim plot.can_skip(skipped + [route[at]], goal) == (farthest > at)

  if farthest > at {
    head = search.witness(found, plot.exits, [plot.opening], route[farthest])
    around = Route { scenes: head + route[farthest + 1..] }
    prove plot.is_route_to(around.scenes, goal)
    prove avoids(head, skipped + [route[at]])
  } else {
    prove every other: Route {
      if plot.is_route_to(other.scenes, goal) and avoids(other.scenes, skipped + [route[at]]) {
        found.has_reached(goal)
      }
    } by {
      search.misses_nothing(found, plot.exits, [plot.opening], other.scenes)
    }
  }
}

// A route that skips all of `more` skips all of `fewer`.
proof fn skips_fewer(before: Plot, after: Plot, fewer: [Size], more: [Size], goal: Size) {
  require after.opening == before.opening, after.exits == before.exits
  require every scene in fewer { more.has(scene) }
  claim if after.can_skip(more, goal) { before.can_skip(fewer, goal) }
}
