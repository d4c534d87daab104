// The lemmas behind plot.stet's claims.
part of plot

// A route goes through one of `scenes` and on to `goal` exactly when a search finds `goal` from the
// exits of those that can be reached.
proof fn follows_exactly(plot: Plot, scenes: [Size], starts: [Size], found: Search, goal: Size) {
  require every scene in scenes { scene < plot.exits.size }
  require every start in starts {
    any scene in scenes { plot.can_reach(scene) and plot.exits[scene].has(start) }
  }

  require every scene in scenes {
    if plot.can_reach(scene) {
      every next in plot.exits[scene] { starts.has(next) }
    }
  }

  require found.is_finished(plot.exits, starts)
  require every scene in 0..plot.exits.size { not found.is_stop[scene] }
  claim found.has_reached(goal) == plot.can_pass(scenes, goal)

  if found.has_reached(goal) {
    tail = search.witness(found, plot.exits, starts, goal)
    prove any scene in scenes { plot.can_reach(scene) and plot.exits[scene].has(tail[0]) }
    if scenes.first_where(scene => plot.can_reach(scene) and plot.exits[scene].has(tail[0]))
        is some(through) {
      prove every head: Route {
        if plot.is_route_to(head.scenes, through) { plot.can_pass(scenes, goal) }
      } by {
        whole = Route { scenes: head.scenes + tail }
        prove plot.is_route_to(whole.scenes, goal)
        prove whole.scenes[head.scenes.size - 1] == through
        prove not avoids(whole.scenes, scenes)
      }
    }
  }

  prove every route: Route {
    if plot.is_route_to(route.scenes, goal) {
      every at in 0..route.scenes.size - 1 {
        if scenes.has(route.scenes[at]) { found.has_reached(goal) }
      }
    }
  } by {
    prove every at in 0..route.scenes.size - 1 {
      if scenes.has(route.scenes[at]) { found.has_reached(goal) }
    } by {
      head = Route { scenes: route.scenes[..at + 1] }
      prove plot.is_route_to(head.scenes, route.scenes[at])
      prove plot.can_reach(route.scenes[at])
      prove starts.has(route.scenes[at + 1])
      search.misses_nothing(found, plot.exits, starts, route.scenes[at + 1..])
    }
  }
}
