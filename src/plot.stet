// What the player knows on arriving at a scene. Scenes and facts are numbered from 0.
part proofs/plot

import ./search { Search, avoids, has_no_loose_ends, is_connected, leads }

// `exits[scene]` lists where a scene's choices lead, and `revealers[fact]` the scenes that reveal
// a fact.
pub type Plot {
  pub readonly opening: Size,
  pub readonly exits: List<List<Size>>,
  pub readonly revealers: List<List<Size>>,
}
  claim @opening < @exits.size and has_no_loose_ends(@exits)
  claim every fact in 0..@revealers.size {
    every scene in @revealers[fact] { scene < @exits.size }
  }

// Returns none if any number isn't a scene's.
pub fn Plot.of(
  opening: Size,
  take exits: List<List<Size>>,
  take revealers: List<List<Size>>,
) -> Plot? {
  claim if result is some(plot) {
    plot.opening == opening and plot.exits == exits and plot.revealers == revealers
  }

  count = exits.size
  if opening >= count or not are_below(exits, count) or not are_below(revealers, count) {
    return none
  }

  Plot { opening, exits, revealers }
}

fn are_below(lists: [List<Size>], count: Size) -> Bool {
  lists.all(scenes => scenes.all(scene => scene < count))
}

// ## The rules, in terms of routes

// A list of scenes of any length.
pub spec data Route { scenes: List<Size> }

pub spec fn Plot.is_route_to(self, route: [Size], scene: Int) -> Bool {
  leads(@exits, route, [@opening], scene)
}

// Some route from the opening arrives at `scene` before it has been through any of `scenes`.
pub spec fn Plot.can_skip(self, scenes: [Size], scene: Int) -> Bool {
  any route: Route {
    @is_route_to(route.scenes, scene) and avoids(route.scenes, scenes)
  }
}

// Some route from the opening has been through one of `scenes` when it arrives at `scene`.
pub spec fn Plot.can_pass(self, scenes: [Size], scene: Int) -> Bool {
  any route: Route {
    @is_route_to(route.scenes, scene) and not avoids(route.scenes, scenes)
  }
}

pub spec fn Plot.can_reach(self, scene: Int) -> Bool {
  any route: Route { @is_route_to(route.scenes, scene) }
}

// Every route reveals the fact first, or some do and some don't, or none does.
pub spec fn Plot.is_known(self, fact: Int, scene: Int, known: Known) -> Bool {
  match known {
    :certainly => @can_pass(@revealers[fact], scene) and not @can_skip(@revealers[fact], scene)
    :possibly => @can_pass(@revealers[fact], scene) and @can_skip(@revealers[fact], scene)
    :not_yet => not @can_pass(@revealers[fact], scene) and @can_skip(@revealers[fact], scene)
  }
}

// ## Working them out

// Finds the scenes that the player can arrive at without having been through any of `skipped`.
fn Plot.search_without(self, skipped: [Size]) -> Search {
  proved require every scene in skipped { scene < @exits.size }
  claim result.is_finished(@exits, [@opening])
  claim every scene in 0..@exits.size { result.is_stop[scene] == skipped.has(scene) }
  claim every scene in 0..@exits.size { result.has_reached(scene) == @can_skip(skipped, scene) }

  found = Search.new(@exits, [@opening], skipped)
  prove every scene in 0..@exits.size {
    if found.has_reached(scene) { @can_skip(skipped, scene) }
  } by {
    spec route = Route { scenes: search.witness(found, @exits, [@opening], scene) }
    prove @is_route_to(route.scenes, scene) and avoids(route.scenes, skipped)
  }

  prove every route: Route {
    if is_connected(@exits, route.scenes)
        and route.scenes[0] == @opening
        and avoids(route.scenes, skipped) {
      found.has_reached(route.scenes[route.scenes.size - 1])
    }
  } by {
    search.misses_nothing(found, @exits, [@opening], route.scenes)
  }

  found
}

// A flag for each scene, which is set if a route from the opening leads to it.
pub fn Plot.reachable(self) -> List<Bool> {
  claim result.size == @exits.size
  claim every scene in 0..@exits.size { result[scene] == @can_reach(scene) }

  @search_without([]).arrivals.map(arrival => arrival is not none)
}

// Whether the player may have been through one of `scenes` on arriving at `goal`.
fn Plot.may_follow(self, scenes: [Size], goal: Size, is_reachable: [Bool]) -> Bool {
  proved require goal < @exits.size and is_reachable.size == @exits.size
  proved require every scene in scenes { scene < @exits.size }
  proved require every scene in 0..@exits.size { is_reachable[scene] == @can_reach(scene) }
  claim result == @can_pass(scenes, goal)

  starts = @exits_of(scenes.filter(scene => is_reachable[scene]))
  found = Search.new(@exits, starts, [])
  proof follows_exactly(self, scenes, starts, found, goal)
  found.arrivals[goal] is not none
}

fn Plot.exits_of(self, scenes: [Size]) -> List<Size> {
  proved require every scene in scenes { scene < @exits.size }
  claim every next in result {
    any scene in scenes { @exits[scene].has(next) }
  }

  claim every scene in scenes {
    every next in @exits[scene] { result.has(next) }
  }

  scenes.flat_map(scene => @exits[scene])
}

pub type Known = certainly | possibly | not_yet

// How well each fact is known on arriving at `scene`, or none if no route leads there.
pub fn Plot.knowledge(self, scene: Size) -> List<Known>? {
  require scene < @exits.size
  claim (result is not none) == @can_reach(scene)
  claim if result is some(known) {
    known.size == @revealers.size
      and every fact in 0..known.size { @is_known(fact, scene, known[fact]) }
  }

  is_reachable = @reachable()
  if not is_reachable[scene] { return none }
  var known = List<Known>()
  for fact, revealers in @revealers {
    invariant known.size == fact
      and every earlier in 0..fact { @is_known(earlier, scene, known[earlier]) }

    if @search_without(revealers).arrivals[scene] is none {
      known.push(:certainly)
    } else if @may_follow(revealers, scene, is_reachable) {
      known.push(:possibly)
    } else {
      known.push(:not_yet)
    }
  }

  known
}
