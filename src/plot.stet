// What the player knows on arriving at a scene. Scenes and facts are numbered from 0.
part proofs/plot

import ./search { Search, avoids, has_no_loose_ends, is_connected, is_preferred, leads }

// `exits[scene]` lists where a scene's choices lead, and `revealers[fact]` the scenes that reveal
// a fact.
pub type Plot {
  pub readonly opening: Size,
  pub readonly exits: List<List<Size>>,
  pub readonly revealers: List<List<Size>>,
}
  claim @opening < @exits.size and has_no_loose_ends(@exits)
  claim every fact in 0..@revealers.size {
    every scene in @revealers[fact] { scene < @exits.size }
  }

// Returns none if any number isn't a scene's.
pub fn Plot.of(
  opening: Size,
  take exits: List<List<Size>>,
  take revealers: List<List<Size>>,
) -> Plot? {
  claim if result is some(plot) {
    plot.opening == opening and plot.exits == exits and plot.revealers == revealers
  }

  count = exits.size
  if opening >= count or not are_below(exits, count) or not are_below(revealers, count) {
    return none
  }

  Plot { opening, exits, revealers }
}

fn are_below(lists: [List<Size>], count: Size) -> Bool {
  lists.all(scenes => scenes.all(scene => scene < count))
}

// ## The rules, in terms of routes

// A list of scenes of any length.
pub spec data Route { scenes: List<Size> }

pub spec fn Plot.is_route_to(self, route: [Size], scene: Int) -> Bool {
  leads(@exits, route, [@opening], scene)
}

// Some route from the opening arrives at `scene` before it has been through any of `scenes`.
pub spec fn Plot.can_skip(self, scenes: [Size], scene: Int) -> Bool {
  any route: Route {
    @is_route_to(route.scenes, scene) and avoids(route.scenes, scenes)
  }
}

// Some route from the opening has been through one of `scenes` when it arrives at `scene`.
pub spec fn Plot.can_pass(self, scenes: [Size], scene: Int) -> Bool {
  any route: Route {
    @is_route_to(route.scenes, scene) and not avoids(route.scenes, scenes)
  }
}

pub spec fn Plot.can_reach(self, scene: Int) -> Bool {
  any route: Route { @is_route_to(route.scenes, scene) }
}

// Every route reveals the fact first, or some do and some don't, or none does.
pub spec fn Plot.is_known(self, fact: Int, scene: Int, known: Known) -> Bool {
  match known {
    :certainly => @can_pass(@revealers[fact], scene) and not @can_skip(@revealers[fact], scene)
    :possibly => @can_pass(@revealers[fact], scene) and @can_skip(@revealers[fact], scene)
    :not_yet => not @can_pass(@revealers[fact], scene) and @can_skip(@revealers[fact], scene)
  }
}

// ## Working them out

// Finds the scenes that the player can arrive at without having been through any of `skipped`.
fn Plot.search_without(self, skipped: [Size]) -> Search {
  proved require every scene in skipped { scene < @exits.size }
  claim result.is_finished(@exits, [@opening]) and result.is_in_order(@exits)
  claim every scene in 0..@exits.size { result.is_stop[scene] == skipped.has(scene) }
  claim every scene in 0..@exits.size { result.has_reached(scene) == @can_skip(skipped, scene) }

  found = Search.new(@exits, [@opening], skipped)
  prove every scene in 0..@exits.size {
    if found.has_reached(scene) { @can_skip(skipped, scene) }
  } by {
    spec route = Route { scenes: search.witness(found, @exits, [@opening], scene) }
    prove @is_route_to(route.scenes, scene) and avoids(route.scenes, skipped)
  }

  prove every route: Route {
    if is_connected(@exits, route.scenes)
        and route.scenes[0] == @opening
        and avoids(route.scenes, skipped) {
      found.has_reached(route.scenes[route.scenes.size - 1])
    }
  } by {
    search.misses_nothing(found, @exits, [@opening], route.scenes)
  }

  found
}

// A flag for each scene, which is set if a route from the opening leads to it.
pub fn Plot.reachable(self) -> List<Bool> {
  claim never panics
  claim terminates
  claim result.size == @exits.size
  claim every scene in 0..@exits.size { result[scene] == @can_reach(scene) }

  @search_without([]).arrivals.map(arrival => arrival is not none)
}

// Whether the player may have been through one of `scenes` on arriving at `goal`.
fn Plot.may_follow(self, scenes: [Size], goal: Size, is_reachable: [Bool]) -> Bool {
  proved require goal < @exits.size and is_reachable.size == @exits.size
  proved require every scene in scenes { scene < @exits.size }
  proved require every scene in 0..@exits.size { is_reachable[scene] == @can_reach(scene) }
  claim result == @can_pass(scenes, goal)

  starts = @exits_of(scenes.filter(scene => is_reachable[scene]))
  found = Search.new(@exits, starts, [])
  proof follows_exactly(self, scenes, starts, found, goal)
  found.arrivals[goal] is not none
}

fn Plot.exits_of(self, scenes: [Size]) -> List<Size> {
  proved require every scene in scenes { scene < @exits.size }
  claim every next in result {
    any scene in scenes { @exits[scene].has(next) }
  }

  claim every scene in scenes {
    every next in @exits[scene] { result.has(next) }
  }

  scenes.flat_map(scene => @exits[scene])
}

pub type Known = certainly | possibly | not_yet

// How well each fact is known on arriving at `scene`, or none if no route leads there.
pub fn Plot.knowledge(self, scene: Size) -> List<Known>? {
  require scene < @exits.size
  claim never panics
  claim terminates
  claim (result is not none) == @can_reach(scene)
  claim if result is some(known) {
    known.size == @revealers.size
      and every fact in 0..known.size { @is_known(fact, scene, known[fact]) }
  }

  is_reachable = @reachable()
  if not is_reachable[scene] { return none }
  var known = List<Known>()
  for fact, revealers in @revealers {
    invariant known.size == fact
      and every earlier in 0..fact { @is_known(earlier, scene, known[earlier]) }

    if @search_without(revealers).arrivals[scene] is none {
      known.push(:certainly)
    } else if @may_follow(revealers, scene, is_reachable) {
      known.push(:possibly)
    } else {
      known.push(:not_yet)
    }
  }

  known
}

// ## Warnings

// A scene assumes a fact.
pub data Mention { scene: Size, fact: Size }

pub spec fn Plot.has(self, mention: Mention) -> Bool {
  mention.scene < @exits.size and mention.fact < @revealers.size
}

pub spec fn Plot.is_premature(self, mention: Mention) -> Bool {
  @can_skip(@revealers[mention.fact], mention.scene)
}

// A flag for each mention, which is set if some route arrives at it without the reveal.
pub fn Plot.premature(self, mentions: [Mention]) -> List<Bool> {
  require every mention in mentions {
    mention.scene < @exits.size and mention.fact < @revealers.size
  }

  claim never panics
  claim terminates
  claim result.size == mentions.size
  claim every at in 0..mentions.size { result[at] == @is_premature(mentions[at]) }

  // One search answers for all of a fact's mentions.
  var is_exposed = List.filled(mentions.size, false)
  for fact, revealers in @revealers {
    invariant every at in 0..mentions.size {
      if mentions[at].fact < fact { is_exposed[at] == @is_premature(mentions[at]) }
    }

    found = @search_without(revealers)
    for at, mention in mentions {
      if mention.fact == fact { is_exposed[at] = found.arrivals[mention.scene] is not none }
    }
  }

  is_exposed
}

// Those of `scenes` that no route to `goal` can skip as well as `skipped`.
pub spec fn Plot.bottlenecks_among(self, scenes: [Size], skipped: [Size], goal: Int) -> [Size] {
  scenes.filter(scene => not @can_skip(skipped + [scene], goal))
}

// `route` is a shortest one that exposes the mention, and `fixes` are in the order that it meets
// them.
pub data Warning { route: List<Size>, fixes: List<Size> }

// Says why a mention is premature and how to fix it, or returns none if it isn't.
pub fn Plot.warning(self, mention: Mention) -> Warning? {
  require mention.scene < @exits.size, mention.fact < @revealers.size
  claim never panics
  claim terminates
  claim (result is not none) == @is_premature(mention)
  claim if result is some(warning) {
    @is_route_to(warning.route, mention.scene) and avoids(warning.route, @revealers[mention.fact])
  }

  // No route that exposes the mention is shorter, or is as short and takes an earlier choice.
  claim if result is some(warning) {
    every other: Route {
      if @is_route_to(other.scenes, mention.scene)
          and avoids(other.scenes, @revealers[mention.fact]) {
        is_preferred(@exits, warning.route, other.scenes)
      }
    }
  }

  // The fixes are exactly the scenes where one more reveal leaves no route that omits the fact.
  claim if result is some(warning) {
    every scene: Size {
      warning.fixes.has(scene) == not @can_skip(@revealers[mention.fact] + [scene], mention.scene)
    }
  }

  // Each is listed once, in the route's order.
  claim if result is some(warning) {
    warning.fixes == @bottlenecks_among(warning.route, @revealers[mention.fact], mention.scene)
  }

  revealers = @revealers[mention.fact]
  found = @search_without(revealers)
  if found.arrivals[mention.scene] is none { return none }
  route = found.route_to(@exits, [@opening], mention.scene)
  prove every other: Route {
    if @is_route_to(other.scenes, mention.scene) and avoids(other.scenes, revealers) {
      is_preferred(@exits, route, other.scenes)
    }
  } by {
    search.takes_the_preferred_route(found, @exits, @opening, mention.scene, route, other.scenes)
  }

  Warning { fixes: @bottlenecks(route, revealers, mention.scene), route }
}

// `after` has the same scenes, choices and facts as this plot, and at least its reveals.
pub spec fn Plot.only_gains_reveals(self, after: Plot) -> Bool {
  after.opening == @opening
    and after.exits == @exits
    and after.revealers.size == @revealers.size
    and every fact in 0..@revealers.size {
      every scene in @revealers[fact] { after.revealers[fact].has(scene) }
    }
}

pub proof fn a_fix_clears_its_warning(before: Plot, after: Plot, mention: Mention, fix: Size) {
  require before.has(mention),
    before.only_gains_reveals(after),
    after.revealers[mention.fact].has(fix)
  claim if before.warning(mention) is some(warning) and warning.fixes.has(fix) {
    not after.is_premature(mention)
  }

  skips_fewer(
    before,
    after,
    before.revealers[mention.fact] + [fix],
    after.revealers[mention.fact],
    mention.scene,
  )
}

pub proof fn a_reveal_causes_no_warning(before: Plot, after: Plot, mention: Mention) {
  require before.has(mention), before.only_gains_reveals(after)
  claim if after.is_premature(mention) { before.is_premature(mention) }
}

spec fn has_no_repeats(route: [Size]) -> Bool {
  every a in 0..route.size {
    every b in 0..route.size {
      if route[a] == route[b] { a == b }
    }
  }
}

// The scenes that every route to `goal` goes through, among the routes that avoid `skipped`. Given
// one such route, they all lie on it. So this makes each of its scenes a stop, and lifts them in
// turn. A scene is a bottleneck if the search hasn't got past it when its turn comes. It all takes
// as long as one search.
fn Plot.bottlenecks(self, route: [Size], skipped: [Size], goal: Size) -> List<Size> {
  proved require every scene in skipped { scene < @exits.size }
  proved require @is_route_to(route, goal), avoids(route, skipped), has_no_repeats(route)
  claim every scene: Size { result.has(scene) == not @can_skip(skipped + [scene], goal) }
  claim result == @bottlenecks_among(route, skipped, goal)

  places = places_on(route, @exits.size)
  var found = Search.new(@exits, [@opening], skipped + route)
  var farthest = 0, bottlenecks = List<Size>()
  proof stays_at_opening(self, found, route, goal)
  for at in 0..route.size - 1 {
    // The search has gone as far as it can with the rest of the route closed to it.
    invariant found.is_finished(@exits, [@opening]) and stops_are(found, skipped, route, at)
    invariant found.has_reached(route[at])
      and at <= farthest
      and is_farthest(found, route, farthest)
    invariant every scene in bottlenecks { route[..at].has(scene) }
    invariant every before in 0..at {
      bottlenecks.has(route[before]) == not @can_skip(skipped + [route[before]], goal)
    }

    invariant bottlenecks == @bottlenecks_among(route[..at], skipped, goal)

    proof is_bottleneck(self, found, route, skipped, goal, at, farthest)
    if farthest == at { bottlenecks.push(route[at]) }
    met = found.lift(@exits, [@opening], route[at])
    prove found.has_reached(route[at + 1])
    spec so_far = farthest
    for index, scene in met {
      invariant so_far <= farthest < route.size and found.has_reached(route[farthest])
      invariant every earlier in 0..index { places[met[earlier]] <= farthest }

      farthest = max(farthest, places[scene])
    }
  }

  bottlenecks
}

// Each scene's position on the route, or -1 if it isn't on it.
fn places_on(route: [Size], scene_count: Size) -> List<Int> {
  proved require has_no_repeats(route), every scene in route { scene < scene_count }
  claim result.size == scene_count and every at in 0..route.size { result[route[at]] == at }
  claim every scene in 0..scene_count {
    result[scene] == -1 or (0 <= result[scene] < route.size and route[result[scene]] == scene)
  }

  var places = List.filled(scene_count, -1)
  for at, scene in route { places[scene] = at }
  places
}
