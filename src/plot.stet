// What the player knows on arriving at a scene. Scenes and facts are numbered from 0.
import ./graph { Graph, Route }
import ./search { avoids, is_preferred }

// `exits[scene]` lists where a scene's choices lead, and `revealers[fact]` the scenes that reveal
// a fact.
pub type Plot { pub readonly graph: Graph, pub readonly revealers: List<List<Size>> }
  claim every fact in 0..@revealers.size {
    every scene in @revealers[fact] { scene < @graph.exits.size }
  }

// Returns none if any number isn't a scene's.
pub fn Plot.of(
  opening: Size,
  take exits: List<List<Size>>,
  take revealers: List<List<Size>>,
) -> Plot? {
  claim if result is some(plot) {
    plot.graph.opening == opening and plot.graph.exits == exits and plot.revealers == revealers
  }

  count = exits.size
  if opening >= count or not are_below(exits, count) or not are_below(revealers, count) {
    return none
  }

  Plot { graph: Graph(opening, exits), revealers }
}

fn are_below(lists: [List<Size>], count: Size) -> Bool {
  lists.all(scenes => scenes.all(scene => scene < count))
}

pub spec fn Plot.can_pass(self, scenes: [Size], goal: Int) -> Bool {
  any scene in scenes { @graph.can_pass(scene, goal) }
}

// Every route reveals the fact first, or some do and some don't, or none does.
pub spec fn Plot.is_known(self, fact: Int, scene: Int, known: Known) -> Bool {
  match known {
    :certainly =>
      @can_pass(@revealers[fact], scene) and not @graph.can_skip(@revealers[fact], scene)
    :possibly => @can_pass(@revealers[fact], scene) and @graph.can_skip(@revealers[fact], scene)
    :not_yet => not @can_pass(@revealers[fact], scene) and @graph.can_skip(@revealers[fact], scene)
  }
}

pub type Known = certainly | possibly | not_yet

// How well each fact is known on arriving at `scene`, or none if no route leads there.
pub fn Plot.knowledge(self, scene: Size) -> List<Known>? {
  require scene < @graph.exits.size
  claim never panics
  claim terminates
  claim (result is not none) == @graph.can_reach(scene)
  claim if result is some(known) {
    known.size == @revealers.size
      and every fact in 0..known.size { @is_known(fact, scene, known[fact]) }
  }

  if not @graph.reachable()[scene] { return none }
  is_on_the_way = @graph.on_the_way_to([scene])
  var known = List<Known>()
  for fact, revealers in @revealers {
    invariant known.size == fact
      and every earlier in 0..fact { @is_known(earlier, scene, known[earlier]) }

    if @graph.search_without(revealers).arrivals[scene] is none {
      known.push(:certainly)
    } else if revealers.any(revealer => is_on_the_way[revealer]) {
      known.push(:possibly)
    } else {
      known.push(:not_yet)
    }
  }

  known
}

// ## Warnings

// A scene assumes a fact.
pub data Mention { scene: Size, fact: Size }

pub spec fn Plot.has(self, mention: Mention) -> Bool {
  mention.scene < @graph.exits.size and mention.fact < @revealers.size
}

pub spec fn Plot.is_premature(self, mention: Mention) -> Bool {
  @graph.can_skip(@revealers[mention.fact], mention.scene)
}

// A flag for each mention, which is set if some route arrives at it without the reveal.
pub fn Plot.premature(self, mentions: [Mention]) -> List<Bool> {
  require every mention in mentions {
    mention.scene < @graph.exits.size and mention.fact < @revealers.size
  }

  claim never panics
  claim terminates
  claim result.size == mentions.size
  claim every at in 0..mentions.size { result[at] == @is_premature(mentions[at]) }

  // One search answers for all of a fact's mentions.
  var is_exposed = List.filled(mentions.size, false)
  for fact, revealers in @revealers {
    invariant every at in 0..mentions.size {
      if mentions[at].fact < fact { is_exposed[at] == @is_premature(mentions[at]) }
    }

    found = @graph.search_without(revealers)
    for at, mention in mentions {
      if mention.fact == fact { is_exposed[at] = found.arrivals[mention.scene] is not none }
    }
  }

  is_exposed
}

// `route` is a shortest one that exposes the mention, and `fixes` are in the order that it meets
// them.
pub data Warning { route: List<Size>, fixes: List<Size> }

// Says why a mention is premature and how to fix it, or returns none if it isn't.
pub fn Plot.warning(self, mention: Mention) -> Warning? {
  require mention.scene < @graph.exits.size, mention.fact < @revealers.size
  claim never panics
  claim terminates
  claim (result is not none) == @is_premature(mention)
  claim if result is some(warning) {
    @graph.is_route_to(warning.route, mention.scene)
      and avoids(warning.route, @revealers[mention.fact])
  }

  // No route that exposes the mention is shorter, or is as short and takes an earlier choice.
  claim if result is some(warning) {
    every other: Route {
      if @graph.is_route_to(other.nodes, mention.scene)
          and avoids(other.nodes, @revealers[mention.fact]) {
        is_preferred(@graph.exits, warning.route, other.nodes)
      }
    }
  }

  // The fixes are exactly the scenes where one more reveal leaves no route that omits the fact.
  claim if result is some(warning) {
    every scene: Size {
      warning.fixes.has(scene)
        == not @graph.can_skip(@revealers[mention.fact] + [scene], mention.scene)
    }
  }

  // Each is listed once, in the route's order.
  claim if result is some(warning) {
    warning.fixes
      == @graph.bottlenecks_among(warning.route, @revealers[mention.fact], mention.scene)
  }

  revealers = @revealers[mention.fact]
  found = @graph.search_without(revealers)
  if found.arrivals[mention.scene] is none { return none }
  route = found.route_to(@graph.exits, [@graph.opening], mention.scene)
  prove every other: Route {
    if @graph.is_route_to(other.nodes, mention.scene) and avoids(other.nodes, revealers) {
      is_preferred(@graph.exits, route, other.nodes)
    }
  } by {
    search.takes_the_preferred_route(
      found, @graph.exits, @graph.opening, mention.scene, route, other.nodes,
    )
  }

  Warning { fixes: @graph.bottlenecks(route, revealers, mention.scene), route }
}

// `after` has the same scenes, choices and facts as this plot, and at least its reveals.
pub spec fn Plot.only_gains_reveals(self, after: Plot) -> Bool {
  after.graph.opening == @graph.opening
    and after.graph.exits == @graph.exits
    and after.revealers.size == @revealers.size
    and every fact in 0..@revealers.size {
      every scene in @revealers[fact] { after.revealers[fact].has(scene) }
    }
}

pub proof fn a_fix_clears_its_warning(before: Plot, after: Plot, mention: Mention, fix: Size) {
  require before.has(mention),
    before.only_gains_reveals(after),
    after.revealers[mention.fact].has(fix)
  claim if before.warning(mention) is some(warning) and warning.fixes.has(fix) {
    not after.is_premature(mention)
  }

  graph.skips_fewer(
    before.graph,
    after.graph,
    before.revealers[mention.fact] + [fix],
    after.revealers[mention.fact],
    mention.scene,
  )
}

pub proof fn a_reveal_causes_no_warning(before: Plot, after: Plot, mention: Mention) {
  require before.has(mention), before.only_gains_reveals(after)
  claim if after.is_premature(mention) { before.is_premature(mention) }
}
