// What the player knows on arriving at a scene. Scenes, facts and choices are numbered from 0, and
// a route is a list of situations.
part proofs/plot

import ./detours { Detours }
import ./flood { Question, can_skip_each }
import ./graph { Route, has_no_repeats }
import ./lists { is_in_order_of }
import ./search { avoids, is_preferred }
import ./situations { Limit, Script, Situations }

pub type Plot { pub readonly script: Script, pub readonly situations: Situations }
  claim @situations.are_those_of(@script)

// Returns none if the story is over the limit.
pub fn Plot.of(take script: Script, limit: Limit) -> Plot? {
  proved require script.is_whole()
  claim never panics
  claim terminates
  claim if result is some(plot) { plot.script == old script }

  Plot { situations: try script.unfold(limit), script }
}

// ## The rules, in terms of routes

// Every route reveals the fact first, or some do and some don't, or none does.
pub spec fn Plot.is_known(self, fact: Int, scene: Int, known: Known) -> Bool {
  revealers = @script.revealers[fact]
  match known {
    :certainly =>
      @situations.can_pass(revealers, scene) and not @situations.can_skip(revealers, scene)
    :possibly => @situations.can_pass(revealers, scene) and @situations.can_skip(revealers, scene)
    :not_yet =>
      not @situations.can_pass(revealers, scene) and @situations.can_skip(revealers, scene)
  }
}

// ## Working them out

// A flag for each scene, which is set if a route from the opening leads to it.
pub fn Plot.reachable(self) -> List<Bool> {
  claim never panics
  claim terminates
  claim result.size == @script.scene_count
  claim every scene in 0..result.size { result[scene] == @situations.can_reach(scene) }

  is_reachable = @situations.graph.reachable()
  @situations.in_scene.map(nodes => nodes.any(node => is_reachable[node]))
}

// A flag for each choice, which is set if some route takes it.
pub fn Plot.taken(self) -> List<Bool> {
  claim never panics
  claim terminates
  claim result.size == @script.choices.size
  claim every choice in 0..result.size { result[choice] == @situations.can_take(choice) }

  is_reachable = @situations.graph.reachable()
  open_in = lists.inverted(@situations.choices, @script.choices.size)
  open_in.map(nodes => nodes.any(node => is_reachable[node]))
}

// A flag for each scene, which is set if the player may have been through it on arriving at `goal`.
fn Plot.on_the_way_to(self, goal: Size) -> List<Bool> {
  proved require goal < @script.scene_count
  claim never panics
  claim terminates
  claim result.size == @script.scene_count
  claim every scenes in @script.revealers {
    @situations.can_pass(scenes, goal) == any scene in scenes { result[scene] }
  }

  is_on_the_way = @situations.graph.on_the_way_to(@situations.in_scene[goal])
  flags = @situations.in_scene.map(nodes => nodes.any(node => is_on_the_way[node]))
  prove every scene in 0..flags.size { flags[scene] == is_passed(@situations, scene, goal) }
  prove every scenes in @script.revealers {
    @situations.can_pass(scenes, goal) == any scene in scenes { flags[scene] }
  } by {
    passes_the_same(@situations, scenes, goal)
  }

  flags
}

pub type Known = certainly | possibly | not_yet

// How well each fact is known on arriving at `scene`, or none if no route leads there.
pub fn Plot.knowledge(self, scene: Size) -> List<Known>? {
  require scene < @script.scene_count
  claim never panics
  claim terminates
  claim (result is not none) == @situations.can_reach(scene)
  claim if result is some(known) {
    known.size == @script.revealers.size
      and every fact in 0..known.size { @is_known(fact, scene, known[fact]) }
  }

  if not @reachable()[scene] { return none }
  is_on_the_way = @on_the_way_to(scene)
  questions = List.filled_by(@script.revealers.size, fact => Question { group: fact, goal: scene })
  can_skip = can_skip_each(@situations, @script.revealers, questions)
  var known = List<Known>()
  for fact, revealers in @script.revealers {
    invariant known.size == fact
      and every earlier in 0..fact { @is_known(earlier, scene, known[earlier]) }

    if not can_skip[fact] {
      known.push(:certainly)
    } else if revealers.any(revealer => is_on_the_way[revealer]) {
      known.push(:possibly)
    } else {
      known.push(:not_yet)
    }
  }

  known
}

// ## Warnings

// A scene assumes a fact.
pub data Mention { scene: Size, fact: Size }

pub spec fn Plot.is_premature(self, mention: Mention) -> Bool {
  @situations.can_skip(@script.revealers[mention.fact], mention.scene)
}

// A flag for each mention, which is set if some route arrives at it without the reveal.
pub fn Plot.premature(self, mentions: [Mention]) -> List<Bool> {
  require every mention in mentions {
    mention.scene < @script.scene_count and mention.fact < @script.revealers.size
  }

  claim never panics
  claim terminates
  claim result.size == mentions.size
  claim every at in 0..mentions.size { result[at] == @is_premature(mentions[at]) }

  questions = mentions.map(mention => Question { group: mention.fact, goal: mention.scene })
  can_skip_each(@situations, @script.revealers, questions)
}

// The best route that arrives at a mention without its reveal, which visits `scenes` by `choices`.
pub data Exposure { mention: Mention, route: List<Size>, scenes: List<Size>, choices: List<Size> }

pub spec fn Plot.has_exposure(self, exposure: Exposure) -> Bool {
  Exposure { mention, route, scenes, choices } = exposure
  mention.scene < @script.scene_count
    and mention.fact < @script.revealers.size
    and @is_best_route(route, @script.revealers[mention.fact], mention.scene)
    and has_no_repeats(route)
    and @situations.visits(route, scenes)
    and @situations.takes_the_oldest(route, choices)
}

// Says why a mention is premature, or returns none if it isn't.
pub fn Plot.exposure(self, mention: Mention) -> Exposure? {
  require mention.scene < @script.scene_count, mention.fact < @script.revealers.size
  claim never panics
  claim terminates
  claim (result is not none) == @is_premature(mention)
  claim if result is some(exposure) { exposure.mention == mention and @has_exposure(exposure) }

  route = try @best_route(@script.revealers[mention.fact], mention.scene)
  Exposure {
    mention,
    scenes: @situations.scenes_on(route),
    choices: @situations.choices_on(route),
    route,
  }
}

// No other route to `goal` that skips those scenes is shorter, or is as short and takes an earlier
// choice.
pub spec fn Plot.is_best_route(self, route: [Size], skipped: [Size], goal: Int) -> Bool {
  @situations.is_route_to(route, goal)
    and @situations.skips(route, skipped)
    and every other: Route {
      if @situations.is_route_to(other.nodes, goal) and @situations.skips(other.nodes, skipped) {
        is_preferred(@situations.graph.exits, route, other.nodes)
      }
    }
}

fn Plot.best_route(self, skipped: [Size], goal: Size) -> List<Size>? {
  proved require goal < @script.scene_count, every scene in skipped { scene < @script.scene_count }
  claim never panics
  claim terminates
  claim (result is not none) == @situations.can_skip(skipped, goal)
  claim if result is some(route) {
    @is_best_route(route, skipped, goal) and has_no_repeats(route)
  }

  stops = @situations.in_scenes(skipped)
  @situations.graph.best_route(stops, @situations.in_scene[goal])
}

// ## Fixes

pub spec fn Plot.has_detours(self, detours: Detours) -> Bool {
  detours.are_those_of(@situations, @script.revealers)
}

// These are exactly the scenes where one more reveal leaves no route that omits the fact.
pub spec fn Plot.are_fixes(self, fixes: [Size], revealers: [Size], goal: Int) -> Bool {
  every scene: Size {
    fixes.has(scene) == not @situations.can_skip(revealers + [scene], goal)
  }
}

// Every fix lies on the exposure's route, since that omits the fact. They're listed in its order.
pub fn Plot.fixes(self, exposure: Exposure, edit detours: Detours) -> List<Size> {
  proved require @has_exposure(exposure), @has_detours(detours)
  claim never panics
  claim terminates
  claim @has_detours(detours)
  claim @are_fixes(result, @script.revealers[exposure.mention.fact], exposure.mention.scene)
  claim is_in_order_of(result, exposure.scenes)

  Exposure { mention, route, scenes, .. } = exposure
  (revealers, goal) = (@script.revealers[mention.fact], mention.scene)
  prove every scene in scenes { scene < @script.scene_count }
  proof fixes_lie_on(@situations, route, scenes, revealers, goal)
  if @needs_detours(scenes) {
    return lists.in_order_of(@unavoidable(mention.fact, scenes, [goal], edit detours), scenes)
  }

  stops = @situations.in_scenes(revealers)
  bottlenecks = @situations.graph.bottlenecks(route, stops, route[route.size - 1])
  found = @situations.scenes_on(bottlenecks)
  proof bottlenecks_are_fixes(self, route, scenes, stops, revealers, bottlenecks, found, goal)
  lists.in_order_of(found, scenes)
}

// A route can skip each situation in a scene and yet have to go through one of them, so they have
// to be tried together. Where each scene has just one, as in every story that has no conditions,
// the graph's bottlenecks are the fixes, and those are much faster to find.
fn Plot.needs_detours(self, scenes: [Size]) -> Bool {
  proved require every scene in scenes { scene < @script.scene_count }

  not scenes.all(scene => @situations.in_scene[scene].size == 1)
}

// Does the slow part of `fixes` ahead of it, and says whether that could be finished within the
// limit on the detours' steps.
pub fn Plot.prepare_fixes(
  self,
  exposure: Exposure,
  edit detours: Detours,
  most_steps: Int,
) -> Bool {
  proved require @has_exposure(exposure), @has_detours(detours)
  claim never panics
  claim terminates
  claim @has_detours(detours)
  claim result or detours.steps.count > most_steps

  Exposure { mention, scenes, .. } = exposure
  if not @needs_detours(scenes) { return true }
  detours.search_within(@situations, @script.revealers, mention.fact, scenes, most_steps)
}

// Those of `scenes` where one more reveal leaves no route to any of the goals that omits the fact.
pub fn Plot.unavoidable(
  self,
  fact: Size,
  scenes: [Size],
  goals: [Size],
  edit detours: Detours,
) -> List<Size> {
  proved require fact < @script.revealers.size, @has_detours(detours)
  proved require every scene in scenes { scene < @script.scene_count }
  proved require every goal in goals { goal < @script.scene_count }
  claim never panics
  claim terminates
  claim @has_detours(detours)
  claim every scene: Size {
    result.has(scene)
      == (scenes.has(scene) and every goal in goals {
        not @situations.can_skip(@script.revealers[fact] + [scene], goal)
      })
  }

  detours.unavoidable(@situations, @script.revealers, fact, scenes, goals)
}
