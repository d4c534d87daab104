// Unfolds a story into a graph in which every choice is open. Its nodes are *situations*: a scene,
// and what some route knows on arriving, of the facts that conditions name there or beyond it.
part proofs/situations

import bitset { BitSet }
import ./graph { Graph, Route }
import ./lists { are_below, inverted, is_rising }
import ./search { Search, is_connected }

// ## A story, with its scenes, facts and choices numbered from 0

pub data Link { scene: Size, leads_to: Size, needs: List<Size> = [], unless: List<Size> = [] }

// `revealers[fact]` lists the scenes that reveal a fact.
pub data Script {
  opening: Size,
  scene_count: Size,
  choices: List<Link>,
  revealers: List<List<Size>>,
}

pub spec fn Script.is_whole(self) -> Bool {
  @opening < @scene_count and are_below(@revealers, @scene_count) and every link in @choices {
    link.scene < @scene_count
      and link.leads_to < @scene_count
      and every fact in link.needs { fact < @revealers.size }
      and every fact in link.unless { fact < @revealers.size }
  }
}

// ## Its situations

// `choices[situation]` lists those that are open, which lead to `graph.exits[situation]`.
pub data Situations {
  graph: Graph,
  choices: List<List<Size>>,
  scene_of: List<Size>,
  in_scene: List<List<Size>>,
}

pub spec fn Situations.is_whole(self) -> Bool {
  @choices.size == @graph.exits.size
    and @scene_of.size == @graph.exits.size
    and lists.are_positions_in(@in_scene, @scene_of)
    and every node in 0..@choices.size {
      @choices[node].size == @graph.exits[node].size
        and is_rising(@choices[node])
        and @scene_of[node] < @in_scene.size
    }
}

// The route has been through a scene that reveals the fact, counting its last.
pub spec fn Situations.teaches(self, script: Script, route: [Size], fact: Int) -> Bool {
  any at in 0..route.size { script.revealers[fact].has(@scene_of[route[at]]) }
}

pub spec fn Situations.is_open_after(self, script: Script, route: [Size], link: Link) -> Bool {
  link.scene == @scene_of[route[route.size - 1]]
    and every fact in link.needs { @teaches(script, route, fact) }
    and every fact in link.unless { not @teaches(script, route, fact) }
}

// Whichever route arrives at a situation, its choices are just those that are open to that route.
pub spec fn Situations.have_the_open_choices(self, script: Script) -> Bool {
  opaque

  every route: Route {
    if @graph.is_route(route.nodes) {
      every choice in 0..script.choices.size {
        @choices[route.nodes[route.nodes.size - 1]].has(choice)
          == @is_open_after(script, route.nodes, script.choices[choice])
      }
    }
  }
}

pub spec fn Situations.are_those_of(self, script: Script) -> Bool {
  script.is_whole()
    and @is_whole()
    and @in_scene.size == script.scene_count
    and @scene_of[@graph.opening] == script.opening
    and are_below(@choices, script.choices.size)
    and every node in 0..@choices.size {
      every at in 0..@choices[node].size {
        @scene_of[@graph.exits[node][at]] == script.choices[@choices[node][at]].leads_to
      }
    }
    and @have_the_open_choices(script)
}

// ## Routes through them

pub spec fn Situations.is_route_to(self, route: [Size], scene: Int) -> Bool {
  @graph.is_route(route) and @scene_of[route[route.size - 1]] == scene
}

// The route has been through none of these scenes when it arrives at its last one.
pub spec fn Situations.skips(self, route: [Size], scenes: [Size]) -> Bool {
  every at in 0..route.size - 1 {
    route[at] < @scene_of.size and not scenes.has(@scene_of[route[at]])
  }
}

pub spec fn Situations.can_skip(self, scenes: [Size], scene: Int) -> Bool {
  any route: Route {
    @is_route_to(route.nodes, scene) and @skips(route.nodes, scenes)
  }
}

pub spec fn Situations.can_pass(self, scenes: [Size], scene: Int) -> Bool {
  any route: Route {
    @is_route_to(route.nodes, scene) and not @skips(route.nodes, scenes)
  }
}

pub spec fn Situations.can_reach(self, scene: Int) -> Bool {
  any route: Route { @is_route_to(route.nodes, scene) }
}

pub spec fn Situations.can_take(self, choice: Int) -> Bool {
  any node in 0..@choices.size { @graph.can_reach(node) and @choices[node].has(choice) }
}

// `nodes` are the situations in those scenes.
pub spec fn Situations.are_in(self, nodes: [Size], scenes: [Size]) -> Bool {
  every node in nodes { node < @scene_of.size }
    and every node in 0..@scene_of.size { nodes.has(node) == scenes.has(@scene_of[node]) }
}

pub fn Situations.in_scenes(self, scenes: [Size]) -> List<Size> {
  proved require @is_whole(), every scene in scenes { scene < @in_scene.size }
  claim never panics
  claim @are_in(result, scenes)

  scenes.flat_map(scene => @in_scene[scene])
}

pub spec fn Situations.visits(self, route: [Size], scenes: [Size]) -> Bool {
  scenes.size == route.size and every at in 0..route.size {
    route[at] < @scene_of.size and scenes[at] == @scene_of[route[at]]
  }
}

pub fn Situations.scenes_on(self, route: [Size]) -> List<Size> {
  proved require every node in route { node < @scene_of.size }
  claim never panics
  claim @visits(route, result)

  route.map(node => @scene_of[node])
}

// The choice is open in one situation, and leads to the other.
pub spec fn Situations.links(self, from: Int, choice: Int, to: Int) -> Bool {
  0 <= from < min(@choices.size, @graph.exits.size)
    and any at in 0..min(@choices[from].size, @graph.exits[from].size) {
      @choices[from][at] == choice and @graph.exits[from][at] == to
    }
}

pub spec fn Situations.takes(self, route: [Size], choices: [Size]) -> Bool {
  route.size == choices.size + 1
    and every at in 0..choices.size { @links(route[at], choices[at], route[at + 1]) }
}

pub spec fn Situations.takes_the_oldest(self, route: [Size], choices: [Size]) -> Bool {
  @takes(route, choices) and every at in 0..choices.size {
    every other in 0..choices[at] { not @links(route[at], other, route[at + 1]) }
  }
}

pub fn Situations.choices_on(self, route: [Size]) -> List<Size> {
  proved require @is_whole(), is_connected(@graph.exits, route)
  claim never panics
  claim @takes_the_oldest(route, result)

  List.filled_by(route.size - 1, at => @oldest_choice(route[at], route[at + 1]))
}

pub fn Situations.oldest_choice(self, from: Size, to: Size) -> Size {
  proved require @is_whole(), from < @choices.size, @graph.exits[from].has(to)
  claim never panics
  claim @links(from, result, to) and every other in 0..result { not @links(from, other, to) }

  @choices[from][@graph.exits[from].find(to) else panic("a choice leads there")]
}

// ## Finding them

// The most situations to work through, and the most choices that they may offer, open or not.
pub data Limit { situations: Count, choices: Count }
pub type Count = Int where 0 <= it <= 1_000_000_000

// Returns none if the story is over the limit.
pub fn Script.unfold(self, limit: Limit) -> Situations? {
  proved require @is_whole()
  claim never panics
  claim terminates
  claim if result is some(situations) { situations.are_those_of(self) }

  scenes = @scenes()
  var found = Found { list: [], numbers: Map() }
  _ = found.number_of(Situation { scene: @opening, knows: BitSet() })
  var exits = List<List<Size>>(), choices = List<List<Size>>(), offered = 0
  while exits.size < found.list.size {
    invariant @is_unfolding(scenes, found.list, choices, exits)
    decreases limit.situations - exits.size

    here = found.list[exits.size]
    offered += scenes[here.scene].choices.size
    if found.list.size > limit.situations or offered > limit.choices { return none }
    (open, arrivals) = @leave(scenes, here, edit found)
    choices.push(open)
    exits.push(arrivals)
  }

  scene_of = found.list.map(situation => situation.scene)
  in_scene = lists.positions_of_each(scene_of, @scene_count)
  situations = Situations { graph: Graph(0, exits), choices, scene_of, in_scene }
  proof unfolds_exactly(self, scenes, found.list, situations)
  situations
}

// A fact `matters` if a condition names it in this scene, or in any that its choices lead on to.
data Scene { choices: List<Size>, reveals: BitSet, matters: BitSet }

fn Script.scenes(self) -> List<Scene> {
  proved require @is_whole()
  claim never panics
  claim @has_scenes(result)

  choices = lists.positions_of_each(@choices.map(link => link.scene), @scene_count)
  reveals = inverted(@revealers, @scene_count)
  matters = @facts_that_matter()
  List.filled_by(@scene_count, scene => Scene {
    choices: choices[scene],
    reveals: BitSet.of(reveals[scene]),
    matters: matters[scene],
  })
}

// Searches backward from the choices that name each fact.
fn Script.facts_that_matter(self) -> List<BitSet> {
  proved require @is_whole()
  claim never panics
  claim result.size == @scene_count and every link in @choices {
    every fact in 0..@revealers.size {
      link.keeps_what_matters(result[link.scene], result[link.leads_to], fact)
    }
  }

  entrances = @scenes_by(@choices.map(link => List.filled(1, link.leads_to)), @scene_count)
  named_in = @scenes_by(@choices.map(link => link.needs + link.unless), @revealers.size)
  prove every link in @choices { entrances[link.leads_to].has(link.scene) }

  var matters = List.filled(@scene_count, BitSet())
  for fact, starts in named_in {
    invariant matters.size == @scene_count and every link in @choices {
      every done in 0..fact {
        link.keeps_what_matters(matters[link.scene], matters[link.leads_to], done)
      }
    }

    invariant every scene in 0..matters.size {
      every later in fact..named_in.size { not matters[scene].has(later) }
    }

    if not starts.is_empty() {
      add_where_reached(edit matters, fact, Search.new(entrances, starts, []))
    }
  }

  matters
}

fn add_where_reached(edit sets: List<BitSet>, fact: Size, found: Search) {
  proved require sets.size == found.arrivals.size
  claim sets.size == (old sets).size and every scene in 0..sets.size {
    every other: Size {
      sets[scene].has(other)
        == ((old sets)[scene].has(other) or (other == fact and found.has_reached(scene)))
    }
  }

  for done, arrival in found.arrivals {
    invariant sets.size == (old sets).size and every scene in 0..sets.size {
      every other: Size {
        sets[scene].has(other)
          == ((old sets)[scene].has(other)
            or (other == fact and scene < done and found.has_reached(scene)))
      }
    }

    if arrival is not none { sets[done].add(fact) }
  }
}

// Given some numbers for each choice, lists the scenes whose choices have each number.
fn Script.scenes_by(self, numbers: [List<Size>], count: Size) -> List<List<Size>> {
  proved require @is_whole(), numbers.size == @choices.size, are_below(numbers, count)
  claim never panics
  claim result.size == count and are_below(result, @scene_count)
  claim every choice in 0..numbers.size {
    every number in numbers[choice] { result[number].has(@choices[choice].scene) }
  }

  inverted(numbers, count).map(choices => choices.map(choice => @choices[choice].scene))
}

data Situation { scene: Size, knows: BitSet }

// Returns the choices that are open here, and the number of the situation that each leads to.
fn Script.leave(
  self,
  scenes: [Scene],
  here: Situation,
  edit found: Found,
) -> (List<Size>, List<Size>) {
  proved require @has_scenes(scenes), here.scene < scenes.size
  proved require found.list.size + scenes[here.scene].choices.size < u32.max_value()
  proved require every situation in found.list { situation.scene < @scene_count }
  claim never panics
  claim starts_with(found.list, old found.list)
    and every situation in found.list { situation.scene < @scene_count }
  claim @are_open_in(here, result.0) and @are_steps(scenes, found.list, here, result.0, result.1)

  var knows = copy here.knows
  knows.add_all(scenes[here.scene].reveals)
  prove every fact in 0..@revealers.size { knows.has(fact) == @knows_on_leaving(here, fact) }
  open = scenes[here.scene].choices.filter(choice => @choices[choice].is_open(knows))
  prove @are_open_in(here, open)
  var arrivals = List<Size>()
  for at, choice in open {
    invariant starts_with(found.list, old found.list)
      and found.list.size <= (old found.list).size + at

    // Each choice so far leads to a situation that remembers all that still matters.
    invariant @are_steps(scenes, found.list, here, open[..at], arrivals)

    var next = Situation { scene: @choices[choice].leads_to, knows }
    next.knows.retain_all(scenes[next.scene].matters)
    arrivals.push(found.number_of(next))
  }

  (open, arrivals)
}

fn Link.is_open(self, knows: BitSet) -> Bool {
  @needs.all(fact => knows.has(fact)) and not @unless.any(fact => knows.has(fact))
}

// The situations so far, numbered in the order that they were found.
type Found { list: List<Situation>, numbers: Map<(Size, List<u64>), Size> }
  claim @numbers.size <= @list.size and every _, number in @numbers { number < @list.size }

// Adds the situation if it's new.
fn Found.number_of(edit self, take situation: Situation) -> Size {
  proved require @list.size < u32.max_value()
  claim never panics
  claim starts_with(@list, old @list)
    and @list.size == max((old @list).size, result + 1)
    and result <= (old @list).size
  claim @list[result].scene == old situation.scene
  claim every fact: Size {
    @list[result].knows.has(fact) == (old situation).knows.has(fact)
  }

  key = (situation.scene, copy situation.knows.key())

  // Equal keys mean equal situations. They're compared too, since proofs can't see into a key.
  if @numbers.get(key) is some(number) and @list[number].is_same_as(situation) { return number }
  @numbers[key] = @list.size
  @list.push(situation)
  @list.size - 1
}

fn Situation.is_same_as(self, other: Situation) -> Bool {
  @scene == other.scene and @knows.has_all(other.knows) and other.knows.has_all(@knows)
}
