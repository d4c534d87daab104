// Why a situation has the choices that are open to every route to it, though it forgets most facts.
part of situations

// A fact matters where a condition names it, and wherever a choice leads to a scene where it
// matters.
spec fn Link.keeps_what_matters(self, here: BitSet, beyond: BitSet, fact: Int) -> Bool {
  if @needs.has(fact) or @unless.has(fact) or beyond.has(fact) { here.has(fact) } else { true }
}

spec fn Script.has_scenes(self, scenes: [Scene]) -> Bool {
  @is_whole()
    and scenes.size == @scene_count
    and every scene in 0..scenes.size {
      is_rising(scenes[scene].choices)
        and every choice in scenes[scene].choices { choice < @choices.size }
        and every choice in 0..@choices.size {
          scenes[scene].choices.has(choice) == (@choices[choice].scene == scene)
        }
        and every fact in 0..@revealers.size {
          scenes[scene].reveals.has(fact) == @revealers[fact].has(scene)
        }
    }
    and every link in @choices {
      every fact in 0..@revealers.size {
        link.keeps_what_matters(scenes[link.scene].matters, scenes[link.leads_to].matters, fact)
      }
    }
}

spec fn Script.knows_on_leaving(self, here: Situation, fact: Int) -> Bool {
  here.knows.has(fact) or (0 <= fact < @revealers.size and @revealers[fact].has(here.scene))
}

spec fn Script.is_open_in(self, here: Situation, link: Link) -> Bool {
  link.scene == here.scene
    and every fact in link.needs { @knows_on_leaving(here, fact) }
    and every fact in link.unless { not @knows_on_leaving(here, fact) }
}

spec fn Script.are_open_in(self, here: Situation, open: [Size]) -> Bool {
  is_rising(open)
    and every choice in open { choice < @choices.size }
    and every choice in 0..@choices.size { open.has(choice) == @is_open_in(here, @choices[choice]) }
}

// Taking the choice leads from `here` to `next`, which remembers all that still matters.
spec fn Script.is_step(
  self,
  scenes: [Scene],
  here: Situation,
  choice: Size,
  next: Situation,
) -> Bool {
  choice < @choices.size
    and next.scene == @choices[choice].leads_to
    and next.scene < scenes.size
    and every fact in 0..@revealers.size {
      if scenes[next.scene].matters.has(fact) {
        next.knows.has(fact) == @knows_on_leaving(here, fact)
      }
    }
}

spec fn Script.are_steps(
  self,
  scenes: [Scene],
  list: [Situation],
  here: Situation,
  open: [Size],
  arrivals: [Size],
) -> Bool {
  arrivals.size == open.size and every at in 0..open.size {
    arrivals[at] < list.size and @is_step(scenes, here, open[at], list[arrivals[at]])
  }
}

// The list begins at the opening, and those of its situations that have been left have the right
// exits.
spec fn Script.is_unfolding(
  self,
  scenes: [Scene],
  list: [Situation],
  choices: [List<Size>],
  exits: [List<Size>],
) -> Bool {
  list.size > 0
    and list[0].scene == @opening
    and every fact in 0..@revealers.size { not list[0].knows.has(fact) }
    and every situation in list { situation.scene < @scene_count }
    and choices.size == exits.size
    and exits.size <= list.size
    and every node in 0..exits.size { @are_open_in(list[node], choices[node]) }
    and every node in 0..exits.size {
      @are_steps(scenes, list, list[node], choices[node], exits[node])
    }
}

spec fn starts_with(list: [Situation], before: [Situation]) -> Bool {
  before.size <= list.size and every at in 0..before.size { identical(list[at], before[at]) }
}

spec fn Situations.come_from(self, script: Script, scenes: [Scene], list: [Situation]) -> Bool {
  script.has_scenes(scenes)
    and script.is_unfolding(scenes, list, @choices, @graph.exits)
    and @graph.opening == 0
    and @graph.exits.size == list.size
    and @scene_of.size == list.size
    and every node in 0..list.size { @scene_of[node] == list[node].scene }
}

// Of the facts that matter there, a situation knows just those that any route to it has taught.
proof fn remembers_what_matters(
  script: Script,
  scenes: [Scene],
  list: [Situation],
  all: Situations,
  route: [Size],
  fact: Size,
) {
  require all.come_from(script, scenes, list),
    all.graph.is_route(route),
    fact < script.revealers.size
  require scenes[list[route[route.size - 1]].scene].matters.has(fact)
  claim script.knows_on_leaving(list[route[route.size - 1]], fact)
    == all.teaches(script, route, fact)
  decreases route.size

  if route.size > 1 {
    (from, to) = (route[route.size - 2], route[route.size - 1])
    if all.graph.exits[from].find(to) is some(at) {
      prove script.is_step(scenes, list[from], all.choices[from][at], list[to])
      remembers_what_matters(script, scenes, list, all, route[..route.size - 1], fact)
    }
  }
}

proof fn opens_the_same_choice(
  script: Script,
  scenes: [Scene],
  list: [Situation],
  all: Situations,
  route: [Size],
  choice: Int,
) {
  require all.come_from(script, scenes, list),
    all.graph.is_route(route),
    0 <= choice < script.choices.size
  claim all.choices[route[route.size - 1]].has(choice)
    == all.is_open_after(script, route, script.choices[choice])

  (here, link) = (list[route[route.size - 1]], script.choices[choice])
  prove all.choices[route[route.size - 1]].has(choice) == script.is_open_in(here, link)
  prove every fact in 0..script.revealers.size {
    if link.scene == here.scene and (link.needs.has(fact) or link.unless.has(fact)) {
      script.knows_on_leaving(here, fact) == all.teaches(script, route, fact)
    }
  } by {
    remembers_what_matters(script, scenes, list, all, route, fact)
  }
}

proof fn unfolds_exactly(script: Script, scenes: [Scene], list: [Situation], all: Situations) {
  require all.come_from(script, scenes, list)
  require lists.are_positions_in(all.in_scene, all.scene_of),
    all.in_scene.size == script.scene_count
  claim all.are_those_of(script)

  prove every route: Route {
    every choice in 0..script.choices.size {
      if all.graph.is_route(route.nodes) {
        all.choices[route.nodes[route.nodes.size - 1]].has(choice)
          == all.is_open_after(script, route.nodes, script.choices[choice])
      }
    }
  } by {
    opens_the_same_choice(script, scenes, list, all, route.nodes, choice)
  }
}
