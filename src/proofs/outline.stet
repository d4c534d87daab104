// Why the routes that can be played in a draft are just the paths through its situations.
part of outline

pub spec fn Outline.revealers(self, fact: Text) -> [Size] {
  claim every scene in 0..@scenes.list.size {
    result.has(scene) == @draft.has_reveal(@scenes.list[scene], fact)
  }

  if @facts.list.has(fact) { @plot.script.revealers[@facts.number(fact)] } else { [] }
}

// The path starts at the opening, and its situations are in the first of these scenes.
spec fn Outline.begins(self, path: [Size], scenes: [Text]) -> Bool {
  @plot.situations.graph.is_route(path) and path.size <= scenes.size and every at in 0..path.size {
    scenes[at] == @scenes.list[@plot.situations.scene_of[path[at]]]
  }
}

pub spec fn Outline.are_same_route(self, path: [Size], route: draft.Route) -> Bool {
  @begins(path, route.scenes)
    and path.size == route.scenes.size
    and @plot.situations.takes(path, route.choices)
}

proof fn opens_the_same(story: Outline, path: [Size], scenes: [Text], choice: Size) {
  require story.begins(path, scenes), choice < story.draft.choices.size
  claim story.plot.situations.choices[path[path.size - 1]].has(choice)
    == (story.draft.choices[choice].scene == scenes[path.size - 1]
      and story.draft.is_open(story.draft.choices[choice], scenes, path.size - 1))

  (all, script) = (story.plot.situations, story.plot.script)
  whole = graph.Route { nodes: path }
  prove all.choices[path[path.size - 1]].has(choice)
    == all.is_open_after(script, whole.nodes, script.choices[choice])
  prove is_link_of(story.draft.choices[choice], story.scenes, story.facts, script.choices[choice])
  prove every fact in 0..story.facts.list.size {
    all.teaches(script, path, fact)
      == story.draft.has_learned(scenes, path.size - 1, story.facts.list[fact])
  }
}

proof fn can_be_played(story: Outline, path: [Size], route: draft.Route) {
  require story.are_same_route(path, route)
  claim story.draft.is_route(route)

  prove every at in 0..route.choices.size { story.draft.can_take(route, at) } by {
    choice = route.choices[at]
    opens_the_same(story, path[..at + 1], route.scenes, choice)
  }
}

spec fn Outline.choices_along(self, path: [Size]) -> [Size] {
  require @plot.situations.graph.is_route(path)
  claim @plot.situations.takes(path, result)
  decreases path.size

  if path.size == 1 { return [] }
  (from, to) = (path[path.size - 2], path[path.size - 1])
  at = @plot.situations.graph.exits[from].find(to) else return []
  prove @plot.situations.links(from, @plot.situations.choices[from][at], to)
  @choices_along(path[..path.size - 1]) + [@plot.situations.choices[from][at]]
}

spec fn Outline.named(self, path: [Size]) -> draft.Route {
  opaque

  require @plot.situations.graph.is_route(path)
  claim @are_same_route(path, result) and @draft.is_route(result)

  route = draft.Route {
    scenes: path.map(node => @scenes.list[@plot.situations.scene_of[node]]),
    choices: @choices_along(path),
  }

  proof can_be_played(self, path, route)
  route
}

// The path of a route's first choices.
spec fn Outline.path_of(self, route: draft.Route, count: Int) -> [Size] {
  require @draft.is_route(route), 0 <= count <= route.choices.size
  claim @begins(result, route.scenes) and @plot.situations.takes(result, route.choices[..count])
  decreases count

  if count == 0 { return [@plot.situations.graph.opening] }
  (before, choice) = (@path_of(route, count - 1), route.choices[count - 1])
  from = before[count - 1]
  prove @draft.can_take(route, count - 1)
  prove @plot.situations.choices[from].has(choice) by {
    opens_the_same(self, before, route.scenes, choice)
  }

  at = @plot.situations.choices[from].find(choice) else return []
  to = @plot.situations.graph.exits[from][at]
  prove @plot.situations.links(from, choice, to)
  prove route.scenes[count] == @scenes.list[@plot.situations.scene_of[to]]
  before + [to]
}

spec fn Outline.numbered(self, route: draft.Route) -> graph.Route {
  opaque

  require @draft.is_route(route)
  claim @are_same_route(result.nodes, route)

  graph.Route { nodes: @path_of(route, route.choices.size) }
}

proof fn ends_the_same(story: Outline, path: [Size], route: draft.Route, goal: Text, fact: Text) {
  require story.are_same_route(path, route),
    story.draft.is_route(route),
    story.scenes.list.has(goal)
  claim story.draft.is_route_to(route, goal)
    == story.plot.situations.is_route_to(path, story.scenes.number(goal))
  claim story.draft.reveals_on(route.scenes, fact)
    == not story.plot.situations.skips(path, story.revealers(fact))
}

// The draft and the plot agree about this fact, on arriving at `goal`.
pub spec fn Outline.agrees_on(self, fact: Text, goal: Text) -> Bool {
  (all, number, revealers) = (@plot.situations, @scenes.number(goal), @revealers(fact))
  @draft.can_reach(goal) == all.can_reach(number)
    and @draft.is_premature(fact, goal) == all.can_skip(revealers, number)
    and @draft.is_possible(fact, goal) == all.can_pass(revealers, number)
    and @draft.is_certain(fact, goal)
      == (all.can_reach(number) and not all.can_skip(revealers, number))
}

pub proof fn reaches_the_same_scenes(story: Outline, goal: Text) {
  require story.scenes.list.has(goal)
  claim story.draft.can_reach(goal) == story.plot.situations.can_reach(story.scenes.number(goal))

  has_the_same_routes(story, goal, "any fact")
}

pub proof fn has_the_same_routes(story: Outline, goal: Text, fact: Text) {
  require story.scenes.list.has(goal)
  claim story.agrees_on(fact, goal)

  (all, number, revealers) =
    (story.plot.situations, story.scenes.number(goal), story.revealers(fact))
  prove every route: draft.Route {
    if story.draft.is_route_to(route, goal) {
      all.can_reach(number)
        and if story.draft.reveals_on(route.scenes, fact) {
          all.can_pass(revealers, number)
        } else {
          all.can_skip(revealers, number)
        }
    }
  } by {
    ends_the_same(story, story.numbered(route).nodes, route, goal, fact)
  }

  prove every path: graph.Route {
    if all.is_route_to(path.nodes, number) {
      story.draft.can_reach(goal)
        and if all.skips(path.nodes, revealers) {
          story.draft.is_premature(fact, goal)
        } else {
          story.draft.is_possible(fact, goal)
        }
    }
  } by {
    ends_the_same(story, path.nodes, story.named(path.nodes), goal, fact)
  }
}

pub proof fn takes_the_same_choices(story: Outline, choice: Size) {
  spec all = story.plot.situations

  claim all.can_take(choice)
    == any route: draft.Route { story.draft.is_route(route) and route.choices.has(choice) }

  prove every route: draft.Route {
    every at in 0..route.choices.size {
      if story.draft.is_route(route) and route.choices[at] == choice { all.can_take(choice) }
    }
  } by {
    path = story.numbered(route).nodes
    head = graph.Route { nodes: path[..at + 1] }
    prove all.graph.is_route_to(head.nodes, path[at])
  }

  prove every head: graph.Route {
    if all.graph.is_route(head.nodes) and all.choices[head.nodes[head.nodes.size - 1]].has(choice) {
      any route: draft.Route { story.draft.is_route(route) and route.choices.has(choice) }
    }
  } by {
    can_go_on(story, head.nodes, choice)
  }
}

proof fn can_go_on(story: Outline, head: [Size], choice: Size) {
  spec all = story.plot.situations

  require all.graph.is_route(head), all.choices[head[head.size - 1]].has(choice)

  claim any route: draft.Route { story.draft.is_route(route) and route.choices.has(choice) }

  (from, before) = (head[head.size - 1], story.named(head))
  if all.choices[from].find(choice) is some(at) {
    to = all.graph.exits[from][at]
    longer = draft.Route {
      scenes: before.scenes + [story.scenes.list[all.scene_of[to]]],
      choices: before.choices + [choice],
    }

    can_be_played(story, head + [to], longer)
  }
}

proof fn passes_the_same(
  story: Outline,
  path: [Size],
  route: draft.Route,
  skipped: [Size],
  fix: Size,
) {
  require story.are_same_route(path, route), fix < story.scenes.list.size
  claim story.plot.situations.skips(path, skipped + [fix])
    == (story.plot.situations.skips(path, skipped)
      and not draft.passes(route.scenes, story.scenes.list[fix]))
}

pub proof fn has_the_same_fix(story: Outline, goal: Text, fact: Text, fix: Size) {
  require story.scenes.list.has(goal), fix < story.scenes.list.size
  claim story.draft.is_fix(story.scenes.list[fix], fact, goal)
    == not story.plot.situations.can_skip(story.revealers(fact) + [fix], story.scenes.number(goal))

  (all, name, skipped) =
    (story.plot.situations, story.scenes.list[fix], story.revealers(fact) + [fix])
  prove every route: draft.Route {
    if story.draft.exposes(route, fact, goal) and not draft.passes(route.scenes, name) {
      all.can_skip(skipped, story.scenes.number(goal))
    }
  } by {
    path = story.numbered(route)
    ends_the_same(story, path.nodes, route, goal, fact)
  }

  prove every path: graph.Route {
    if all.is_route_to(path.nodes, story.scenes.number(goal)) and all.skips(path.nodes, skipped) {
      not story.draft.is_fix(name, fact, goal)
    }
  } by {
    route = story.named(path.nodes)
    passes_the_same(story, path.nodes, route, story.revealers(fact), fix)
  }
}

pub proof fn has_the_same_fixes(
  story: Outline,
  goal: Text,
  fact: Text,
  numbers: [Size],
  fixes: [Text],
) {
  require story.scenes.list.has(goal),
    story.scenes.spell(numbers, fixes),
    story.draft.is_premature(fact, goal)
  require story.plot.are_fixes(numbers, story.revealers(fact), story.scenes.number(goal))
  claim every fix: Text { fixes.has(fix) == story.draft.is_fix(fix, fact, goal) }

  prove every fix: Text {
    if story.scenes.list.has(fix) { fixes.has(fix) == story.draft.is_fix(fix, fact, goal) }
  } by {
    has_the_same_fix(story, goal, fact, story.scenes.number(fix))
    prove fixes.has(fix) == numbers.has(story.scenes.number(fix))
  }

  prove every route: draft.Route {
    every at in 0..route.scenes.size - 1 {
      if story.draft.is_route(route) { story.scenes.list.has(route.scenes[at]) }
    }
  }
}

pub proof fn keep_their_order(
  names: Names,
  numbers: [Size],
  order: [Size],
  items: [Text],
  named_order: [Text],
) {
  require names.spell(numbers, items),
    names.spell(order, named_order),
    lists.is_in_order_of(numbers, order)
  claim lists.is_in_order_of(items, named_order)
}

// Two paths that have taken the same choices are in the same situation.
proof fn stay_together(
  all: Situations,
  path: [Size],
  choices: [Size],
  other: [Size],
  others: [Size],
  at: Int,
) {
  require all.is_whole(), all.takes(path, choices), all.takes(other, others), path[0] == other[0]
  require 0 <= at <= min(choices.size, others.size), choices[..at] == others[..at]
  claim path[at] == other[at]
  decreases at

  if at > 0 { stay_together(all, path, choices, other, others, at - 1) }
}

proof fn prefers_older_choices(
  all: Situations,
  path: [Size],
  choices: [Size],
  other: [Size],
  others: [Size],
) {
  require all.is_whole(), all.graph.is_route(path), all.graph.is_route(other)
  require all.takes_the_oldest(path, choices),
    all.takes(other, others),
    search.is_preferred(all.graph.exits, path, other)
  claim draft.are_preferred(choices, others)

  prove every at in 0..choices.size {
    if choices.size == others.size and choices[..at] == others[..at] { choices[at] <= others[at] }
  } by {
    stay_together(all, path, choices, other, others, at)
    if all.graph.exits[path[at]].find(path[at + 1]) is some(first) {
      prove all.links(path[at], all.choices[path[at]][first], path[at + 1])
    }
  }
}

pub proof fn prefers_the_same_route(
  story: Outline,
  goal: Text,
  fact: Text,
  path: [Size],
  route: draft.Route,
) {
  require story.scenes.list.has(goal), story.are_same_route(path, route)
  require story.plot.is_best_route(path, story.revealers(fact), story.scenes.number(goal))
  require story.plot.situations.takes_the_oldest(path, route.choices)
  claim story.draft.is_best_route(route, fact, goal)

  can_be_played(story, path, route)
  prove every other: draft.Route {
    if story.draft.exposes(other, fact, goal) { draft.are_preferred(route.choices, other.choices) }
  } by {
    other_path = story.numbered(other)
    prefers_older_choices(
      story.plot.situations, path, route.choices, other_path.nodes, other.choices,
    )
  }
}
