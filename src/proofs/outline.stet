// Why what's true of a plot's numbers is true of its draft's names.
part of outline

// The same list of scenes, by number and by name. Whatever is asked of it gets one answer.
spec fn Outline.are_same_route(
  self,
  numbers: [Size],
  route: [Text],
  goal: Text,
  fact: Text,
) -> Bool {
  @scenes.spell(numbers, route)
    and @plot.graph.is_route_to(numbers, @scenes.number(goal))
    and @draft.is_route_to(route, goal)
    and avoids(numbers, @revealers(fact)) == not @draft.reveals_on(route, fact)
}

pub spec fn Outline.revealers(self, fact: Text) -> [Size] {
  claim every scene in 0..@scenes.list.size {
    result.has(scene) == @draft.has_reveal(@scenes.list[scene], fact)
  }

  if @facts.list.has(fact) { @plot.revealers[@facts.number(fact)] } else { [] }
}

spec fn Outline.named(self, numbers: [Size], goal: Text, fact: Text) -> draft.Route {
  require @scenes.list.has(goal), @plot.graph.is_route_to(numbers, @scenes.number(goal))
  claim @are_same_route(numbers, result.scenes, goal, fact)

  draft.Route { scenes: numbers.map(number => @scenes.list[number]) }
}

spec fn Outline.numbered(self, route: [Text], goal: Text, fact: Text) -> graph.Route {
  require @draft.is_route_to(route, goal)
  claim @are_same_route(result.nodes, route, goal, fact)

  prove every at in 0..route.size { @scenes.list.has(route[at]) }

  graph.Route { nodes: route.map(name => @scenes.number(name)) }
}

// The draft and the plot agree about this fact, on arriving at `goal`.
pub spec fn Outline.agrees_on(self, fact: Text, goal: Text) -> Bool {
  (number, revealers) = (@scenes.number(goal), @revealers(fact))
  @draft.can_reach(goal) == @plot.graph.can_reach(number)
    and @draft.is_premature(fact, goal) == @plot.graph.can_skip(revealers, number)
    and @draft.is_possible(fact, goal) == @plot.can_pass(revealers, number)
    and @draft.is_certain(fact, goal)
      == (@plot.graph.can_reach(number) and not @plot.graph.can_skip(revealers, number))
}

pub proof fn reaches_the_same_scenes(story: Outline, goal: Text) {
  require story.scenes.list.has(goal)
  claim story.draft.can_reach(goal) == story.plot.graph.can_reach(story.scenes.number(goal))

  has_the_same_routes(story, goal, "any fact")
}

pub proof fn has_the_same_routes(story: Outline, goal: Text, fact: Text) {
  require story.scenes.list.has(goal)
  claim story.agrees_on(fact, goal)

  prove every route: draft.Route {
    if story.draft.is_route_to(route.scenes, goal) {
      any numbers: graph.Route {
        story.are_same_route(numbers.nodes, route.scenes, goal, fact)
      }
    }
  } by {
    numbers = story.numbered(route.scenes, goal, fact)
    prove story.are_same_route(numbers.nodes, route.scenes, goal, fact)
  }

  prove every numbers: graph.Route {
    if story.plot.graph.is_route_to(numbers.nodes, story.scenes.number(goal)) {
      any route: draft.Route {
        story.are_same_route(numbers.nodes, route.scenes, goal, fact)
      }
    }
  } by {
    route = story.named(numbers.nodes, goal, fact)
    prove story.are_same_route(numbers.nodes, route.scenes, goal, fact)
  }
}

pub proof fn has_the_same_fix(story: Outline, goal: Text, fact: Text, fix: Size) {
  require story.scenes.list.has(goal), fix < story.scenes.list.size
  claim story.draft.is_fix(story.scenes.list[fix], fact, goal)
    == not story.plot.graph.can_skip(story.revealers(fact) + [fix], story.scenes.number(goal))

  (name, skipped) = (story.scenes.list[fix], story.revealers(fact) + [fix])
  prove every route: draft.Route {
    if story.draft.exposes(route.scenes, fact, goal) and not draft.passes(route.scenes, name) {
      story.plot.graph.can_skip(skipped, story.scenes.number(goal))
    }
  } by {
    numbers = story.numbered(route.scenes, goal, fact)
    prove story.plot.graph.is_route_to(numbers.nodes, story.scenes.number(goal))
    prove avoids(numbers.nodes, skipped)
  }

  prove every numbers: graph.Route {
    if story.plot.graph.is_route_to(numbers.nodes, story.scenes.number(goal))
        and avoids(numbers.nodes, skipped) {
      not story.draft.is_fix(name, fact, goal)
    }
  } by {
    route = story.named(numbers.nodes, goal, fact)
    prove story.draft.exposes(route.scenes, fact, goal)
    prove not draft.passes(route.scenes, name)
  }
}

pub proof fn has_the_same_fixes(
  story: Outline,
  goal: Text,
  fact: Text,
  numbers: [Size],
  route: [Text],
) {
  require story.scenes.list.has(goal), story.scenes.spell(numbers, route)
  claim story.scenes.spell(
    story.plot.graph.bottlenecks_among(numbers, story.revealers(fact), story.scenes.number(goal)),
    route.filter(fix => story.draft.is_fix(fix, fact, goal)),
  )
  decreases route.size

  if route.size > 0 {
    last = route.size - 1
    has_the_same_fixes(story, goal, fact, numbers[..last], route[..last])
    has_the_same_fix(story, goal, fact, numbers[last])
  }
}

pub proof fn prefers_the_same_route(
  story: Outline,
  goal: Text,
  fact: Text,
  numbers: [Size],
  route: [Text],
) {
  require story.scenes.list.has(goal), story.scenes.spell(numbers, route)
  require story.plot.graph.is_route_to(numbers, story.scenes.number(goal)),
    avoids(numbers, story.revealers(fact))
  require every other: graph.Route {
    if story.plot.graph.is_route_to(other.nodes, story.scenes.number(goal))
        and avoids(other.nodes, story.revealers(fact)) {
      is_preferred(story.plot.graph.exits, numbers, other.nodes)
    }
  }

  claim story.draft.is_best_route(route, fact, goal)

  prove story.named(numbers, goal, fact).scenes == route
  prove story.draft.exposes(route, fact, goal)
  prove every other: draft.Route {
    if story.draft.exposes(other.scenes, fact, goal) { story.draft.prefers(route, other.scenes) }
  } by {
    other_numbers = story.numbered(other.scenes, goal, fact)
    prove is_preferred(story.plot.graph.exits, numbers, other_numbers.nodes)
  }
}
