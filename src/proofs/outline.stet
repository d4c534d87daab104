// Why what's true of a plot's numbers is true of its draft's names.
part of outline

// The same list of scenes, by number and by name. Whatever is asked of it gets one answer.
spec fn Outline.are_same_route(
  self,
  numbers: [Size],
  route: [Text],
  goal: Text,
  fact: Text,
) -> Bool {
  @scenes.spell(numbers, route)
    and @plot.is_route_to(numbers, @scenes.number(goal))
    and @draft.is_route_to(route, goal)
    and avoids(numbers, @revealers(fact)) == not @draft.reveals_on(route, fact)
}

pub spec fn Outline.revealers(self, fact: Text) -> [Size] {
  claim every scene in 0..@scenes.list.size {
    result.has(scene) == @draft.has_reveal(@scenes.list[scene], fact)
  }

  if @facts.list.has(fact) { @plot.revealers[@facts.number(fact)] } else { [] }
}

spec fn Outline.named(self, numbers: [Size], goal: Text, fact: Text) -> draft.Route {
  require @scenes.list.has(goal), @plot.is_route_to(numbers, @scenes.number(goal))
  claim @are_same_route(numbers, result.scenes, goal, fact)

  draft.Route { scenes: numbers.map(number => @scenes.list[number]) }
}

spec fn Outline.numbered(self, route: [Text], goal: Text, fact: Text) -> plot.Route {
  require @draft.is_route_to(route, goal)
  claim @are_same_route(result.scenes, route, goal, fact)

  prove every at in 0..route.size { @scenes.list.has(route[at]) }

  plot.Route { scenes: route.map(name => @scenes.number(name)) }
}

// The draft and the plot agree about this fact, on arriving at `goal`.
pub spec fn Outline.agrees_on(self, fact: Text, goal: Text) -> Bool {
  (number, revealers) = (@scenes.number(goal), @revealers(fact))
  @draft.can_reach(goal) == @plot.can_reach(number)
    and @draft.is_possible(fact, goal) == @plot.can_pass(revealers, number)
    and @draft.is_certain(fact, goal)
      == (@plot.can_reach(number) and not @plot.can_skip(revealers, number))
}

pub proof fn reaches_the_same_scenes(story: Outline, goal: Text) {
  require story.scenes.list.has(goal)
  claim story.draft.can_reach(goal) == story.plot.can_reach(story.scenes.number(goal))

  has_the_same_routes(story, goal, "any fact")
}

pub proof fn has_the_same_routes(story: Outline, goal: Text, fact: Text) {
  require story.scenes.list.has(goal)
  claim story.agrees_on(fact, goal)

  prove every route: draft.Route {
    if story.draft.is_route_to(route.scenes, goal) {
      any numbers: plot.Route {
        story.are_same_route(numbers.scenes, route.scenes, goal, fact)
      }
    }
  } by {
    numbers = story.numbered(route.scenes, goal, fact)
    prove story.are_same_route(numbers.scenes, route.scenes, goal, fact)
  }

  prove every numbers: plot.Route {
    if story.plot.is_route_to(numbers.scenes, story.scenes.number(goal)) {
      any route: draft.Route {
        story.are_same_route(numbers.scenes, route.scenes, goal, fact)
      }
    }
  } by {
    route = story.named(numbers.scenes, goal, fact)
    prove story.are_same_route(numbers.scenes, route.scenes, goal, fact)
  }
}
