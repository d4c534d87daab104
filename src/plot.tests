import ./model { Story, open_choices }

fn plot_of(story: Story) -> Plot {
  var exits = List.filled(model.scene_count, List<Size>())
  for choice in story.choices { exits[choice.from].push(choice.to) }
  var revealers = List.filled(model.fact_count, List<Size>())
  for (scene, fact) in story.reveals { revealers[fact].push(scene) }
  Plot.of(story.opening, exits, revealers) else panic("the model's scenes exist")
}

test "a plot is refused if it names a scene that it doesn't have" {
  expect Plot.of(0, [[0]], [[0]]) is not none
  expect Plot.of(1, [[0]], []) is none and Plot.of(0, [[1]], []) is none
  expect Plot.of(0, [[0]], [[1]]) is none and Plot.of(0, [], []) is none
}

test "a fact is certain after every branch reveals it, and possible after only one does" {
  choices = open_choices([(0, 1), (0, 2), (1, 3), (2, 3)])
  plot = plot_of(Story { opening: 0, choices, reveals: [(1, 0), (2, 0), (1, 1), (3, 2)] })
  expect plot.knowledge(3) == some([:certainly, :possibly, :not_yet])
}

test "a loop makes a later reveal possible, even at the opening, but never certain" {
  plot = plot_of(Story {
    opening: 0,
    choices: open_choices([(0, 1), (1, 0)]),
    reveals: [(0, 0), (1, 1)],
  })

  expect plot.knowledge(0) == some([:possibly, :possibly, :not_yet])
  expect plot.knowledge(1) == some([:certainly, :possibly, :not_yet])
}

test "a scene that nothing leads to knows nothing, and teaches nothing" {
  plot = plot_of(Story { opening: 0, choices: open_choices([(0, 1), (2, 1)]), reveals: [(2, 0)] })
  expect plot.knowledge(2) is none
  expect plot.knowledge(1) == some([:not_yet, :not_yet, :not_yet])
}

test "knowledge agrees with playing the story in every way" (drawn: Story) {
  story = drawn.without_conditions()
  plot = plot_of(story)
  for scene in 0..model.scene_count {
    arrivals = story.arrivals_at(scene)
    expect plot.graph.reachable()[scene] == not arrivals.is_empty()
    expect (plot.knowledge(scene) is none) == arrivals.is_empty()
    for fact, known in plot.knowledge(scene) else continue {
      expect (known == :certainly) == arrivals.all(knows => knows[fact])
      expect (known != :not_yet) == arrivals.any(knows => knows[fact])
    }
  }
}

test "a warning's fixes are the scenes that every route without the reveal goes through" {
  // 0, then 1 or 2, then 3, then 4 or 5, then 6. Since 4 reveals the fact, 5 is a fix too.
  choices = open_choices([(0, 1), (0, 2), (1, 3), (2, 3), (3, 4), (3, 5), (4, 6), (5, 6)])
  plot = plot_of(Story { opening: 0, choices, reveals: [(4, 0)] })
  expect plot.warning(Mention { scene: 6, fact: 0 })
    == Warning { route: [0, 1, 3, 5, 6], fixes: [0, 3, 5] }
}

test "a scene's own reveal comes too late, so a mention in the opening has no fix" {
  plot = plot_of(Story {
    opening: 0,
    choices: open_choices([(0, 0), (0, 1), (1, 1)]),
    reveals: [(0, 0), (1, 1)],
  })

  expect plot.warning(Mention { scene: 0, fact: 0 }) == Warning { route: [0], fixes: [] }
  expect plot.warning(Mention { scene: 1, fact: 1 }) == Warning { route: [0, 1], fixes: [0] }
  expect plot.warning(Mention { scene: 1, fact: 0 }) is none
}

test "warnings agree with playing the story in every way" (drawn: Story, fact: model.Fact) {
  story = drawn.without_conditions()
  plot = plot_of(story)
  mentions = List.filled_by(model.scene_count, scene => Mention { scene, fact })
  expect plot.premature(mentions) == mentions.map(mention => story.is_exposed(fact, mention.scene))
  for mention in mentions {
    expect (plot.warning(mention) is not none) == story.is_exposed(fact, mention.scene)
    Warning { route, fixes } = plot.warning(mention) else continue
    expect route.map(scene => Int(scene)) == story.first_route_without(fact, mention.scene)?.scenes
    expect fixes == route.filter(scene => fixes.has(scene))
    expect fixes.map(scene => Int(scene)).sorted() == story.fixes(fact, mention.scene)
  }
}
