import ./model { Story }

fn plot_of(story: Story) -> Plot {
  var exits = List.filled(model.scene_count, List<Size>())
  for (from, to) in story.choices { exits[from].push(to) }
  var revealers = List.filled(model.fact_count, List<Size>())
  for (scene, fact) in story.reveals { revealers[fact].push(scene) }
  Plot.of(story.opening, exits, revealers) else panic("the model's scenes exist")
}

test "a plot is refused if it names a scene that it doesn't have" {
  expect Plot.of(0, [[0]], [[0]]) is not none
  expect Plot.of(1, [[0]], []) is none and Plot.of(0, [[1]], []) is none
  expect Plot.of(0, [[0]], [[1]]) is none and Plot.of(0, [], []) is none
}

test "a fact is certain after every branch reveals it, and possible after only one does" {
  choices: List<(model.Scene, model.Scene)> = [(0, 1), (0, 2), (1, 3), (2, 3)]
  plot = plot_of(Story { opening: 0, choices, reveals: [(1, 0), (2, 0), (1, 1), (3, 2)] })
  expect plot.knowledge(3) == some([:certainly, :possibly, :not_yet])
}

test "a loop makes a later reveal possible, even at the opening, but never certain" {
  plot = plot_of(Story { opening: 0, choices: [(0, 1), (1, 0)], reveals: [(0, 0), (1, 1)] })
  expect plot.knowledge(0) == some([:possibly, :possibly, :not_yet])
  expect plot.knowledge(1) == some([:certainly, :possibly, :not_yet])
}

test "a scene that nothing leads to knows nothing, and teaches nothing" {
  plot = plot_of(Story { opening: 0, choices: [(0, 1), (2, 1)], reveals: [(2, 0)] })
  expect plot.knowledge(2) is none
  expect plot.knowledge(1) == some([:not_yet, :not_yet, :not_yet])
}

test "knowledge agrees with playing the story in every way" (story: Story) {
  plot = plot_of(story)
  for scene in 0..model.scene_count {
    arrivals = story.arrivals_at(scene)
    expect plot.reachable()[scene] == not arrivals.is_empty()
    expect (plot.knowledge(scene) is none) == arrivals.is_empty()
    for fact, known in plot.knowledge(scene) else continue {
      expect (known == :certainly) == arrivals.all(knows => knows[fact])
      expect (known != :not_yet) == arrivals.any(knows => knows[fact])
    }
  }
}
