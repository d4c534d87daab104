import random
import ./model { Choice, Conditions, Story, open_choices }
import ./situations { script_of }

fn plot_of(story: Story) -> Plot {
  Plot.of(script_of(story), Limit { situations: 100, choices: 1_000_000 })
    else panic("the model's stories are small")
}

// The fixes, from searches that no other mention shares.
fn Plot.lone_fixes(self, exposure: Exposure) -> List<Size> {
  var detours = Detours()
  @fixes(exposure, edit detours)
}

// The scenes that expose a mention, and then its fixes.
fn Plot.advice(self, scene: Size, fact: Size) -> Text? {
  exposure = try @exposure(Mention { scene, fact })
  "{exposure.scenes} {@lone_fixes(exposure)}"
}

test "a fact is certain after every branch reveals it, and possible after only one does" {
  choices = open_choices([(0, 1), (0, 2), (1, 3), (2, 3)])
  plot = plot_of(Story { opening: 0, choices, reveals: [(1, 0), (2, 0), (1, 1), (3, 2)] })
  expect plot.knowledge(3) == some([:certainly, :possibly, :not_yet])
}

test "a loop makes a later reveal possible, even at the opening, but never certain" {
  plot = plot_of(Story {
    opening: 0,
    choices: open_choices([(0, 1), (1, 0)]),
    reveals: [(0, 0), (1, 1)],
  })

  expect plot.knowledge(0) == some([:possibly, :possibly, :not_yet])
  expect plot.knowledge(1) == some([:certainly, :possibly, :not_yet])
}

test "a scene that nothing leads to knows nothing, and teaches nothing" {
  plot = plot_of(Story { opening: 0, choices: open_choices([(0, 1), (2, 1)]), reveals: [(2, 0)] })
  expect plot.knowledge(2) is none
  expect plot.knowledge(1) == some([:not_yet, :not_yet, :not_yet])
}

fn expect_knowledge(story: Story) {
  plot = plot_of(story)
  for scene in 0..model.scene_count {
    arrivals = story.arrivals_at(scene)
    expect plot.reachable()[scene] == not arrivals.is_empty()
    expect (plot.knowledge(scene) is none) == arrivals.is_empty()
    for fact, known in plot.knowledge(scene) else continue {
      expect (known == :certainly) == arrivals.all(knows => knows[fact])
      expect (known != :not_yet) == arrivals.any(knows => knows[fact])
    }
  }
}

test "knowledge agrees with playing the story in every way" (story: Story) {
  expect_knowledge(story)
  expect_knowledge(story.without_conditions())
}

test "a warning's fixes are the scenes that every route without the reveal goes through" {
  // 0, then 1 or 2, then 3, then 4 or 5, then 6. Since 4 reveals the fact, 5 is a fix too.
  choices = open_choices([(0, 1), (0, 2), (1, 3), (2, 3), (3, 4), (3, 5), (4, 6), (5, 6)])
  plot = plot_of(Story { opening: 0, choices, reveals: [(4, 0)] })
  expect plot.advice(scene: 6, fact: 0) == "[0, 1, 3, 5, 6] [0, 3, 5]"
}

test "a scene's own reveal comes too late, so a mention in the opening has no fix" {
  plot = plot_of(Story {
    opening: 0,
    choices: open_choices([(0, 0), (0, 1), (1, 1)]),
    reveals: [(0, 0), (1, 1)],
  })

  expect plot.advice(scene: 0, fact: 0) == "[0] []"
  expect plot.advice(scene: 1, fact: 1) == "[0, 1] [0]"
  expect plot.exposure(Mention { scene: 1, fact: 0 }) is none
}

test "a scene is a fix if every route goes through it, even knowing different things" {
  // 0, then 1 or 2, then 3. From there one door to 4 needs what 1 reveals, and another what 2 does.
  choices = open_choices([(0, 1), (0, 2), (1, 3), (2, 3)]) + [
    Choice { from: 3, to: 4, conditions: Conditions { needs: [2] } },
    Choice { from: 3, to: 4, conditions: Conditions { needs: [1] } },
  ]
  plot = plot_of(Story { opening: 0, choices, reveals: [(1, 1), (2, 2)] })
  expect plot.advice(scene: 4, fact: 0) == "[0, 1, 3, 4] [0, 3]"
  expect plot.exposure(Mention { scene: 4, fact: 0 })?.choices == some([0, 2, 5])
}

fn expect_warnings(story: Story, fact: model.Fact) {
  plot = plot_of(story)
  mentions = List.filled_by(model.scene_count, scene => Mention { scene, fact })
  expect plot.premature(mentions) == mentions.map(mention => story.is_exposed(fact, mention.scene))
  var detours = Detours()
  for mention in mentions {
    expect (plot.exposure(mention) is not none) == story.is_exposed(fact, mention.scene)
    exposure = plot.exposure(mention) else continue
    Exposure { scenes, choices, .. } = exposure
    fixes = plot.lone_fixes(exposure)
    expect plot.fixes(exposure, edit detours) == fixes
    expect story.first_route_without(fact, mention.scene) == model.Route {
      scenes: scenes.map(scene => Int(scene)),
      choices: choices.map(choice => Int(choice)),
    }

    expect fixes == Set.of(scenes).keys().filter(scene => fixes.has(scene))
    expect fixes.map(scene => Int(scene)).sorted() == story.fixes(fact, mention.scene)
  }
}

test "warnings agree with playing the story in every way" (story: Story, fact: model.Fact) {
  expect_warnings(story, fact)
  expect_warnings(story.without_conditions(), fact)
}

// Most of a generated story's choices never open, so this makes its own.
test "a story with a few locked doors agrees with playing it in every way" (seed: u64) {
  var rng = random.new(seed)
  story = model.random_story(edit rng)
  expect_knowledge(story)
  for fact in 0..model.fact_count { expect_warnings(story, fact) }
}
