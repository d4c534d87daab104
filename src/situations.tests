import random
import ./model { Story }

pub fn script_of(story: Story) -> Script {
  var revealers = List.filled(model.fact_count, List<Size>())
  for (scene, fact) in story.reveals { revealers[fact].push(scene) }
  choices = story.choices.map(choice => Link {
    scene: choice.from,
    leads_to: choice.to,
    needs: choice.conditions.needs.map(fact => Size(fact)),
    unless: choice.conditions.unless.map(fact => Size(fact)),
  })

  Script { opening: story.opening, scene_count: model.scene_count, choices, revealers }
}

fn expect_size(script: Script, situations: Count, choices: Count) {
  expect script.unfold(Limit { situations, choices })?.scene_of.size == situations
  expect script.unfold(Limit { situations: situations - 1, choices }) is none
  if choices > 0 {
    expect script.unfold(Limit { situations, choices: choices - 1 }) is none
  }
}

test "a story is refused exactly when it has more situations or choices than the limit" (
  seed: u64,
) {
  var rng = random.new(seed)
  for _ in 0..10 {
    story = model.random_story(edit rng)
    (situations, choices) = story.size()
    expect_size(script_of(story), situations, choices)
  }
}

// Scene 0 is a hall, with a room for each key and a vault that needs it.
fn hall_of_locks(count: Size) -> Script {
  var script = Script { opening: 0, scene_count: 1 + 2 * count, choices: [], revealers: [] }
  for key in 0..count {
    (room, vault) = (Size(1 + 2 * key), Size(2 + 2 * key))
    script.revealers.push([room])
    script.choices.push(Link { scene: 0, leads_to: room })
    script.choices.push(Link { scene: room, leads_to: 0 })
    script.choices.push(Link { scene: 0, leads_to: vault, needs: [key] })
  }

  script
}

test "each key that matters at once doubles the situations, until they're too many" {
  expect_size(hall_of_locks(11), 24_587, 67_584)
  expect hall_of_locks(200).unfold(Limit { situations: 25_000, choices: 100_000 }) is none
}
