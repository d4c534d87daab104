import random
import ./situations { Limit, Link, Script }

test "the detours around each scene are those that a search of its own finds" (seed: u64) {
  var rng = random.new(seed)
  scene_count = [1, 7, lane_count, 2 * lane_count + 1][rng.below(4)]
  choices = List.filled_by(4 * scene_count, at => Link {
    scene: at / 4,
    leads_to: if at % 4 == 0 {
      rng.below(at / 4 + 1)
    } else {
      min(at / 4 + 1 + rng.below(2), scene_count - 1)
    },
  })

  unfolded = Script { opening: 0, scene_count, choices, revealers: [] }.unfold(Limit {
    situations: scene_count,
    choices: choices.size,
  }) else panic("each scene is one situation")

  revealers =
    List.filled_by(2, _ => List.filled_by(rng.below(3), _ => Size(rng.below(scene_count))))
  var detours = Detours()

  // Each round asks about some scenes that are new, and some that an earlier one has searched.
  for _ in 0..4 {
    fact = Size(rng.below(2))
    scenes = List.filled_by(1 + rng.below(2 * scene_count), _ => Size(rng.below(scene_count)))
    goals = List.filled_by(1 + rng.below(2), _ => Size(rng.below(scene_count)))
    unavoidable = detours.unavoidable(unfolded, revealers, fact, scenes, goals)
    for scene in scenes.last_items(3) + unavoidable.last_items(2) {
      found = unfolded.graph.search_without(unfolded.in_scenes(revealers[fact] + [scene]))
      is_cut_off = unfolded.in_scene.map(nodes => nodes.all(node => found.arrivals[node] is none))
      expect unavoidable.has(scene) == goals.all(goal => is_cut_off[goal])
      for goal in 0..scene_count {
        alone = detours.unavoidable(unfolded, revealers, fact, [scene], [Size(goal)])
        expect alone.has(scene) == is_cut_off[goal]
      }
    }
  }
}
