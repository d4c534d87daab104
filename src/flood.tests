import random { Rng }
import ./model
import ./situations { Limit, script_of }

fn random_scenes(edit rng: Rng, most: Int) -> List<Size> {
  List.filled_by(rng.below(most + 1), _ => Size(rng.below(model.scene_count)))
}

test "each lane answers as a search of its own does" (seed: u64) {
  var rng = random.new(seed)
  unfolded = script_of(model.random_story(edit rng))
      .unfold(Limit { situations: 100, choices: 1_000 })
    else panic("the model's stories are small")
  for group_count in [0, 1, 63, 64, 65, 130, lane_count, 2 * lane_count + 1] {
    groups = List.filled_by(group_count, _ => random_scenes(edit rng, 3))
    var questions =
      List.filled_by(group_count, group => Question { group, goal: rng.below(model.scene_count) })
    rng.shuffle(edit questions)
    expect can_skip_each(unfolded, groups, questions) == questions.map(question => {
      found = unfolded.graph.search_without(unfolded.in_scenes(groups[question.group]))
      unfolded.in_scene[question.goal].any(node => found.arrivals[node] is not none)
    })
  }
}
