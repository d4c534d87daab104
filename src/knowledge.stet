// What the player knows on arriving at a scene.
import json { Json }
import ./outline { Outline }

// `possible` includes all that's `certain`.
pub data Knowledge { is_reachable: Bool, certain: List<Text>, possible: List<Text> }
pub Knowledge is Json

pub fn Knowledge.at(story: Outline, scene: Text) -> Knowledge {
  require story.scenes.has(scene)
  claim never panics
  claim terminates
  claim result.is_reachable == story.draft.can_reach(scene)
  claim result.certain == story.draft.facts.filter(fact => story.draft.is_certain(fact, scene))
  claim result.possible == story.draft.facts.filter(fact => story.draft.is_possible(fact, scene))

  proof outline.reaches_the_same_scenes(story, scene)
  known = story.plot.knowledge(story.scenes.number_of(scene))
    else return Knowledge { is_reachable: false, certain: [], possible: [] }
  facts = story.facts
  prove every fact in facts.list {
    (known[facts.number(fact)] is :certainly) == story.draft.is_certain(fact, scene)
      and (known[facts.number(fact)] is not :not_yet) == story.draft.is_possible(fact, scene)
  } by {
    outline.has_the_same_routes(story, scene, fact)
    prove story.plot.is_known(
      facts.number(fact),
      story.scenes.number(scene),
      known[facts.number(fact)],
    )
  }

  Knowledge {
    is_reachable: true,
    certain: facts.list.filter(fact => known[facts.number_of(fact)] is :certainly),
    possible: facts.list.filter(fact => known[facts.number_of(fact)] is not :not_yet),
  }
}
