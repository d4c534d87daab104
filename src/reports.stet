// What editors ask of a story. Each answer is worked out afresh, from one snapshot of it.
import json { Json }
import server/db { Tx }
import server/http
import server/verbs { Verbs }
import ./access { Member }
import ./limits { Name }
import ./outline { Outline }
import ./scenes

pub fn add_routes(edit router: http.Router<Text>) {
  // The largest story takes more than a request's usual CPU time.
  router.with(http.Options { cpu: 10s }, group => {
    group.query("GET /stories/:story/scenes/:scene/knowledge", show_knowledge)
  })
}

// `possible` includes all that's `certain`.
data Knowledge is Json { is_reachable: Bool, certain: List<Text>, possible: List<Text> }

fn show_knowledge(member: Member, edit tx: Tx, request: http.Request, scene: Name) -> Knowledge {
  scenes.check_exists(member, edit tx, scene)
  story = outline.load(member, edit tx)
  request.compute(() => knowledge_at(story, scene))
}

fn knowledge_at(story: Outline, scene: Str) -> Knowledge {
  known = story.plot.knowledge(story.scenes.number_of(scene))
    else return Knowledge { is_reachable: false, certain: [], possible: [] }
  Knowledge {
    is_reachable: true,
    certain: story.facts.picked(known, how => how is :certainly),
    possible: story.facts.picked(known, how => how is :certainly | :possibly),
  }
}
