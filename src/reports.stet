// What editors ask of a story. Each answer is worked out afresh, from one snapshot of it.
import json { Json }
import sql { Row }
import server/db { Tx }
import server/http
import server/verbs { Verbs }
import ./access { Member }
import ./limits { Name }
import ./outline { Outline }
import ./plot
import ./scenes

pub fn add_routes(edit router: http.Router<Text>) {
  // The largest story takes more than a request's usual CPU time.
  router.with(http.Options { cpu: 10s }, group => {
    group.query("GET /stories/:story/scenes/:scene/knowledge", show_knowledge)
    group.query("GET /stories/:story/warnings", list_warnings)
  })
}

// `possible` includes all that's `certain`.
data Knowledge is Json { is_reachable: Bool, certain: List<Text>, possible: List<Text> }

fn show_knowledge(member: Member, edit tx: Tx, request: http.Request, scene: Name) -> Knowledge {
  scenes.check_exists(member, edit tx, scene)
  story = outline.load(member, edit tx)
  request.compute(() => knowledge_at(story, scene))
}

fn knowledge_at(story: Outline, scene: Text) -> Knowledge {
  require story.scenes.list.has(scene)
  claim never panics
  claim terminates
  claim result.is_reachable == story.draft.can_reach(scene)
  claim result.certain == story.draft.facts.filter(fact => story.draft.is_certain(fact, scene))
  claim result.possible == story.draft.facts.filter(fact => story.draft.is_possible(fact, scene))

  proof outline.reaches_the_same_scenes(story, scene)
  known = story.plot.knowledge(story.scenes.number_of(scene))
    else return Knowledge { is_reachable: false, certain: [], possible: [] }
  facts = story.facts
  prove every fact in facts.list {
    (known[facts.number(fact)] is :certainly) == story.draft.is_certain(fact, scene)
      and (known[facts.number(fact)] is not :not_yet) == story.draft.is_possible(fact, scene)
  } by {
    outline.has_the_same_routes(story, scene, fact)
    prove story.plot.is_known(
      facts.number(fact),
      story.scenes.number(scene),
      known[facts.number(fact)],
    )
  }

  Knowledge {
    is_reachable: true,
    certain: facts.list.filter(fact => known[facts.number_of(fact)] is :certainly),
    possible: facts.list.filter(fact => known[facts.number_of(fact)] is not :not_yet),
  }
}

// A page is short, since each warning may list every scene twice.
type PageSize = Int where 1 <= it <= 50

// `after` is a mention's id, so fixing the warnings on one page doesn't shift the next.
data Paging is http.Query { after: Int = 0, limit: PageSize = 50 }

data Warning is Json {
  mention: Int,
  scene: Text,
  fact: Text,
  line: Text,
  route: List<Text>,
  fixes: List<Text>,
}

// `total` counts the warnings on every page. No route leads to the `unreachable` scenes, so their
// mentions have none.
data Warnings is Json { total: Int, items: List<Warning>, next: Int?, unreachable: List<Text> }

data Mention is Row { id: Int, scene: Text, fact: Text, line: Text }

fn list_warnings(member: Member, edit tx: Tx, request: http.Request, paging: Paging) -> Warnings {
  story = outline.load(member, edit tx)
  mentions = tx.all<Mention>("select * from {member.mentions()} order by id")
  request.compute(() => warnings_of(story, mentions, paging))
}

fn warnings_of(story: Outline, mentions: [Mention], paging: Paging) -> Warnings {
  is_premature = story.plot.premature(mentions.map(mention => numbered(story, mention)))
  var items = List<Warning>(), next: Int? = none
  for at, mention in mentions {
    if not is_premature[at] or mention.id <= paging.after { continue }
    if items.size == paging.limit {
      next = items[items.size - 1].mention
      break
    }

    items.push(warning_for(story, mention))
  }

  Warnings {
    total: is_premature.count(flag => flag),
    items,
    next,
    unreachable: unreachable_scenes(story),
  }
}

fn unreachable_scenes(story: Outline) -> List<Text> {
  claim result == story.draft.scenes.filter(scene => not story.draft.can_reach(scene))

  is_reachable = story.plot.reachable()
  prove every scene in story.scenes.list {
    is_reachable[story.scenes.number(scene)] == story.draft.can_reach(scene)
  } by {
    outline.reaches_the_same_scenes(story, scene)
  }

  story.scenes.list.filter(scene => not is_reachable[story.scenes.number_of(scene)])
}

fn numbered(story: Outline, mention: Mention) -> plot.Mention {
  plot.Mention {
    scene: story.scenes.number_of(mention.scene),
    fact: story.facts.number_of(mention.fact),
  }
}

fn warning_for(story: Outline, mention: Mention) -> Warning {
  found = story.plot.warning(numbered(story, mention)) else panic("the mention is premature")
  Warning {
    mention: mention.id,
    scene: mention.scene,
    fact: mention.fact,
    line: mention.line,
    route: story.scenes.names_of(found.route),
    fixes: story.scenes.names_of(found.fixes),
  }
}
