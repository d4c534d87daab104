// The routes for what editors ask of a story. Each answer is worked out afresh, from one snapshot.
import server/http
import server/verbs { Verbs }
import ./access { Reader }
import ./detours { Detours }
import ./knowledge { Knowledge }
import ./limits { Name, most_steps_for_a_page }
import ./lookups
import ./outline
import ./pages { Page, Paging, fact_page, story_page }
import ./turns
import ./warnings { Mention }

pub fn add_routes(edit router: http.Router<access.Bearer>) {
  // The largest story takes more than a request's usual CPU time, and a page of its warnings can be
  // 90 MB of JSON. A report may wait for three others, so it has time for four.
  router.with(http.Options { cpu: 10s, memory: 512 << 20, time_limit: 2m }, group => {
    group.read("GET /stories/:story/scenes/:scene/knowledge", show_knowledge)
    group.read("GET /stories/:story/warnings", list_warnings)
  })
}

fn show_knowledge(reader: Reader, request: http.Request, scene: Name) -> Knowledge {
  turns.report(
    reader,
    request,
    load: (member, tx) => {
      lookups.check_scene(member, edit tx, scene)
      outline.load(member, edit tx)
    },
    answer: story => Knowledge.at(outline.for_a_report(story), scene),
  )
}

// An empty `?fact=` is refused, and not taken for the whole story.
data Subject { fact: Name? }
Subject is http.Query { null_is_none = false }

fn list_warnings(reader: Reader, request: http.Request, subject: Subject, paging: Paging) -> Page {
  turns.report(
    reader,
    request,
    load: (member, tx) => {
      if subject.fact is some(fact) { lookups.check_fact(member, edit tx, fact) }
      (
        outline.load(member, edit tx),
        tx.all<Mention>("select * from {member.mentions()} order by id"),
      )
    },
    answer: ((rows, mentions)) => {
      story = outline.for_a_report(rows)
      if subject.fact is some(fact) { return fact_page(story, mentions, fact, paging) }
      var detours = Detours()
      story_page(story, mentions, paging, edit detours, most_steps_for_a_page)
    },
  )
}
