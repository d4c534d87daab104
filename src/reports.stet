// What editors ask of a story. Each answer is worked out afresh, from one snapshot of it.
part proofs/reports

import json { Json }
import sql { Row }
import server/http
import server/verbs { Verbs }
import ./access { Reader }
import ./detours { Detours }
import ./draft { Draft, Reveal }
import ./facts
import ./limits { Name, most_steps_for_a_page }
import ./lists { is_in_order_of }
import ./outline { Outline }
import ./plot { Exposure }
import ./scenes
import ./turns

pub fn add_routes(edit router: http.Router<access.Bearer>) {
  // The largest story takes more than a request's usual CPU time, and a page of its warnings can be
  // 90 MB of JSON. A report may wait for three others, so it has time for four.
  router.with(http.Options { cpu: 10s, memory: 512 << 20, time_limit: 2m }, group => {
    group.read("GET /stories/:story/scenes/:scene/knowledge", show_knowledge)
    group.read("GET /stories/:story/warnings", list_warnings)
  })
}

// `possible` includes all that's `certain`.
data Knowledge is Json { is_reachable: Bool, certain: List<Text>, possible: List<Text> }

fn show_knowledge(reader: Reader, request: http.Request, scene: Name) -> Knowledge {
  turns.report(
    reader,
    request,
    load: (member, tx) => {
      scenes.check_exists(member, edit tx, scene)
      outline.load(member, edit tx)
    },
    answer: story => knowledge_at(outline.for_a_report(story), scene),
  )
}

fn knowledge_at(story: Outline, scene: Text) -> Knowledge {
  require story.scenes.has(scene)
  claim never panics
  claim terminates
  claim result.is_reachable == story.draft.can_reach(scene)
  claim result.certain == story.draft.facts.filter(fact => story.draft.is_certain(fact, scene))
  claim result.possible == story.draft.facts.filter(fact => story.draft.is_possible(fact, scene))

  proof outline.reaches_the_same_scenes(story, scene)
  known = story.plot.knowledge(story.scenes.number_of(scene))
    else return Knowledge { is_reachable: false, certain: [], possible: [] }
  facts = story.facts
  prove every fact in facts.list {
    (known[facts.number(fact)] is :certainly) == story.draft.is_certain(fact, scene)
      and (known[facts.number(fact)] is not :not_yet) == story.draft.is_possible(fact, scene)
  } by {
    outline.has_the_same_routes(story, scene, fact)
    prove story.plot.is_known(
      facts.number(fact),
      story.scenes.number(scene),
      known[facts.number(fact)],
    )
  }

  Knowledge {
    is_reachable: true,
    certain: facts.list.filter(fact => known[facts.number_of(fact)] is :certainly),
    possible: facts.list.filter(fact => known[facts.number_of(fact)] is not :not_yet),
  }
}

// A page is short, since each warning may list every situation.
type PageSize = Int where 1 <= it <= 50

// `after` is a mention's id, so fixing the warnings on one page doesn't shift the next.
data Paging is http.Query { after: Int = 0, limit: PageSize = 50 }

// An empty `?fact=` is refused, and not taken for the whole story.
data Subject { fact: Name? }
Subject is http.Query { null_is_none = false }

data Warning is Json {
  mention: Int,
  scene: Text,
  fact: Text,
  line: Text,
  route: List<Text>,
  choices: List<Int>,
  fixes: List<Text>,
  affects_choices: Bool,
}

data ShutChoice is Json { id: Int, scene: Text }

// `total` counts the warnings on every page. No route leads to the `unreachable` scenes, so their
// mentions have none. The choices that `never_open` are in the other scenes. Only a report on one
// fact can have a `suggested` scene.
data Warnings is Json {
  total: Int,
  items: List<Warning>,
  next: Int?,
  unreachable: List<Text>,
  never_open: List<ShutChoice>,
  suggested: Text? = none,
}

data Mention is Row { id: Int, scene: Text, fact: Text, line: Text }

fn list_warnings(
  reader: Reader,
  request: http.Request,
  subject: Subject,
  paging: Paging,
) -> Warnings {
  turns.report(
    reader,
    request,
    load: (member, tx) => {
      if subject.fact is some(fact) { facts.check_exists(member, edit tx, fact) }
      (
        outline.load(member, edit tx),
        tx.all<Mention>("select * from {member.mentions()} order by id"),
      )
    },
    answer: ((rows, mentions)) => {
      story = outline.for_a_report(rows)
      if subject.fact is some(fact) { return fact_page(story, mentions, fact, paging) }
      var detours = Detours()
      story_page(story, mentions, paging, edit detours, most_steps_for_a_page)
    },
  )
}

// The premature mentions whose ids come after `after`.
spec fn premature_after(story: Draft, mentions: [Mention], after: Int) -> [Mention] {
  mentions.filter(mention => story.is_premature(mention.fact, mention.scene) and mention.id > after)
}

// There's a warning for each of the mentions, in their order.
spec fn are_right_for(warnings: [Warning], mentions: [Mention], story: Draft) -> Bool {
  warnings.size == mentions.size
    and every at in 0..warnings.size { warnings[at].is_right_for(mentions[at], story) }
}

// A page of the full report. It ends early if its searches take over `most_steps`.
fn story_page(
  story: Outline,
  mentions: [Mention],
  paging: Paging,
  edit detours: Detours,
  most_steps: Int,
) -> Warnings {
  require every mention in mentions {
    story.scenes.has(mention.scene) and story.facts.has(mention.fact)
  }

  proved require story.plot.has_detours(detours)
  claim never panics
  claim terminates
  claim result.suggested is none
  claim result.total
    == mentions.count(mention => story.draft.is_premature(mention.fact, mention.scene))
  claim result.unreachable == story.draft.scenes.filter(scene => not story.draft.can_reach(scene))
  claim are_never_open(result.never_open, story.draft, story.draft.choices.size)

  // The page has the first of the warnings that are due, and a `next` if any are left.
  spec due = premature_after(story.draft, mentions, paging.after)
  claim result.items.size <= min(due.size, paging.limit)
    and are_right_for(result.items, due[..result.items.size], story.draft)
  claim if due.size > result.items.size {
    result.items.size > 0 and result.next == due[result.items.size - 1].id
  } else {
    result.next is none
  }

  // It has as many as fit, unless their searches have taken too many steps.
  claim result.items.size == min(due.size, paging.limit) or detours.steps.count > most_steps

  selection = select(story, mentions, paging)
  var items = List<Warning>()
  for at, mention in selection.mentions {
    invariant are_right_for(items, selection.mentions[..at], story.draft)
    invariant story.plot.has_detours(detours)

    // The first warning has no limit, so that following `next` always gets somewhere.
    exposure = exposure_of(story, mention)
    if at > 0 and not story.plot.prepare_fixes(exposure, edit detours, most_steps) { break }
    items.push(Warning.of(story, mention, exposure, edit detours))
  }

  selection.page(story, items)
}

// The premature mentions that fit on a page. `due` counts those and any later ones, and `total`
// counts the earlier ones too.
data Selection { mentions: List<Mention>, due: Size, total: Size }

fn select(story: Outline, mentions: [Mention], paging: Paging) -> Selection {
  proved require every mention in mentions { is_in(mention, story.draft) }
  claim never panics
  claim terminates
  claim result.total
    == mentions.count(mention => story.draft.is_premature(mention.fact, mention.scene))
  spec all_due = premature_after(story.draft, mentions, paging.after)
  claim result.due == all_due.size and result.mentions == all_due[..min(all_due.size, paging.limit)]
  claim every mention in result.mentions {
    is_in(mention, story.draft) and story.draft.is_premature(mention.fact, mention.scene)
  }

  is_premature = flag_premature(story, mentions)
  var selected = List<Mention>(), due: Size = 0
  for at, mention in mentions {
    invariant due <= at and due == premature_after(story.draft, mentions[..at], paging.after).size
    invariant selected
      == premature_after(story.draft, mentions[..at], paging.after)[..min(due, paging.limit)]

    if not is_premature[at] or mention.id <= paging.after { continue }
    if due < paging.limit { selected.push(mention) }
    due += 1
  }

  Selection { mentions: selected, due, total: is_premature.count(flag => flag) }
}

// `items` has the warnings for the first of the selected mentions.
fn Selection.page(self, story: Outline, take items: List<Warning>) -> Warnings {
  proved require items.size <= @mentions.size, items.size > 0 or @due == 0

  Warnings {
    total: @total,
    next: if items.size < @due { @mentions[items.size - 1].id } else { none },
    items,
    unreachable: unreachable_scenes(story),
    never_open: never_open(story),
  }
}

spec fn of_fact(mentions: [Mention], fact: Text) -> [Mention] {
  mentions.filter(mention => mention.fact == fact)
}

// Once the reveal has been added, no mention of its fact is premature.
spec fn clears(added: Reveal, mentions: [Mention], story: Draft) -> Bool {
  every after: Draft {
    every mention in mentions {
      if story.gains(added, after) and mention.fact == added.fact {
        not after.is_premature(mention.fact, mention.scene)
      }
    }
  }
}

// The reveal cuts no scene off, and the story still gets its reports.
spec fn is_harmless(added: Reveal, story: Draft) -> Bool {
  story.keeps_its_scenes(added) and Outline.try_of(story.with_reveal(added)) is not none
}

// The report that the story would get if it mentioned no other fact, and where to reveal this one.
// Its warnings all share the same searches, so it never ends early.
fn fact_page(story: Outline, mentions: [Mention], fact: Text, paging: Paging) -> Warnings {
  require story.facts.has(fact), every mention in mentions { story.scenes.has(mention.scene) }
  claim never panics
  claim terminates
  claim result.total == mentions.count(mention => {
    mention.fact == fact and story.draft.is_premature(fact, mention.scene)
  })

  claim result.unreachable == story.draft.scenes.filter(scene => not story.draft.can_reach(scene))
  claim are_never_open(result.never_open, story.draft, story.draft.choices.size)

  // It pages through the full report's warnings, without those of the other facts.
  spec due = of_fact(premature_after(story.draft, mentions, paging.after), fact)
  claim are_right_for(result.items, due[..min(due.size, paging.limit)], story.draft)
  claim if due.size > paging.limit {
    result.next == due[paging.limit - 1].id
  } else {
    result.next is none
  }

  // Only one scene is considered, and it's suggested unless a reveal there would do harm.
  claim any found: Text? {
    is_suggestion_for(found, of_fact(mentions, fact), story.draft)
      and result.suggested
        == if found is some(scene) and is_harmless(Reveal { scene, fact }, story.draft) {
          found
        } else {
          none
        }
  }

  // A writer who takes the advice does no harm, and is left with no warning of this fact on any
  // page.
  claim if result.suggested is some(scene) {
    clears(Reveal { scene, fact }, mentions, story.draft)
      and is_harmless(Reveal { scene, fact }, story.draft)
  }

  its_mentions = mentions.filter(mention => mention.fact == fact)

  // A search for fixes can take seconds, so the whole page and the suggestion share theirs.
  var detours = Detours()
  found = suggestion_for(story, fact, its_mentions, edit detours)
  is_safe = found is some(scene) and can_add(story, Reveal { scene, fact })
  suggested = if is_safe { copy found } else { none }
  proof filters_either_way(story.draft, mentions, fact, paging.after)
  proof leaves_no_warning(story.draft, mentions, fact, found)
  selection = select(story, its_mentions, paging)
  var items = List<Warning>()
  for at, mention in selection.mentions {
    invariant are_right_for(items, selection.mentions[..at], story.draft)
    invariant story.plot.has_detours(detours)

    items.push(Warning.of(story, mention, exposure_of(story, mention), edit detours))
  }

  Warnings { ..selection.page(story, items), suggested }
}

// Unfolds the story as it would be with the reveal.
fn can_add(story: Outline, added: Reveal) -> Bool {
  claim never panics
  claim terminates
  claim result == is_harmless(added, story.draft)

  after = Outline.try_of(story.draft.with_reveal(added)) else return false
  proof draft.keeps_the_same_scenes(story.draft, added, after.draft)
  already_lost = Set.of(unreachable_scenes(story))
  unreachable_scenes(after).all(scene => already_lost.has(scene))
}

spec fn fixes_all(fix: Text, mentions: [Mention], story: Draft) -> Bool {
  opaque

  every mention in mentions { story.is_fix(fix, mention.fact, mention.scene) }
}

spec fn is_last_to_fix_all(
  suggested: Text?,
  fixes: [Text],
  mentions: [Mention],
  story: Draft,
) -> Bool {
  scene = suggested else return every fix in fixes { not fixes_all(fix, mentions, story) }
  fixes_all(scene, mentions, story) and any at in 0..fixes.size {
    fixes[at] == scene
      and every later in at + 1..fixes.size { not fixes_all(fixes[later], mentions, story) }
  }
}

// It's the last of the first warning's fixes that clears the other warnings too. Its very last may
// not, since another mention can come earlier in the story, or on another branch.
spec fn is_suggestion_for(suggested: Text?, mentions: [Mention], story: Draft) -> Bool {
  first = mentions.find_where(mention => story.is_premature(mention.fact, mention.scene))
    else return suggested is none
  any warning: Warning {
    warning.is_right_for(mentions[first], story)
      and is_last_to_fix_all(suggested, warning.fixes, mentions, story)
  }
}

fn suggestion_for(story: Outline, fact: Text, mentions: [Mention], edit detours: Detours) -> Text? {
  proved require story.facts.list.has(fact), story.plot.has_detours(detours)
  proved require every mention in mentions {
    story.scenes.list.has(mention.scene) and mention.fact == fact
  }

  claim never panics
  claim story.plot.has_detours(detours)
  claim is_suggestion_for(result, mentions, story.draft)

  first = mentions[try flag_premature(story, mentions).find(true)]
  warning = Warning.of(story, first, exposure_of(story, first), edit detours)
  last_to_fix_all(story, fact, warning.fixes, mentions, edit detours)
}

fn last_to_fix_all(
  story: Outline,
  fact: Text,
  fixes: [Text],
  mentions: [Mention],
  edit detours: Detours,
) -> Text? {
  proved require story.facts.list.has(fact), story.plot.has_detours(detours)
  proved require every fix in fixes { story.scenes.list.has(fix) }
  proved require every mention in mentions {
    story.scenes.list.has(mention.scene) and mention.fact == fact
  }

  claim never panics
  claim story.plot.has_detours(detours)
  claim is_last_to_fix_all(result, fixes, mentions, story.draft)

  goals = mentions.map(mention => story.scenes.number_of(mention.scene))
  scenes = fixes.map(fix => story.scenes.number_of(fix))
  common = story.plot.unavoidable(story.facts.number_of(fact), scenes, goals, edit detours)
  for at, fix in reverse fixes {
    invariant every later in at..fixes.size { not fixes_all(fixes[later], mentions, story.draft) }

    proof has_no_detour(story, fact, mentions, goals, fix)
    if common.has(story.scenes.number_of(fix)) { return fix }
  }

  none
}

fn flag_premature(story: Outline, mentions: [Mention]) -> List<Bool> {
  proved require every mention in mentions {
    story.scenes.list.has(mention.scene) and story.facts.list.has(mention.fact)
  }

  claim never panics
  claim result == mentions.map(mention => story.draft.is_premature(mention.fact, mention.scene))

  flags = story.plot.premature(mentions.map(mention => numbered(story, mention)))
  prove every at in 0..mentions.size {
    flags[at] == story.draft.is_premature(mentions[at].fact, mentions[at].scene)
  } by {
    outline.has_the_same_routes(story, mentions[at].scene, mentions[at].fact)
  }

  flags
}

fn unreachable_scenes(story: Outline) -> List<Text> {
  claim result == story.draft.scenes.filter(scene => not story.draft.can_reach(scene))

  is_reachable = story.plot.reachable()
  prove every scene in story.scenes.list {
    is_reachable[story.scenes.number(scene)] == story.draft.can_reach(scene)
  } by {
    outline.reaches_the_same_scenes(story, scene)
  }

  story.scenes.list.filter(scene => not is_reachable[story.scenes.number_of(scene)])
}

// These are the choices that never open, among the story's first `count`, in its order.
spec fn are_never_open(listed: [ShutChoice], story: Draft, count: Int) -> Bool {
  shut = range_list(0, count).filter(choice => story.never_opens(choice))
  listed.size == shut.size and every at in 0..shut.size {
    story.choices.get(shut[at]) is some(choice)
      and listed[at].id == choice.id
      and listed[at].scene == choice.scene
  }
}

fn never_open(story: Outline) -> List<ShutChoice> {
  claim never panics
  claim are_never_open(result, story.draft, story.draft.choices.size)

  (is_reachable, is_taken) = (story.plot.reachable(), story.plot.taken())
  var listed = List<ShutChoice>()
  for at, choice in story.draft.choices {
    // Each earlier choice is listed if it never opens.
    invariant are_never_open(listed, story.draft, at)

    prove story.draft.never_opens(at)
        == (is_reachable[story.plot.script.choices[at].scene] and not is_taken[at]) by {
      outline.reaches_the_same_scenes(story, choice.scene)
      outline.takes_the_same_choices(story, at)
    }

    if is_reachable[story.plot.script.choices[at].scene] and not is_taken[at] {
      listed.push(ShutChoice { id: choice.id, scene: choice.scene })
    }
  }

  listed
}

fn numbered(story: Outline, mention: Mention) -> plot.Mention {
  plot.Mention {
    scene: story.scenes.number_of(mention.scene),
    fact: story.facts.number_of(mention.fact),
  }
}

// The warning quotes the mention, shows the best route that exposes it, and lists every fix once,
// in the order that the route first visits them.
spec fn Warning.is_right_for(self, mention: Mention, story: Draft) -> Bool {
  opaque

  @mention == mention.id
    and @scene == mention.scene
    and @fact == mention.fact
    and @line == mention.line
    and any route: draft.Route {
      story.is_best_route(route, @fact, @scene) and @shows(route, story)
    }
    and is_in_order_of(@fixes, @route)
    and every fix: Text { @fixes.has(fix) == story.is_fix(fix, @fact, @scene) }
    and @affects_choices == story.is_in_a_condition(@fact)
}

spec fn Warning.shows(self, route: draft.Route, story: Draft) -> Bool {
  @route == route.scenes and @choices.size == route.choices.size and every at in 0..@choices.size {
    route.choices[at] < story.choices.size and @choices[at] == story.choices[route.choices[at]].id
  }
}

// The story has the mention's scene and its fact.
spec fn is_in(mention: Mention, story: Draft) -> Bool {
  story.scenes.has(mention.scene) and story.facts.has(mention.fact)
}

spec fn is_exposure_of(exposure: Exposure, mention: Mention, story: Outline) -> Bool {
  is_in(mention, story.draft)
    and exposure.mention.scene == story.scenes.number(mention.scene)
    and exposure.mention.fact == story.facts.number(mention.fact)
    and story.plot.has_exposure(exposure)
}

fn exposure_of(story: Outline, mention: Mention) -> Exposure {
  proved require is_in(mention, story.draft), story.draft.is_premature(mention.fact, mention.scene)
  claim never panics
  claim terminates
  claim is_exposure_of(result, mention, story)

  proof outline.has_the_same_routes(story, mention.scene, mention.fact)
  story.plot.exposure(numbered(story, mention)) else panic("the mention is premature")
}

fn Warning.of(
  story: Outline,
  mention: Mention,
  exposure: Exposure,
  edit detours: Detours,
) -> Warning {
  proved require is_exposure_of(exposure, mention, story), story.plot.has_detours(detours)
  claim never panics
  claim terminates
  claim story.plot.has_detours(detours)
  claim result.mention == mention.id and result.is_right_for(mention, story.draft)

  found = story.plot.fixes(exposure, edit detours)
  (route, fixes) = (story.scenes.names_of(exposure.scenes), story.scenes.names_of(found))
  spec shown = draft.Route { scenes: route, choices: exposure.choices }
  proof outline.prefers_the_same_route(story, mention.scene, mention.fact, exposure.route, shown)
  proof outline.has_the_same_fixes(story, mention.scene, mention.fact, found, fixes)
  proof outline.keep_their_order(story.scenes, found, exposure.scenes, fixes, route)
  Warning {
    mention: mention.id,
    scene: mention.scene,
    fact: mention.fact,
    line: mention.line,
    route,
    choices: exposure.choices.map(choice => story.draft.choices[choice].id),
    fixes,
    affects_choices: story.draft.choices.any(
      choice => choice.needs.has(mention.fact) or choice.unless.has(mention.fact)
    ),
  }
}
