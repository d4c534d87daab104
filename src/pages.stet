// A page of warnings, which is of the whole story or of one fact.
part proofs/pages

import json { Json }
import server/http
import ./detours { Detours }
import ./draft { Draft, Reveal }
import ./outline { Outline }
import ./suggestions { clears, is_candidate_for, is_harmless }
import ./unreached { ShutChoice, are_never_open, never_open, unreachable_scenes }
import ./warnings { Mention, Warning, are_right_for, exposure_of, flag_premature, is_in, of_fact }

// A page is short, since each warning may list every situation.
pub type PageSize = Int where 1 <= it <= 50

// `after` is a mention's id, so fixing the warnings on one page doesn't shift the next.
pub data Paging { after: Int = 0, limit: PageSize = 50 }
pub Paging is http.Query

// `total` counts the warnings on every page. No route leads to the `unreachable` scenes, so their
// mentions have none. The choices that `never_open` are in the other scenes. Only a report on one
// fact can have a `suggested` scene.
pub data Page {
  total: Int,
  items: List<Warning>,
  next: Int?,
  unreachable: List<Text>,
  never_open: List<ShutChoice>,
  suggested: Text? = none,
}

pub Page is Json

// The premature mentions whose ids come after `after`.
spec fn premature_after(story: Draft, mentions: [Mention], after: Int) -> [Mention] {
  mentions.filter(mention => story.is_premature(mention.fact, mention.scene) and mention.id > after)
}

// ## The two kinds of page

// A page of the full report. It ends early if its searches take over `most_steps`.
pub fn story_page(
  story: Outline,
  mentions: [Mention],
  paging: Paging,
  edit detours: Detours,
  most_steps: Int,
) -> Page {
  require every mention in mentions {
    story.scenes.has(mention.scene) and story.facts.has(mention.fact)
  }

  proved require story.plot.has_detours(detours)
  claim never panics
  claim terminates
  claim result.suggested is none
  claim result.total
    == mentions.count(mention => story.draft.is_premature(mention.fact, mention.scene))
  claim result.unreachable == story.draft.scenes.filter(scene => not story.draft.can_reach(scene))
  claim are_never_open(result.never_open, story.draft, story.draft.choices.size)

  // The page has the first of the warnings that are due, and a `next` if any are left.
  spec due = premature_after(story.draft, mentions, paging.after)
  claim result.items.size <= min(due.size, paging.limit)
    and are_right_for(result.items, due[..result.items.size], story.draft)
  claim if due.size > result.items.size {
    result.items.size > 0 and result.next == due[result.items.size - 1].id
  } else {
    result.next is none
  }

  // It has as many as fit, unless their searches have taken too many steps.
  claim result.items.size == min(due.size, paging.limit) or detours.steps.count > most_steps

  selection = select(story, mentions, paging)
  var items = List<Warning>()
  for at, mention in selection.mentions {
    // The first warning has no limit, so that following `next` always gets somewhere.
    exposure = exposure_of(story, mention)
    if at > 0 and not story.plot.prepare_fixes(exposure, edit detours, most_steps) { break }
    items.push(Warning.of(story, mention, exposure, edit detours))
  }

  selection.page(story, items)
}

// The report that the story would get if it mentioned no other fact, and where to reveal this one.
// Its warnings all share the same searches, so it never ends early.
pub fn fact_page(story: Outline, mentions: [Mention], fact: Text, paging: Paging) -> Page {
  require story.facts.has(fact), every mention in mentions { story.scenes.has(mention.scene) }
  claim never panics
  claim terminates
  claim result.total == mentions.count(mention => {
    mention.fact == fact and story.draft.is_premature(fact, mention.scene)
  })

  claim result.unreachable == story.draft.scenes.filter(scene => not story.draft.can_reach(scene))
  claim are_never_open(result.never_open, story.draft, story.draft.choices.size)

  // It pages through the full report's warnings, without those of the other facts.
  spec due = of_fact(premature_after(story.draft, mentions, paging.after), fact)
  claim are_right_for(result.items, due[..min(due.size, paging.limit)], story.draft)
  claim if due.size > paging.limit {
    result.next == due[paging.limit - 1].id
  } else {
    result.next is none
  }

  // Only one scene is considered, and it's suggested unless a reveal there would do harm.
  claim any found: Text? {
    is_candidate_for(found, of_fact(mentions, fact), story.draft)
      and result.suggested
        == if found is some(scene) and is_harmless(Reveal { scene, fact }, story.draft) {
          found
        } else {
          none
        }
  }

  // A writer who takes the advice does no harm, and is left with no warning of this fact on any
  // page.
  claim if result.suggested is some(scene) {
    clears(Reveal { scene, fact }, mentions, story.draft)
      and is_harmless(Reveal { scene, fact }, story.draft)
  }

  its_mentions = mentions.filter(mention => mention.fact == fact)

  // A search for fixes can take seconds, so the whole page and the suggestion share theirs.
  var detours = Detours()
  suggested = suggestions.suggest(story, fact, its_mentions, edit detours)
  proof filters_either_way(story.draft, mentions, fact, paging.after)
  proof suggestions.leaves_no_warning(story.draft, mentions, fact, suggested)
  selection = select(story, its_mentions, paging)
  var items = List<Warning>()
  for mention in selection.mentions {
    items.push(Warning.of(story, mention, exposure_of(story, mention), edit detours))
  }

  Page { ..selection.page(story, items), suggested }
}

// ## What they share

// The premature mentions that fit on a page. `due` counts those and any later ones, and `total`
// counts the earlier ones too.
data Selection { mentions: List<Mention>, due: Size, total: Size }

fn select(story: Outline, mentions: [Mention], paging: Paging) -> Selection {
  proved require every mention in mentions { is_in(mention, story.draft) }
  claim never panics
  claim terminates
  claim result.total
    == mentions.count(mention => story.draft.is_premature(mention.fact, mention.scene))
  spec all_due = premature_after(story.draft, mentions, paging.after)
  claim result.due == all_due.size and result.mentions == all_due[..min(all_due.size, paging.limit)]
  claim every mention in result.mentions {
    is_in(mention, story.draft) and story.draft.is_premature(mention.fact, mention.scene)
  }

  is_premature = flag_premature(story, mentions)
  var selected = List<Mention>(), due: Size = 0
  for at, mention in mentions {
    invariant due <= at and due == premature_after(story.draft, mentions[..at], paging.after).size

    // Of those that are due so far, it has kept as many as fit.
    invariant selected
      == premature_after(story.draft, mentions[..at], paging.after)[..min(due, paging.limit)]

    if not is_premature[at] or mention.id <= paging.after { continue }
    if due < paging.limit { selected.push(mention) }
    due += 1
  }

  Selection { mentions: selected, due, total: is_premature.count(flag => flag) }
}

// `items` has the warnings for the first of the selected mentions.
fn Selection.page(self, story: Outline, take items: List<Warning>) -> Page {
  proved require items.size <= @mentions.size, items.size > 0 or @due == 0

  Page {
    total: @total,
    next: if items.size < @due { @mentions[items.size - 1].id } else { none },
    items,
    unreachable: unreachable_scenes(story),
    never_open: never_open(story),
  }
}
