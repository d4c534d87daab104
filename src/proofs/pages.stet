// Why the pages of warnings together hold each one once.
part of pages

// What an editor collects by following `next` through a story that isn't changing: each warning
// once, in order. The server doesn't call this, which is here for its claims.
pub fn read_every_page(
  story: Outline,
  mentions: [Mention],
  limit: PageSize,
  most_steps: Int,
) -> List<Warning> {
  require every mention in mentions {
    story.scenes.has(mention.scene) and story.facts.has(mention.fact)
  }

  proved require have_rising_ids(mentions)
  claim never panics
  claim terminates
  claim are_right_for(
    result,
    mentions.filter(mention => story.draft.is_premature(mention.fact, mention.scene)),
    story.draft,
  )

  spec all = premature_after(story.draft, mentions, 0)
  var warnings = List<Warning>(), after = 0
  loop {
    // The pages so far hold the first of the warnings, and just the rest are still due.
    invariant warnings.size <= all.size
      and are_right_for(warnings, all[..warnings.size], story.draft)
    invariant premature_after(story.draft, mentions, after) == all[warnings.size..]
    decreases all.size - warnings.size

    var detours = Detours()
    page = story_page(story, mentions, Paging { after, limit }, edit detours, most_steps)
    warnings.extend(page.items)
    next = page.next else return warnings
    proof resumes_after(story.draft, mentions, after, page.items.size - 1)
    after = next
  }
}

spec fn have_rising_ids(mentions: [Mention]) -> Bool {
  every later in 0..mentions.size {
    mentions[later].id > 0 and every at in 0..later { mentions[at].id < mentions[later].id }
  }
}

// Asking for what comes after one of the mentions that are due gives the rest of them.
proof fn resumes_after(story: Draft, mentions: [Mention], after: Int, at: Int) {
  spec due = premature_after(story, mentions, after)

  require have_rising_ids(mentions), 0 <= at < due.size

  claim premature_after(story, mentions, due[at].id) == due[at + 1..]

  decreases mentions.size

  earlier = mentions[..mentions.size - 1]
  if at < premature_after(story, earlier, after).size { resumes_after(story, earlier, after, at) }
}

proof fn filters_either_way(story: Draft, mentions: [Mention], fact: Text, after: Int) {
  claim premature_after(story, of_fact(mentions, fact), after)
    == of_fact(premature_after(story, mentions, after), fact)
  decreases mentions.size

  if mentions.size > 0 {
    filters_either_way(story, mentions[..mentions.size - 1], fact, after)
  }
}
