// Why a suggestion clears all of its fact's warnings.
part of suggestions

// A scene fixes a mention exactly when no detour around it gets there.
proof fn has_no_detour(story: Outline, fact: Text, mentions: [Mention], goals: [Size], fix: Text) {
  spec skipped = story.revealers(fact) + [story.scenes.number(fix)]

  require story.scenes.list.has(fix), goals.size == mentions.size
  require every at in 0..mentions.size {
    story.scenes.list.has(mentions[at].scene)
      and goals[at] == story.scenes.number(mentions[at].scene)
      and mentions[at].fact == fact
  }

  claim fixes_all(fix, mentions, story.draft)
    == every goal in goals { not story.plot.situations.can_skip(skipped, goal) }

  prove every at in 0..mentions.size {
    story.draft.is_fix(fix, fact, mentions[at].scene)
      == not story.plot.situations.can_skip(skipped, goals[at])
  } by {
    outline.has_the_same_fix(story, mentions[at].scene, fact, story.scenes.number(fix))
  }
}

pub proof fn leaves_no_warning(story: Draft, mentions: [Mention], fact: Text, suggested: Text?) {
  require if suggested is some(scene) { fixes_all(scene, of_fact(mentions, fact), story) }
  claim if suggested is some(scene) { clears(Reveal { scene, fact }, mentions, story) }

  scene = suggested else return
  added = Reveal { scene, fact }
  prove every after: Draft {
    every mention in mentions {
      if story.gains(added, after) and mention.fact == fact {
        not after.is_premature(fact, mention.scene)
      }
    }
  } by {
    draft.a_reveal_clears_just_the_warnings_it_fixes(story, added, after, fact, mention.scene)
  }
}
