// The one scene where a writer should reveal a fact, to clear all of its warnings.
part proofs/suggestions

import ./detours { Detours }
import ./draft { Draft, Reveal }
import ./outline { Outline }
import ./unreached { unreachable_scenes }
import ./warnings { Mention, Warning, exposure_of, flag_premature, of_fact }

// ## The rules

pub spec fn fixes_all(fix: Text, mentions: [Mention], story: Draft) -> Bool {
  opaque

  every mention in mentions { story.is_fix(fix, mention.fact, mention.scene) }
}

spec fn is_last_to_fix_all(
  suggested: Text?,
  fixes: [Text],
  mentions: [Mention],
  story: Draft,
) -> Bool {
  scene = suggested else return every fix in fixes { not fixes_all(fix, mentions, story) }
  fixes_all(scene, mentions, story) and any at in 0..fixes.size {
    fixes[at] == scene
      and every later in at + 1..fixes.size { not fixes_all(fixes[later], mentions, story) }
  }
}

// It's the last of the first warning's fixes that clears the other warnings too. Its very last may
// not, since another mention can come earlier in the story, or on another branch.
pub spec fn is_candidate_for(suggested: Text?, mentions: [Mention], story: Draft) -> Bool {
  first = mentions.find_where(mention => story.is_premature(mention.fact, mention.scene))
    else return suggested is none
  any warning: Warning {
    warning.is_right_for(mentions[first], story)
      and is_last_to_fix_all(suggested, warning.fixes, mentions, story)
  }
}

// The reveal cuts no scene off, and the story still gets its reports.
pub spec fn is_harmless(added: Reveal, story: Draft) -> Bool {
  story.keeps_its_scenes(added) and Outline.try_of(story.with_reveal(added)) is not none
}

// Once the reveal has been added, no mention of its fact is premature.
pub spec fn clears(added: Reveal, mentions: [Mention], story: Draft) -> Bool {
  every after: Draft {
    every mention in mentions {
      if story.gains(added, after) and mention.fact == added.fact {
        not after.is_premature(mention.fact, mention.scene)
      }
    }
  }
}

// ## Working them out

// `mentions` are all of the fact's. Only one scene is considered, and it's suggested unless a
// reveal there would do harm.
pub fn suggest(story: Outline, fact: Text, mentions: [Mention], edit detours: Detours) -> Text? {
  proved require story.facts.list.has(fact), story.plot.has_detours(detours)
  proved require every mention in mentions {
    story.scenes.list.has(mention.scene) and mention.fact == fact
  }

  claim never panics
  claim terminates
  claim story.plot.has_detours(detours)
  claim any found: Text? {
    is_candidate_for(found, mentions, story.draft)
      and result
        == if found is some(scene) and is_harmless(Reveal { scene, fact }, story.draft) {
          found
        } else {
          none
        }
  }

  claim if result is some(scene) {
    fixes_all(scene, mentions, story.draft) and is_harmless(Reveal { scene, fact }, story.draft)
  }

  found = candidate_for(story, fact, mentions, edit detours)
  is_safe = found is some(scene) and does_no_harm(story, Reveal { scene, fact })
  if is_safe { found } else { none }
}

fn candidate_for(story: Outline, fact: Text, mentions: [Mention], edit detours: Detours) -> Text? {
  proved require story.facts.list.has(fact), story.plot.has_detours(detours)
  proved require every mention in mentions {
    story.scenes.list.has(mention.scene) and mention.fact == fact
  }

  claim never panics
  claim story.plot.has_detours(detours)
  claim is_candidate_for(result, mentions, story.draft)

  first = mentions[try flag_premature(story, mentions).find(true)]
  warning = Warning.of(story, first, exposure_of(story, first), edit detours)
  last_to_fix_all(story, fact, warning.fixes, mentions, edit detours)
}

fn last_to_fix_all(
  story: Outline,
  fact: Text,
  fixes: [Text],
  mentions: [Mention],
  edit detours: Detours,
) -> Text? {
  proved require story.facts.list.has(fact), story.plot.has_detours(detours)
  proved require every fix in fixes { story.scenes.list.has(fix) }
  proved require every mention in mentions {
    story.scenes.list.has(mention.scene) and mention.fact == fact
  }

  claim never panics
  claim story.plot.has_detours(detours)
  claim is_last_to_fix_all(result, fixes, mentions, story.draft)

  goals = mentions.map(mention => story.scenes.number_of(mention.scene))
  scenes = fixes.map(fix => story.scenes.number_of(fix))
  common = story.plot.unavoidable(story.facts.number_of(fact), scenes, goals, edit detours)
  for at, fix in reverse fixes {
    invariant every later in at..fixes.size { not fixes_all(fixes[later], mentions, story.draft) }

    proof has_no_detour(story, fact, mentions, goals, fix)
    if common.has(story.scenes.number_of(fix)) { return fix }
  }

  none
}

// Unfolds the story as it would be with the reveal.
fn does_no_harm(story: Outline, added: Reveal) -> Bool {
  claim never panics
  claim terminates
  claim result == is_harmless(added, story.draft)

  after = Outline.try_of(story.draft.with_reveal(added)) else return false
  proof draft.keeps_the_same_scenes(story.draft, added, after.draft)
  already_lost = Set.of(unreachable_scenes(story))
  unreachable_scenes(after).all(scene => already_lost.has(scene))
}
