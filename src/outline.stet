// Reads a story from the database, and numbers its scenes and facts for plot.stet.
part proofs/outline

import error
import sql { Row }
import server/db { Tx }
import server/row
import ./access { Member }
import ./draft { Choice, Draft, Reveal }
import ./graph
import ./names { Names }
import ./plot { Plot }
import ./search { avoids, is_listed_first, is_preferred }

// The plot is the draft, with a number for each name.
pub type Outline {
  pub readonly plot: Plot,
  pub readonly scenes: Names,
  pub readonly facts: Names,
  pub readonly draft: ProofOnly<Draft>,
}
  claim @draft.is_whole() and @scenes.list == @draft.scenes and @facts.list == @draft.facts
  claim @draft.scenes.get(@plot.graph.opening) == @draft.opening
  claim are_exits_of(@draft, @plot.graph.exits) and keep_their_order(@draft, @plot.graph.exits)
  claim are_revealers_of(@draft, @plot.revealers)

pub spec fn are_exits_of(story: Draft, exits: [List<Size>]) -> Bool {
  exits.size == story.scenes.size and every from in 0..exits.size {
    every to in exits[from] { to < exits.size } and every to in 0..exits.size {
      exits[from].has(to) == story.has_choice(story.scenes[from], story.scenes[to])
    }
  }
}

pub spec fn keep_their_order(story: Draft, exits: [List<Size>]) -> Bool {
  exits.size == story.scenes.size and every from in 0..exits.size {
    every to in 0..exits.size {
      every other in 0..exits.size {
        if is_listed_first(exits[from], to, other) {
          story.is_entered_first(story.scenes[from], story.scenes[to], story.scenes[other])
        }
      }
    }
  }
}

pub spec fn are_revealers_of(story: Draft, revealers: [List<Size>]) -> Bool {
  revealers.size == story.facts.size and every fact in 0..revealers.size {
    every scene in revealers[fact] { scene < story.scenes.size }
      and every scene in 0..story.scenes.size {
        revealers[fact].has(scene) == story.has_reveal(story.scenes[scene], story.facts[fact])
      }
  }
}

pub fn Outline.of(story: Draft) -> Outline? {
  claim never panics
  claim terminates
  claim (result is not none) == story.is_whole()
  claim if result is some(outline) { outline.draft == story }

  scenes = try Names.of(story.scenes)
  facts = try Names.of(story.facts)
  opening = try scenes.find(story.opening)
  exits = try exits_of(story, scenes)
  revealers = try revealers_of(story, scenes, facts)
  Outline { plot: try Plot.of(opening, exits, revealers), scenes, facts, draft: proof_only(story) }
}

fn exits_of(story: Draft, scenes: Names) -> List<List<Size>>? {
  proved require scenes.list == story.scenes
  claim (result is not none) == every choice in story.choices {
    story.scenes.has(choice.scene) and story.scenes.has(choice.leads_to)
  }

  claim if result is some(exits) {
    are_exits_of(story, exits) and keep_their_order(story, exits)
  }

  var exits = List.filled(scenes.list.size, List<Size>())
  for at, choice in story.choices {
    invariant are_exits_of(Draft { ..story, choices: story.choices[..at] }, exits)
    invariant keep_their_order(Draft { ..story, choices: story.choices[..at] }, exits)

    (from, to) = (try scenes.find(choice.scene), try scenes.find(choice.leads_to))
    exits[from].push(to)
  }

  exits
}

fn revealers_of(story: Draft, scenes: Names, facts: Names) -> List<List<Size>>? {
  proved require scenes.list == story.scenes, facts.list == story.facts
  claim (result is not none) == every each_reveal in story.reveals {
    story.scenes.has(each_reveal.scene) and story.facts.has(each_reveal.fact)
  }

  claim if result is some(revealers) { are_revealers_of(story, revealers) }

  var revealers = List.filled(facts.list.size, List<Size>())
  for each_reveal in story.reveals {
    (fact, scene) = (try facts.find(each_reveal.fact), try scenes.find(each_reveal.scene))
    revealers[fact].push(scene)
  }

  revealers
}

data Opening is Row { opening: Text? }

// Fails with 409 if the story has no opening, since an empty report would look like a clean one.
pub fn load(member: Member, edit tx: Tx) -> Outline {
  opening = row.required(tx.one<Opening>("select opening from {member.story_row()}")).opening
    else fail error.conflict("Choose the story's opening first.", code: "no_opening")
  story = Draft {
    opening,
    scenes: tx.all<Text>("select name from {member.scenes()} order by name"),
    facts: tx.all<Text>("select name from {member.facts()} order by name"),
    choices: tx.all<Choice>("select scene, leads_to from {member.choices()} order by id"),
    reveals: tx.all<Reveal>("select scene, fact from {member.reveals()}"),
  }

  Outline.of(story) else panic("a row names a scene or a fact that its story doesn't have")
}
