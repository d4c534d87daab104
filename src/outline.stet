// Reads a story from the database, and numbers its scenes and facts for plot.stet.
part proofs/outline

import error
import sql { Row }
import server/db { Tx }
import server/row
import ./access { Member }
import ./choices
import ./draft { Choice, Draft, Reveal }
import ./graph
import ./limits { report_limit }
import ./lists
import ./names { Names }
import ./plot { Plot }
import ./search
import ./situations { Link, Script, Situations }

// The plot is the draft, with a number for each name.
pub type Outline {
  pub readonly plot: Plot,
  pub readonly scenes: Names,
  pub readonly facts: Names,
  pub readonly draft: Draft,
}
  claim @draft.is_whole() and @scenes.list == @draft.scenes and @facts.list == @draft.facts
  claim is_script_of(@draft, @scenes, @facts, @plot.script)

pub spec fn is_script_of(story: Draft, scenes: Names, facts: Names, script: Script) -> Bool {
  script.scene_count == story.scenes.size
    and story.scenes.get(script.opening) == story.opening
    and are_revealers_of(story, script.revealers)
    and script.choices.size == story.choices.size
    and every at in 0..story.choices.size {
      is_link_of(story.choices[at], scenes, facts, script.choices[at])
    }
}

pub spec fn is_link_of(choice: Choice, scenes: Names, facts: Names, link: Link) -> Bool {
  scenes.list.get(link.scene) == choice.scene
    and scenes.list.get(link.leads_to) == choice.leads_to
    and facts.spell(link.needs, choice.needs)
    and facts.spell(link.unless, choice.unless)
}

pub spec fn are_revealers_of(story: Draft, revealers: [List<Size>]) -> Bool {
  revealers.size == story.facts.size and every fact in 0..revealers.size {
    every scene in revealers[fact] { scene < story.scenes.size }
      and every scene in 0..story.scenes.size {
        revealers[fact].has(scene) == story.has_reveal(story.scenes[scene], story.facts[fact])
      }
  }
}

pub type Problem = not_whole | too_many_situations

pub fn Outline.of(story: Draft) -> Outline {
  claim never panics
  claim terminates
  claim (fails :not_whole) == not story.is_whole()
  claim if succeeds { result.draft == story }

  scenes = Names.of(story.scenes) else fail Problem.not_whole
  facts = Names.of(story.facts) else fail Problem.not_whole
  script = script_of(story, scenes, facts) else fail Problem.not_whole
  unfolded = Plot.of(script, report_limit) else fail Problem.too_many_situations
  Outline { plot: unfolded, scenes, facts, draft: story }
}

// None if the story gets no reports.
pub fn Outline.try_of(story: Draft) -> Outline? {
  claim never panics
  claim terminates
  claim if result is some(outline) { outline.draft == story }

  Outline.of(story) catch _ { return none }
}

fn script_of(story: Draft, scenes: Names, facts: Names) -> Script? {
  proved require scenes.list == story.scenes, facts.list == story.facts
  claim never panics
  claim (result is not none) == story.is_whole()
  claim if result is some(script) {
    script.is_whole() and is_script_of(story, scenes, facts, script)
  }

  var choices = List<Link>()
  for choice in story.choices { choices.push(try link_of(choice, scenes, facts)) }
  Script {
    opening: try scenes.find(story.opening),
    scene_count: story.scenes.size,
    choices,
    revealers: try revealers_of(story, scenes, facts),
  }
}

fn link_of(choice: Choice, scenes: Names, facts: Names) -> Link? {
  Link {
    scene: try scenes.find(choice.scene),
    leads_to: try scenes.find(choice.leads_to),
    needs: try facts.find_each(choice.needs),
    unless: try facts.find_each(choice.unless),
  }
}

fn revealers_of(story: Draft, scenes: Names, facts: Names) -> List<List<Size>>? {
  proved require scenes.list == story.scenes, facts.list == story.facts
  claim (result is not none) == every each_reveal in story.reveals {
    story.scenes.has(each_reveal.scene) and story.facts.has(each_reveal.fact)
  }

  claim if result is some(revealers) { are_revealers_of(story, revealers) }

  var revealers = List.filled(facts.list.size, List<Size>())
  for each_reveal in story.reveals {
    (fact, scene) = (try facts.find(each_reveal.fact), try scenes.find(each_reveal.scene))
    revealers[fact].push(scene)
  }

  revealers
}

data Opening is Row { opening: Text? }

// Fails with 409 if the story has no opening, since an empty report would look like a clean one.
pub fn load(member: Member, edit tx: Tx) -> Draft {
  opening = row.required(tx.one<Opening>("select opening from {member.story_row()}")).opening
    else fail error.conflict("Choose the story's opening first.", code: "no_opening")
  Draft {
    opening,
    scenes: tx.all<Text>("select name from {member.scenes()} order by name"),
    facts: tx.all<Text>("select name from {member.facts()} order by name"),
    choices: choices.for_a_report(member, edit tx),
    reveals: tx.all<Reveal>("select scene, fact from {member.reveals()}"),
  }
}

// Fails with 409 if the story has too many situations for an exact report.
pub fn for_a_report(story: Draft) -> Outline {
  Outline.of(story) catch problem {
    match problem {
      :not_whole => panic("a row names a scene or a fact that its story doesn't have")
      :too_many_situations => fail error.conflict(
        "Too many mixes of facts can open or shut this story's choices. Have fewer matter at once.",
        code: "too_many_situations",
      )
    }
  }
}
