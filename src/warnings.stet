// Which mentions are premature, and the warning for one that is.
import json { Json }
import sql { Row }
import ./detours { Detours }
import ./draft { Draft }
import ./lists { is_in_order_of }
import ./outline { Outline }
import ./plot { Exposure }

pub data Mention { id: Int, scene: Text, fact: Text, line: Text }
pub Mention is Row

pub data Warning {
  mention: Int,
  scene: Text,
  fact: Text,
  line: Text,
  route: List<Text>,
  choices: List<Int>,
  fixes: List<Text>,
  affects_choices: Bool,
}

pub Warning is Json

// ## The rules

// The story has the mention's scene and its fact.
pub spec fn is_in(mention: Mention, story: Draft) -> Bool {
  story.scenes.has(mention.scene) and story.facts.has(mention.fact)
}

pub spec fn of_fact(mentions: [Mention], fact: Text) -> [Mention] {
  mentions.filter(mention => mention.fact == fact)
}

// The warning quotes the mention, shows the best route that exposes it, and lists every fix once,
// in the order that the route first visits them.
pub spec fn Warning.is_right_for(self, mention: Mention, story: Draft) -> Bool {
  opaque

  @mention == mention.id
    and @scene == mention.scene
    and @fact == mention.fact
    and @line == mention.line
    and any route: draft.Route {
      story.is_best_route(route, @fact, @scene) and @shows(route, story)
    }
    and is_in_order_of(@fixes, @route)
    and every fix: Text { @fixes.has(fix) == story.is_fix(fix, @fact, @scene) }
    and @affects_choices == story.is_in_a_condition(@fact)
}

spec fn Warning.shows(self, route: draft.Route, story: Draft) -> Bool {
  @route == route.scenes and @choices.size == route.choices.size and every at in 0..@choices.size {
    route.choices[at] < story.choices.size and @choices[at] == story.choices[route.choices[at]].id
  }
}

// There's a warning for each of the mentions, in their order.
pub spec fn are_right_for(warnings: [Warning], mentions: [Mention], story: Draft) -> Bool {
  warnings.size == mentions.size
    and every at in 0..warnings.size { warnings[at].is_right_for(mentions[at], story) }
}

pub spec fn is_exposure_of(exposure: Exposure, mention: Mention, story: Outline) -> Bool {
  is_in(mention, story.draft)
    and exposure.mention.scene == story.scenes.number(mention.scene)
    and exposure.mention.fact == story.facts.number(mention.fact)
    and story.plot.has_exposure(exposure)
}

// ## Working them out

pub fn flag_premature(story: Outline, mentions: [Mention]) -> List<Bool> {
  proved require every mention in mentions {
    story.scenes.list.has(mention.scene) and story.facts.list.has(mention.fact)
  }

  claim never panics
  claim result == mentions.map(mention => story.draft.is_premature(mention.fact, mention.scene))

  flags = story.plot.premature(mentions.map(mention => numbered(story, mention)))
  prove every at in 0..mentions.size {
    flags[at] == story.draft.is_premature(mentions[at].fact, mentions[at].scene)
  } by {
    outline.has_the_same_routes(story, mentions[at].scene, mentions[at].fact)
  }

  flags
}

pub fn exposure_of(story: Outline, mention: Mention) -> Exposure {
  proved require is_in(mention, story.draft), story.draft.is_premature(mention.fact, mention.scene)
  claim never panics
  claim terminates
  claim is_exposure_of(result, mention, story)

  proof outline.has_the_same_routes(story, mention.scene, mention.fact)
  story.plot.exposure(numbered(story, mention)) else panic("the mention is premature")
}

pub fn Warning.of(
  story: Outline,
  mention: Mention,
  exposure: Exposure,
  edit detours: Detours,
) -> Warning {
  proved require is_exposure_of(exposure, mention, story), story.plot.has_detours(detours)
  claim never panics
  claim terminates
  claim story.plot.has_detours(detours)
  claim result.mention == mention.id and result.is_right_for(mention, story.draft)

  found = story.plot.fixes(exposure, edit detours)
  (route, fixes) = (story.scenes.names_of(exposure.scenes), story.scenes.names_of(found))
  spec shown = draft.Route { scenes: route, choices: exposure.choices }
  proof outline.prefers_the_same_route(story, mention.scene, mention.fact, exposure.route, shown)
  proof outline.has_the_same_fixes(story, mention.scene, mention.fact, found, fixes)
  proof outline.keep_their_order(story.scenes, found, exposure.scenes, fixes, route)
  Warning {
    mention: mention.id,
    scene: mention.scene,
    fact: mention.fact,
    line: mention.line,
    route,
    choices: exposure.choices.map(choice => story.draft.choices[choice].id),
    fixes,
    affects_choices: story.draft.choices.any(
      choice => choice.needs.has(mention.fact) or choice.unless.has(mention.fact)
    ),
  }
}

fn numbered(story: Outline, mention: Mention) -> plot.Mention {
  plot.Mention {
    scene: story.scenes.number_of(mention.scene),
    fact: story.facts.number_of(mention.fact),
  }
}
