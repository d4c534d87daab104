// A story as its writers entered it, and the spec's rules in those terms. The reports' claims are
// made of these, so they don't depend on how the analysis numbers or searches a story.
part proofs/draft

import sql { Row }
import ./names { are_distinct }

pub data Choice { id: Int, scene: Text, leads_to: Text, needs: List<Text>, unless: List<Text> }

pub data Reveal { scene: Text, fact: Text }
pub Reveal is Row

// The choices are in the order that they were entered, which settles which of two equally short
// routes a warning shows.
pub data Draft {
  opening: Text,
  scenes: List<Text>,
  facts: List<Text>,
  choices: List<Choice>,
  reveals: List<Reveal>,
}

// What the database's keys guarantee: no name is listed twice, and each that's used is listed.
pub spec fn Draft.is_whole(self) -> Bool {
  are_distinct(@scenes)
    and are_distinct(@facts)
    and @scenes.has(@opening)
    and every choice in @choices { @has_the_names_in(choice) }
    and every row in @reveals { @scenes.has(row.scene) and @facts.has(row.fact) }
}

pub spec fn Draft.has_the_names_in(self, choice: Choice) -> Bool {
  @scenes.has(choice.scene)
    and @scenes.has(choice.leads_to)
    and every fact in choice.needs { @facts.has(fact) }
    and every fact in choice.unless { @facts.has(fact) }
}

pub spec fn Draft.has_reveal(self, scene: Text, fact: Text) -> Bool {
  any row in @reveals { row.scene == scene and row.fact == fact }
}

// ## Routes

// The scenes that the player visits, and the position of each choice that they take. It may be of
// any length.
pub spec data Route { scenes: List<Text>, choices: List<Size> }

// The player knows the fact when they leave `scenes[at]`.
pub spec fn Draft.has_learned(self, scenes: [Text], at: Int, fact: Text) -> Bool {
  any earlier in 0..min(at + 1, scenes.size) { @has_reveal(scenes[earlier], fact) }
}

pub spec fn Draft.is_open(self, choice: Choice, scenes: [Text], at: Int) -> Bool {
  every fact in choice.needs { @has_learned(scenes, at, fact) }
    and every fact in choice.unless { not @has_learned(scenes, at, fact) }
}

// The route's choice at this step links its scenes, and is open.
pub spec fn Draft.can_take(self, route: Route, at: Int) -> Bool {
  0 <= at < min(route.choices.size, route.scenes.size - 1)
    and @choices.get(route.choices[at]) is some(choice)
    and choice.scene == route.scenes[at]
    and choice.leads_to == route.scenes[at + 1]
    and @is_open(choice, route.scenes, at)
}

// It can be played: it starts at the opening, and each choice is open when it's taken.
pub spec fn Draft.is_route(self, route: Route) -> Bool {
  route.scenes.size == route.choices.size + 1
    and route.scenes[0] == @opening
    and every at in 0..route.choices.size { @can_take(route, at) }
}

pub spec fn Draft.is_route_to(self, route: Route, scene: Text) -> Bool {
  @is_route(route) and route.scenes[route.scenes.size - 1] == scene
}

// The fact is revealed before the route arrives at its last scene.
pub spec fn Draft.reveals_on(self, route: [Text], fact: Text) -> Bool {
  any at in 0..route.size - 1 { @has_reveal(route[at], fact) }
}

pub spec fn Draft.can_reach(self, scene: Text) -> Bool {
  any route: Route { @is_route_to(route, scene) }
}

// Some route arrives at the choice's scene, but none takes it.
pub spec fn Draft.never_opens(self, choice: Int) -> Bool {
  @choices.get(choice) is some(entered)
    and @can_reach(entered.scene)
    and every route: Route { not (@is_route(route) and route.choices.has(choice)) }
}

// ## What's known

pub spec fn Draft.is_certain(self, fact: Text, scene: Text) -> Bool {
  @can_reach(scene) and every route: Route {
    if @is_route_to(route, scene) { @reveals_on(route.scenes, fact) }
  }
}

pub spec fn Draft.is_possible(self, fact: Text, scene: Text) -> Bool {
  any route: Route {
    @is_route_to(route, scene) and @reveals_on(route.scenes, fact)
  }
}

// ## Warnings

pub spec fn Draft.exposes(self, route: Route, fact: Text, scene: Text) -> Bool {
  @is_route_to(route, scene) and not @reveals_on(route.scenes, fact)
}

pub spec fn Draft.is_premature(self, fact: Text, scene: Text) -> Bool {
  any route: Route { @exposes(route, fact, scene) }
}

// `choices` are the fewer. Or they're as many, and have the older choice where the two first part.
pub spec fn are_preferred(choices: [Size], others: [Size]) -> Bool {
  choices.size < others.size
    or (choices.size == others.size and every at in 0..choices.size {
      if choices[..at] == others[..at] { choices[at] <= others[at] }
    })
}

pub spec fn Draft.is_best_route(self, route: Route, fact: Text, scene: Text) -> Bool {
  @exposes(route, fact, scene) and every other: Route {
    if @exposes(other, fact, scene) { are_preferred(route.choices, other.choices) }
  }
}

// The route has been through `scene` when it arrives at its last one.
pub spec fn passes(route: [Text], scene: Text) -> Bool {
  any at in 0..route.size - 1 { route[at] == scene }
}

pub spec fn Draft.is_fix(self, fix: Text, fact: Text, scene: Text) -> Bool {
  every route: Route {
    if @exposes(route, fact, scene) { passes(route.scenes, fix) }
  }
}

// `after` is this story with one reveal added, whatever order its reveals are read in.
pub spec fn Draft.gains(self, added: Reveal, after: Draft) -> Bool {
  after.opening == @opening and after.choices == @choices and every row: Reveal {
    after.reveals.has(row) == (row == added or @reveals.has(row))
  }
}

pub fn Draft.with_reveal(self, added: Reveal) -> Draft {
  claim @gains(added, result) and result.scenes == @scenes

  Draft { ..copy self, reveals: @reveals + [added] }
}

// Once the reveal has been added, the player can still get to every scene that they can now.
pub spec fn Draft.keeps_its_scenes(self, added: Reveal) -> Bool {
  every after: Draft {
    every scene in @scenes {
      if @gains(added, after) and @can_reach(scene) { after.can_reach(scene) }
    }
  }
}

pub spec fn Draft.is_in_a_condition(self, fact: Text) -> Bool {
  any choice in @choices { choice.needs.has(fact) or choice.unless.has(fact) }
}

// This holds for the revealed fact's own warnings, whichever choices it opens or shuts. It holds
// for all the others, so that none is caused, unless a condition names that fact.
pub proof fn a_reveal_clears_just_the_warnings_it_fixes(
  before: Draft,
  added: Reveal,
  after: Draft,
  fact: Text,
  scene: Text,
) {
  require before.gains(added, after)
  require added.fact == fact or not before.is_in_a_condition(added.fact)
  claim after.is_premature(fact, scene)
    == (before.is_premature(fact, scene)
      and not (added.fact == fact and before.is_fix(added.scene, fact, scene)))

  prove every route: Route {
    after.exposes(route, fact, scene)
      == (before.exposes(route, fact, scene)
        and not (added.fact == fact and passes(route.scenes, added.scene)))
  } by {
    exposes_the_same(before, added, after, route, fact, scene)
  }
}
