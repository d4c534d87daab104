// A story as its writers entered it, and the spec's rules in those terms. reports.stet's claims are
// made of these, so they don't depend on how the analysis numbers or searches a story.
import sql { Row }
import ./names { are_distinct }

pub data Choice { scene: Text, leads_to: Text }
pub Choice is Row

pub data Reveal { scene: Text, fact: Text }
pub Reveal is Row

// The choices are in the order that they were entered, which settles which of two equally short
// routes a warning shows.
pub data Draft {
  opening: Text,
  scenes: List<Text>,
  facts: List<Text>,
  choices: List<Choice>,
  reveals: List<Reveal>,
}

// What the database's keys guarantee: no name is listed twice, and each that's used is listed.
pub spec fn Draft.is_whole(self) -> Bool {
  are_distinct(@scenes)
    and are_distinct(@facts)
    and @scenes.has(@opening)
    and every choice in @choices { @scenes.has(choice.scene) and @scenes.has(choice.leads_to) }
    and every row in @reveals { @scenes.has(row.scene) and @facts.has(row.fact) }
}

pub spec fn Draft.has_choice(self, from: Text, to: Text) -> Bool {
  any choice in @choices { choice.scene == from and choice.leads_to == to }
}

pub spec fn Draft.has_reveal(self, scene: Text, fact: Text) -> Bool {
  any row in @reveals { row.scene == scene and row.fact == fact }
}

// No choice from `from` to `other` was entered before the first from `from` to `to`.
pub spec fn Draft.is_entered_first(self, from: Text, to: Text, other: Text) -> Bool {
  every at in 0..@choices.size {
    if @choices[at].scene == from and @choices[at].leads_to == other {
      any earlier in 0..at + 1 {
        @choices[earlier].scene == from and @choices[earlier].leads_to == to
      }
    }
  }
}

// ## Routes

// A list of scenes of any length.
pub spec data Route { scenes: List<Text> }

pub spec fn Draft.is_route_to(self, route: [Text], scene: Text) -> Bool {
  route.size > 0
    and route[0] == @opening
    and route[route.size - 1] == scene
    and every at in 1..route.size { @has_choice(route[at - 1], route[at]) }
}

// The fact is revealed before the route arrives at its last scene.
pub spec fn Draft.reveals_on(self, route: [Text], fact: Text) -> Bool {
  any at in 0..route.size - 1 { @has_reveal(route[at], fact) }
}

pub spec fn Draft.can_reach(self, scene: Text) -> Bool {
  any route: Route { @is_route_to(route.scenes, scene) }
}

// ## What's known

pub spec fn Draft.is_certain(self, fact: Text, scene: Text) -> Bool {
  @can_reach(scene) and every route: Route {
    if @is_route_to(route.scenes, scene) { @reveals_on(route.scenes, fact) }
  }
}

pub spec fn Draft.is_possible(self, fact: Text, scene: Text) -> Bool {
  any route: Route {
    @is_route_to(route.scenes, scene) and @reveals_on(route.scenes, fact)
  }
}

// ## Warnings

pub spec fn Draft.exposes(self, route: [Text], fact: Text, scene: Text) -> Bool {
  @is_route_to(route, scene) and not @reveals_on(route, fact)
}

pub spec fn Draft.is_premature(self, fact: Text, scene: Text) -> Bool {
  any route: Route { @exposes(route.scenes, fact, scene) }
}

// `route` is the shorter of the two. Or they're as long, and it takes the older choice wherever
// they part.
pub spec fn Draft.prefers(self, route: [Text], other: [Text]) -> Bool {
  route.size < other.size
    or (route.size == other.size and every at in 1..route.size {
      if route[at - 1] == other[at - 1] { @is_entered_first(route[at - 1], route[at], other[at]) }
    })
}

pub spec fn Draft.is_best_route(self, route: [Text], fact: Text, scene: Text) -> Bool {
  @exposes(route, fact, scene) and every other: Route {
    if @exposes(other.scenes, fact, scene) { @prefers(route, other.scenes) }
  }
}

// The route has been through `scene` when it arrives at its last one.
pub spec fn passes(route: [Text], scene: Text) -> Bool {
  any at in 0..route.size - 1 { route[at] == scene }
}

pub spec fn Draft.is_fix(self, fix: Text, fact: Text, scene: Text) -> Bool {
  every route: Route {
    if @exposes(route.scenes, fact, scene) { passes(route.scenes, fix) }
  }
}

// `after` is this story with one reveal added, whatever order its reveals are read in.
pub spec fn Draft.gains(self, added: Reveal, after: Draft) -> Bool {
  after.opening == @opening and after.choices == @choices and every row: Reveal {
    after.reveals.has(row) == (row == added or @reveals.has(row))
  }
}

pub proof fn a_reveal_clears_just_the_warnings_it_fixes(
  before: Draft,
  added: Reveal,
  after: Draft,
  fact: Text,
  scene: Text,
) {
  require before.gains(added, after)
  claim after.is_premature(fact, scene)
    == (before.is_premature(fact, scene)
      and not (added.fact == fact and before.is_fix(added.scene, fact, scene)))
}
