// A slow, plain model of the spec, which plays a story in every way that it can be played. It
// shares no code with the service.
import random { Rng }

pub const scene_count = 7
pub const fact_count = 3

// Their names, in an order that isn't the alphabet's.
pub const scene_names: List<Text> = ["weir", "gate", "pond", "attic", "mill", "hall", "crypt"]
pub const fact_names: List<Text> = ["storm", "drowned", "locket"]

pub type Scene = Int where 0 <= it < scene_count
pub type Fact = Int where 0 <= it < fact_count

pub data Conditions { needs: List<Fact> = [], unless: List<Fact> = [] }
pub const always_open = Conditions {}

pub fn Conditions.names(self, fact: Fact) -> Bool { @needs.has(fact) or @unless.has(fact) }

pub data Choice { from: Scene, to: Scene, conditions: Conditions = always_open }

pub fn open_choices(links: [(Scene, Scene)]) -> List<Choice> {
  links.map(((from, to)) => Choice { from, to })
}

pub data Story { opening: Scene, choices: List<Choice>, reveals: List<(Scene, Fact)> }

// These name only the first `facts` facts. Over half are empty, and a few clash or repeat a fact.
pub fn random_conditions(edit rng: Rng, facts: Int) -> Conditions {
  var conditions = Conditions {}
  for _ in 0..2 {
    if rng.below(7) == 0 { conditions.needs.push(rng.below(facts)) }
    if rng.below(7) == 0 { conditions.unless.push(rng.below(facts)) }
  }

  conditions
}

pub fn random_story(edit rng: Rng) -> Story {
  choice_count = 10 + rng.below(12)
  random_story_with(edit rng, choice_count, has_conditions: true)
}

pub fn random_story_with(edit rng: Rng, choice_count: Int, has_conditions: Bool) -> Story {
  var story = Story { opening: rng.below(scene_count), choices: [], reveals: [] }
  for _ in 0..choice_count {
    conditions = if has_conditions {
      random_conditions(edit rng, 1 + rng.below(fact_count))
    } else {
      always_open
    }

    story.choices.push(Choice {
      from: rng.below(scene_count),
      to: rng.below(scene_count),
      conditions,
    })
  }

  for _ in 0..5 {
    story.reveals.push((rng.below(scene_count), rng.below(fact_count)))
  }

  story
}

// The player arrives at a scene, and has a flag for each fact that they've learned.
data State { scene: Int, knows: List<Bool> }

fn Story.start(self) -> State {
  State { scene: @opening, knows: List.filled(fact_count, false) }
}

// Where the choice takes the player, or none if it isn't open to them.
fn Story.after(self, now: State, choice: Choice) -> State? {
  if choice.from != now.scene { return none }
  knows = List.filled_by(fact_count, fact => now.knows[fact] or @has_reveal(now.scene, fact))
  for fact in choice.conditions.needs {
    if not knows[fact] { return none }
  }

  for fact in choice.conditions.unless {
    if knows[fact] { return none }
  }

  State { scene: choice.to, knows }
}

// Each state that the player can get to from this one, with the fewest choices that it takes.
fn Story.states_from(self, first: State) -> Map<State, Int> {
  var distances = Map<State, Int>(), latest: List<State> = [first], distance = 0
  while not latest.is_empty() {
    var next = List<State>()
    for now in latest {
      if distances.has(now) { continue }
      distances[now] = distance
      next.append(@choices.filter_map(choice => @after(now, choice)))
    }

    (latest, distance) = (next, distance + 1)
  }

  distances
}

// What the player knows, for each different way of arriving at `scene`.
pub fn Story.arrivals_at(self, scene: Int) -> List<List<Bool>> {
  @states_from(@start()).keys().filter(state => state.scene == scene).map(state => state.knows)
}

// The player can get to `scene` in this story, but not in the changed one.
pub fn Story.loses(self, scene: Int, changed: Story) -> Bool {
  not @arrivals_at(scene).is_empty() and changed.arrivals_at(scene).is_empty()
}

fn Story.has_reveal(self, scene: Int, fact: Int) -> Bool {
  @reveals.any(pair => pair.0 == scene and pair.1 == fact)
}

// The player can get to the choice's scene, but it's never open.
pub fn Story.never_opens(self, choice: Choice) -> Bool {
  states = @states_from(@start()).keys().filter(state => state.scene == choice.from)
  not states.is_empty() and states.all(state => @after(state, choice) is none)
}

pub fn Story.without_conditions(self) -> Story {
  Story { ..copy self, choices: open_choices(@choices.map(choice => (choice.from, choice.to))) }
}

// How many situations there are, and how many choices they offer.
pub fn Story.size(self) -> (Int, Int) {
  var situations = 0, offered = 0
  for scene in 0..scene_count {
    onward = Story { ..@without_conditions(), opening: scene, reveals: [] }
    ahead = @choices.filter(choice => not onward.arrivals_at(choice.from).is_empty())
    different = Set.of(@arrivals_at(scene).map(knows => List.filled_by(fact_count, fact => {
      knows[fact] and ahead.any(choice => choice.conditions.names(fact))
    })))

    situations += different.size
    offered += different.size * @choices.count(choice => choice.from == scene)
  }

  (situations, offered)
}

// The scenes that a route visits, and the position of each choice that it takes.
pub data Route { scenes: List<Int>, choices: List<Int> }

// The shortest route that arrives at `scene` without `fact`. At each step it takes the oldest of
// the choices that leave the least way to go.
pub fn Story.first_route_without(self, fact: Int, scene: Int) -> Route? {
  var now = @start(), route = Route { scenes: [@opening], choices: [] }
  steps = try @steps_to_expose(now, fact, scene)
  for left in reverse 0..steps {
    at = @choices.find_where(choice => {
      @after(now, choice) is some(next) and @steps_to_expose(next, fact, scene) == left
    }) else panic("some choice gets nearer")

    now = @after(now, @choices[at]) else panic("the choice is open")
    route.scenes.push(now.scene)
    route.choices.push(at)
  }

  route
}

fn Story.steps_to_expose(self, now: State, fact: Int, scene: Int) -> Int? {
  @states_from(now)
    .filter((state, _) => state.scene == scene and not state.knows[fact])
    .values()
    .min()
}

// The player can arrive at `scene` without knowing `fact`.
pub fn Story.is_exposed(self, fact: Int, scene: Int) -> Bool {
  @arrivals_at(scene).any(knows => not knows[fact])
}

// Tries one more reveal in each scene, and lists those after which the mention isn't exposed.
pub fn Story.fixes(self, fact: Fact, scene: Int) -> List<Int> {
  List.filled_by(scene_count, fix => fix).filter(fix => {
    var fixed = copy self
    fixed.reveals.push((fix, fact))
    not fixed.is_exposed(fact, scene)
  })
}
