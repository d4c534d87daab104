// A slow, plain model of the spec, which plays a story in every way that it can be played. It
// shares no code with the service.

pub const scene_count = 7
pub const fact_count = 3

pub type Scene = Int where 0 <= it < scene_count
pub type Fact = Int where 0 <= it < fact_count

pub data Story { opening: Scene, choices: List<(Scene, Scene)>, reveals: List<(Scene, Fact)> }

// The player arrives at a scene, and has a flag for each fact that they've learned.
data State { scene: Int, knows: List<Bool> }

// What the player knows, for each different way of arriving at `scene`.
pub fn Story.arrivals_at(self, scene: Int) -> List<List<Bool>> {
  var states: List<State> = [State { scene: @opening, knows: List.filled(fact_count, false) }]
  var played = 0
  while played < states.size {
    now = copy states[played]
    knows = List.filled_by(fact_count, fact => now.knows[fact] or @has_reveal(now.scene, fact))
    for (from, to) in @choices {
      if from == now.scene { states.push_unique(State { scene: to, knows }) }
    }

    played += 1
  }

  states.filter(state => state.scene == scene).map(state => state.knows)
}

fn Story.has_reveal(self, scene: Int, fact: Int) -> Bool {
  @reveals.any(pair => pair.0 == scene and pair.1 == fact)
}

fn Story.has_choice(self, from: Int, to: Int) -> Bool {
  @choices.any(choice => choice.0 == from and choice.1 == to)
}

// The length of the shortest route that arrives at `scene` without having revealed `fact`.
fn Story.fewest_scenes_without(self, fact: Int, scene: Int) -> Int? {
  var here: List<Int> = [@opening]
  for length in 1..=scene_count {
    if here.has(scene) { return length }
    here = @choices
      .filter(((from, _)) => here.has(from) and not @has_reveal(from, fact))
      .map(choice => Int(choice.1))
  }

  none
}

// The player can arrive at `scene` without knowing `fact`.
pub fn Story.is_exposed(self, fact: Int, scene: Int) -> Bool {
  @arrivals_at(scene).any(knows => not knows[fact])
}

// Tries one more reveal in each scene, and lists those after which the mention isn't exposed.
pub fn Story.fixes(self, fact: Fact, scene: Int) -> List<Int> {
  List.filled_by(scene_count, fix => fix).filter(fix => {
    var fixed = copy self
    fixed.reveals.push((fix, fact))
    not fixed.is_exposed(fact, scene)
  })
}

pub fn Story.is_shortest_without(self, fact: Int, scene: Int, route: [Int]) -> Bool {
  for at in 1..route.size {
    if not @has_choice(route[at - 1], route[at]) or @has_reveal(route[at - 1], fact) {
      return false
    }
  }

  route.first() == @opening
    and route.last() == scene
    and route.size == @fewest_scenes_without(fact, scene)
}
