// A slow, plain model of the spec, which plays a story in every way that it can be played. It
// shares no code with the service.

pub const scene_count = 7
pub const fact_count = 3

// Their names, in an order that isn't the alphabet's.
pub const scene_names: List<Text> = ["weir", "gate", "pond", "attic", "mill", "hall", "crypt"]
pub const fact_names: List<Text> = ["storm", "drowned", "locket"]

pub type Scene = Int where 0 <= it < scene_count
pub type Fact = Int where 0 <= it < fact_count

pub data Conditions { needs: List<Fact> = [], unless: List<Fact> = [] }
pub const always_open = Conditions {}

pub fn Conditions.names(self, fact: Fact) -> Bool { @needs.has(fact) or @unless.has(fact) }

pub data Story { opening: Scene, choices: List<(Scene, Scene)>, reveals: List<(Scene, Fact)> }

// The player arrives at a scene, and has a flag for each fact that they've learned.
data State { scene: Int, knows: List<Bool> }

// What the player knows, for each different way of arriving at `scene`.
pub fn Story.arrivals_at(self, scene: Int) -> List<List<Bool>> {
  var states: List<State> = [State { scene: @opening, knows: List.filled(fact_count, false) }]
  var played = 0
  while played < states.size {
    now = copy states[played]
    knows = List.filled_by(fact_count, fact => now.knows[fact] or @has_reveal(now.scene, fact))
    for (from, to) in @choices {
      if from == now.scene { states.push_unique(State { scene: to, knows }) }
    }

    played += 1
  }

  states.filter(state => state.scene == scene).map(state => state.knows)
}

fn Story.has_reveal(self, scene: Int, fact: Int) -> Bool {
  @reveals.any(pair => pair.0 == scene and pair.1 == fact)
}

// Lists the routes that don't reveal `fact`, the shorter ones first and then in the order that
// their choices were entered, and returns the first that arrives at `scene`.
pub fn Story.first_route_without(self, fact: Int, scene: Int) -> List<Int>? {
  var routes: List<List<Int>> = [[@opening]], played = 0
  while played < routes.size {
    route = copy routes[played]
    here = route[route.size - 1]
    if here == scene { return route }
    for (from, to) in @choices {
      if from == here and not @has_reveal(here, fact) and not route.has(to) {
        routes.push_unique(route + [Int(to)])
      }
    }

    played += 1
  }

  none
}

// The player can arrive at `scene` without knowing `fact`.
pub fn Story.is_exposed(self, fact: Int, scene: Int) -> Bool {
  @arrivals_at(scene).any(knows => not knows[fact])
}

// Tries one more reveal in each scene, and lists those after which the mention isn't exposed.
pub fn Story.fixes(self, fact: Fact, scene: Int) -> List<Int> {
  List.filled_by(scene_count, fix => fix).filter(fix => {
    var fixed = copy self
    fixed.reveals.push((fix, fact))
    not fixed.is_exposed(fact, scene)
  })
}
