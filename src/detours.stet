// Remembers the searches for a report's fixes, so that its warnings share them.
import ./flood
import ./lanes { Lanes, lane_count }
import ./lists { are_below }
import ./situations { Situations }
import ./steps { Steps }
import ./sweeps

// Which scenes a route can arrive at with neither a fact nor a visit to some other scene. Each fact
// and scene is searched when it's first needed, so that a page's warnings share their searches.
pub type Detours {
  places: Map<(Size, Size), Place> = Map(),
  batches: List<List<Lanes>> = [],
  pub readonly steps: Steps = Steps(),
}

// `batches[batch][goal]` has this lane if it reaches the goal.
data Place { batch: Size, lane: Size }

pub fn Detours.new() -> Detours { Detours {} }

spec fn Place.has_the_goals(
  self,
  batches: [List<Lanes>],
  situations: Situations,
  skipped: [Size],
) -> Bool {
  @batch < batches.size
    and @lane < lane_count
    and batches[@batch].size == situations.in_scene.size
    and every goal in 0..situations.in_scene.size {
      batches[@batch][goal].has(@lane) == situations.can_skip(skipped, goal)
    }
}

pub spec fn Detours.are_those_of(self, situations: Situations, revealers: [List<Size>]) -> Bool {
  every (fact, scene), place in @places {
    fact < revealers.size and place.has_the_goals(@batches, situations, revealers[fact] + [scene])
  }
}

// Those of `scenes` that every route has been through, if it arrives at a goal without the fact.
pub fn Detours.unavoidable(
  edit self,
  situations: Situations,
  revealers: [List<Size>],
  fact: Size,
  scenes: [Size],
  goals: [Size],
) -> List<Size> {
  proved require situations.is_whole(), are_below(revealers, situations.in_scene.size)
  proved require @are_those_of(situations, revealers), fact < revealers.size
  proved require every scene in scenes { scene < situations.in_scene.size }
  proved require every goal in goals { goal < situations.in_scene.size }
  claim never panics
  claim terminates
  claim @are_those_of(situations, revealers)
  claim every scene: Size {
    result.has(scene)
      == (scenes.has(scene)
        and every goal in goals { not situations.can_skip(revealers[fact] + [scene], goal) })
  }

  _ = @search_within(situations, revealers, fact, scenes, most_steps: Int.max_value())
  scenes.filter(scene => {
    Place { batch, lane } = @places.get((fact, scene)) else panic("it has been searched")
    not goals.any(goal => @batches[batch][goal].includes(lane))
  })
}

// Searches around each of `scenes` that hasn't been searched for this fact, and says whether it
// finished. It starts no batch once there have been over `most_steps`, counting earlier searches.
pub fn Detours.search_within(
  edit self,
  situations: Situations,
  revealers: [List<Size>],
  fact: Size,
  scenes: [Size],
  most_steps: Int,
) -> Bool {
  proved require situations.is_whole(), are_below(revealers, situations.in_scene.size)
  proved require @are_those_of(situations, revealers), fact < revealers.size
  proved require every scene in scenes { scene < situations.in_scene.size }
  claim never panics
  claim terminates
  claim @are_those_of(situations, revealers)
  claim if result {
    every scene in scenes { @places.has((fact, scene)) }
  } else {
    @steps.count > most_steps
  }

  unsearched = scenes.filter(scene => not @places.has((fact, scene)))
  if unsearched.is_empty() { return true }
  missing = lists.in_order_of(unsearched, scenes)
  order = sweeps.order_of(situations.graph, situations.in_scenes(revealers[fact]))
  var done: Size = 0
  while done < missing.size {
    invariant done <= missing.size and @are_those_of(situations, revealers)

    if @steps.count > most_steps { return false }
    batch = missing[done..min(done + lane_count, missing.size)]
    @add(situations, order, revealers, fact, batch)
    done += batch.size
  }

  true
}

fn Detours.add(
  edit self,
  situations: Situations,
  order: [List<Size>],
  revealers: [List<Size>],
  fact: Size,
  scenes: [Size],
) {
  proved require are_below(order, situations.scene_of.size), scenes.size <= lane_count
  proved require situations.is_whole(), are_below(revealers, situations.in_scene.size)
  proved require @are_those_of(situations, revealers), fact < revealers.size
  proved require every scene in scenes { scene < situations.in_scene.size }
  claim never panics
  claim terminates
  claim @are_those_of(situations, revealers)
  claim every scene: Size {
    if scenes.has(scene) or (old @places).has((fact, scene)) { @places.has((fact, scene)) }
  }

  groups = scenes.map(scene => List.filled(1, scene))
  reached = flood.run(situations, order, revealers[fact], groups, edit @steps)
  @batches.push(reached)
  for lane, scene in scenes {
    @places[(fact, scene)] = Place { batch: @batches.size - 1, lane }
  }
}
