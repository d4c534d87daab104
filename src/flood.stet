// Searches a story's situations in up to 512 lanes at once. Each lane floods out from the opening,
// and stops at scenes of its own.
part proofs/flood

import ./graph { Graph, Route }
import ./lanes { Lanes, all_lanes, have_none_and_all, lane_count, no_lanes }
import ./lists { are_below }
import ./situations { Situations }
import ./steps { Steps }
import ./sweeps { Sweep }

// Asks whether a route can arrive at the scene `goal` without having been through a group of
// scenes.
pub data Question { group: Size, goal: Size }

pub fn can_skip_each(
  situations: Situations,
  groups: [List<Size>],
  questions: [Question],
) -> List<Bool> {
  proved require situations.is_whole(), are_below(groups, situations.in_scene.size)
  proved require every question in questions {
    question.group < groups.size and question.goal < situations.in_scene.size
  }

  claim never panics
  claim terminates
  claim result.size == questions.size
  claim every at in 0..questions.size {
    result[at] == situations.can_skip(groups[questions[at].group], questions[at].goal)
  }

  order = sweeps.order_of(situations.graph, [])
  var answers = List.filled(questions.size, false), done: Size = 0, steps = Steps()
  while done < groups.size {
    batch = groups[done..min(done + lane_count, groups.size)]
    if questions.any(question => done <= question.group < done + batch.size) {
      reached = run(situations, order, [], batch, edit steps)
      for at, question in questions {
        if done <= question.group < done + batch.size {
          answers[at] = reached[question.goal].includes(question.group - done)
        }
      }
    }

    done += batch.size
  }

  answers
}

// Gives each group a lane, and returns the lanes that reach each scene. Every lane stops at the
// `skipped` scenes, and at its own group's.
pub fn run(
  situations: Situations,
  order: [List<Size>],
  skipped: [Size],
  batch: [List<Size>],
  edit steps: Steps,
) -> List<Lanes> {
  proved require situations.is_whole(), are_below(batch, situations.in_scene.size)
  proved require are_below(order, situations.scene_of.size)
  proved require batch.size <= lane_count,
    every scene in skipped { scene < situations.in_scene.size }
  claim never panics
  claim terminates
  claim result.size == situations.in_scene.size
  claim every scene in 0..result.size {
    every lane in 0..batch.size {
      result[scene].has(lane) == situations.can_skip(skipped + batch[lane], scene)
    }
  }

  stops_by_scene = stops_of(skipped, batch, situations.in_scene.size)
  stops = situations.scene_of.map(scene => stops_by_scene[scene])
  reached = spread(situations.graph, order, stops, edit steps)
  prove every scene in 0..situations.in_scene.size {
    every lane in 0..batch.size {
      situations.can_skip(skipped + batch[lane], scene)
        == any node in situations.in_scene[scene] { reached[node].has(lane) }
    }
  } by {
    skips_its_scenes(situations, stops, lane, skipped + batch[lane], scene)
  }

  situations.in_scene.map(nodes => union_at(reached, nodes))
}

// The lanes that stop at each scene.
fn stops_of(skipped: [Size], batch: [List<Size>], scene_count: Size) -> List<Lanes> {
  proved require every scene in skipped { scene < scene_count }
  proved require are_below(batch, scene_count), batch.size <= lane_count
  claim result.size == scene_count
  claim every scene in 0..scene_count {
    every lane in 0..batch.size {
      result[scene].has(lane) == (skipped.has(scene) or batch[lane].has(scene))
    }
  }

  proof have_none_and_all()
  var stops = lists.inverted(batch, scene_count).map(lanes => Lanes.of(lanes))
  for done, stop in skipped {
    invariant stops.size == scene_count and every scene in 0..scene_count {
      every lane in 0..batch.size {
        stops[scene].has(lane) == (skipped[..done].has(scene) or batch[lane].has(scene))
      }
    }

    stops[stop] = all_lanes
  }

  stops
}

fn union_at(reached: [Lanes], nodes: [Size]) -> Lanes {
  proved require every node in nodes { node < reached.size }
  claim every lane in 0..lane_count {
    result.has(lane) == any node in nodes { reached[node].has(lane) }
  }

  var lanes = no_lanes
  for node in nodes { lanes = lanes.union(reached[node]) }
  lanes
}

// Carrying lanes out of a node, or into another, takes about this many steps.
const steps_to_carry = 16

// The lanes that reach each node from the opening. A node is left again whenever more lanes reach
// it, so at worst once for each lane. `order` is from sweeps.stet, and only affects the time.
fn spread(graph: Graph, order: [List<Size>], stops: [Lanes], edit steps: Steps) -> List<Lanes> {
  proved require stops.size == graph.exits.size, are_below(order, stops.size)
  claim never panics
  claim terminates
  claim is_exact(graph, stops, result)

  proof starts_at_the_opening(graph, stops)
  var reached = List.filled(stops.size, no_lanes), left = List.filled(stops.size, no_lanes)
  reached[graph.opening] = all_lanes
  var is_waiting = List.filled(stops.size, false), sweep = Sweep()
  is_waiting[graph.opening] = true
  loop {
    invariant is_sound(graph, stops, reached) and have_arrived(graph, left, reached)
    invariant is_waiting.size == stops.size and every at in 0..stops.size {
      is_waiting[at] or have_all_left(reached[at], stops[at], left[at])
    }

    decreases work_left(reached, is_waiting)

    node = sweep.next(order, is_waiting, edit steps) else break
    is_waiting[node] = false
    lanes = reached[node].without(stops[node])
    if lanes.is_same_as(left[node]) { continue }
    left[node] = lanes
    prove every next in graph.exits[node] {
      every lane in 0..lane_count {
        if lanes.has(lane) { can_arrive(graph, stops, lane, next) }
      }
    } by {
      goes_on(graph, stops, lane, node, next)
    }

    steps.add(steps_to_carry * (1 + graph.exits[node].size))
    carry(lanes, graph.exits[node], edit reached, edit is_waiting)
  }

  proof settles_exactly(graph, stops, left, reached)
  reached
}

// Brings the lanes to each of a node's exits, which has to be left again if any of them is new
// there.
fn carry(lanes: Lanes, exits: [Size], edit reached: List<Lanes>, edit is_waiting: List<Bool>) {
  proved require is_waiting.size == reached.size, every next in exits { next < reached.size }
  claim never panics
  claim has_carried(lanes, exits, old reached, old is_waiting, reached, is_waiting)
  claim work_left(reached, is_waiting) <= work_left(old reached, old is_waiting)

  for next in exits {
    more = reached[next].union(lanes)
    if not more.is_same_as(reached[next]) {
      reached[next] = more
      is_waiting[next] = true
    }
  }
}
