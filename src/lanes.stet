// Runs 512 searches of a story's situations at once. Each has a *lane*, which is one bit of a
// `Lanes`.
import ./graph { Graph, Route }
import ./lists { are_below }
import ./situations { Situations }

const word_count = 8
const lane_count = 64 * word_count

// Asks whether a route can arrive at the scene `goal` without having been through a group of
// scenes.
pub data Question { group: Size, goal: Size }

// Answers each question. Every route also has to keep clear of the scenes that are `skipped`.
pub fn can_skip_each(
  situations: Situations,
  skipped: [Size],
  groups: [List<Size>],
  questions: [Question],
) -> List<Bool> {
  proved require situations.is_whole(), are_below(groups, situations.in_scene.size)
  proved require every scene in skipped { scene < situations.in_scene.size }
  proved require every question in questions {
    question.group < groups.size and question.goal < situations.in_scene.size
  }

  claim never panics
  claim terminates
  claim result.size == questions.size
  claim every at in 0..questions.size {
    result[at] == situations.can_skip(skipped + groups[questions[at].group], questions[at].goal)
  }

  var answers = List.filled(questions.size, false), done: Size = 0
  while done < groups.size {
    invariant answers.size == questions.size and every at in 0..questions.size {
      if questions[at].group < done {
        answers[at]
          == situations.can_skip(skipped + groups[questions[at].group], questions[at].goal)
      }
    }

    batch = groups[done..min(done + lane_count, groups.size)]
    reached = search(situations, skipped, batch)
    for at, question in questions {
      if done <= question.group < done + batch.size {
        answers[at] = reached[question.goal].includes(question.group - done)
      }
    }

    done += batch.size
  }

  answers
}

// Gives each group a lane, and returns the lanes that reach each scene.
fn search(situations: Situations, skipped: [Size], batch: [List<Size>]) -> List<Lanes> {
  proved require situations.is_whole(), are_below(batch, situations.in_scene.size)
  proved require batch.size <= lane_count,
    every scene in skipped { scene < situations.in_scene.size }
  claim never panics
  claim terminates
  claim result.size == situations.in_scene.size
  claim every scene in 0..result.size {
    every lane in 0..batch.size {
      result[scene].has(lane) == situations.can_skip(skipped + batch[lane], scene)
    }
  }

  stops_by_scene = stops_of(skipped, batch, situations.in_scene.size)
  stops = situations.scene_of.map(scene => stops_by_scene[scene])
  reached = spread(situations.graph, stops)
  situations.in_scene.map(nodes => union_at(reached, nodes))
}

// The lanes that stop at each scene.
fn stops_of(skipped: [Size], batch: [List<Size>], scene_count: Size) -> List<Lanes> {
  proved require every scene in skipped { scene < scene_count }
  proved require are_below(batch, scene_count), batch.size <= lane_count
  claim result.size == scene_count
  claim every scene in 0..scene_count {
    every lane in 0..batch.size {
      result[scene].has(lane) == (skipped.has(scene) or batch[lane].has(scene))
    }
  }

  var stops = List.filled(scene_count, no_lanes)
  for scene in skipped { stops[scene] = all_lanes }
  for lane, group in batch {
    for scene in group { stops[scene] = stops[scene].union(Lanes.only(lane)) }
  }

  stops
}

fn union_at(reached: [Lanes], nodes: [Size]) -> Lanes {
  proved require every node in nodes { node < reached.size }
  claim every lane in 0..lane_count {
    result.has(lane) == any node in nodes { reached[node].has(lane) }
  }

  var lanes = no_lanes
  for node in nodes { lanes = lanes.union(reached[node]) }
  lanes
}

// The lanes that reach each node from the opening. A node is left again whenever more lanes reach
// it. Any order gives the same answer, but taking the node with the most lanes first means that few
// are left twice, even where each lane has a detour of another length.
fn spread(graph: Graph, stops: [Lanes]) -> List<Lanes> {
  proved require stops.size == graph.exits.size
  claim result.size == stops.size

  var reached = List.filled(stops.size, no_lanes), left = List.filled(stops.size, no_lanes)
  reached[graph.opening] = all_lanes
  var queue = Queue()
  queue.push(graph.opening, all_lanes)
  while queue.pop() is some(node) {
    lanes = reached[node].without(stops[node])
    if lanes == left[node] { continue }
    left[node] = lanes
    for next in graph.exits[node] {
      more = reached[next].union(lanes)
      if more != reached[next] {
        reached[next] = more
        queue.push(next, more.without(stops[next]))
      }
    }
  }

  reached
}

// `stacks[count]` has the nodes that were queued with that many lanes. Those above `top` are empty.
type Queue { stacks: List<List<Size>>, top: Size }
  claim @stacks.size == lane_count + 1 and @top <= lane_count
  claim every count in @top + 1..@stacks.size { @stacks[count].is_empty() }

fn Queue.new() -> Queue {
  Queue { stacks: List.filled(lane_count + 1, List<Size>()), top: 0 }
}

fn Queue.push(edit self, node: Size, lanes: Lanes) {
  count = lanes.count()
  @top = max(@top, count)
  @stacks[count].push(node)
}

fn Queue.pop(edit self) -> Size? {
  while @top > 0 and @stacks[@top].is_empty() { @top -= 1 }
  @stacks[@top].pop()
}

// ## Sets of lanes

data Lanes { words: [u64; word_count] }

const no_lanes = Lanes { words: [0; word_count] }
const all_lanes = Lanes { words: [u64.max_value(); word_count] }

spec fn Lanes.has(self, lane: Int) -> Bool {
  opaque

  0 <= lane < lane_count and has_bit(@words[lane / 64], lane % 64)
}

fn Lanes.only(lane: Size) -> Lanes {
  proved require lane < lane_count
  claim every other in 0..lane_count { result.has(other) == (other == lane) }

  var lanes = no_lanes
  lanes.words[lane / 64] = u64(1) << (lane % 64)
  lanes
}

fn Lanes.includes(self, lane: Size) -> Bool {
  proved require lane < lane_count
  claim result == @has(lane)

  (@words[lane / 64] >> (lane % 64)) & 1 == 1
}

inline fn Lanes.union(self, other: Lanes) -> Lanes {
  claim every lane in 0..lane_count { result.has(lane) == (@has(lane) or other.has(lane)) }

  var words = @words
  for at in 0..word_count { words[at] |= other.words[at] }
  Lanes { words }
}

inline fn Lanes.without(self, other: Lanes) -> Lanes {
  claim every lane in 0..lane_count { result.has(lane) == (@has(lane) and not other.has(lane)) }

  var words = @words
  for at in 0..word_count { words[at] &= ~other.words[at] }
  Lanes { words }
}

inline fn Lanes.count(self) -> Size {
  claim result <= lane_count

  @words.sum(word => word.count_ones())
}
