// A breadth-first search over a graph's nodes, which are numbered from 0. `exits[node]` lists
// where that node's choices lead. The search arrives at a *stop*, but doesn't go on from it.
part proofs/search

// ## What a route is

pub spec fn has_no_loose_ends(exits: [List<Size>]) -> Bool {
  every node in 0..exits.size {
    every next in exits[node] { next < exits.size }
  }
}

// A choice leads from each of these nodes to the next. A route may go around a loop many times.
pub spec fn is_connected(exits: [List<Size>], route: [Size]) -> Bool {
  route.size > 0
    and every at in 0..route.size { route[at] < exits.size }
    and every at in 1..route.size { exits[route[at - 1]].has(route[at]) }
}

pub spec fn leads(exits: [List<Size>], route: [Size], starts: [Size], goal: Int) -> Bool {
  is_connected(exits, route) and starts.has(route[0]) and route[route.size - 1] == goal
}

// The route has been through none of these nodes when it arrives at its last one.
pub spec fn avoids(route: [Size], nodes: [Size]) -> Bool {
  every at in 0..route.size - 1 { not nodes.has(route[at]) }
}

// No choice that leads to `other` comes before the first that leads to `node`.
pub spec fn is_listed_first(choices: [Size], node: Int, other: Int) -> Bool {
  every at in 0..choices.size {
    if choices[at] == other {
      any earlier in 0..at + 1 { choices[earlier] == node }
    }
  }
}

// `route` is the shorter of the two. Or they're as long, and it takes the earlier choice wherever
// they part.
pub spec fn is_preferred(exits: [List<Size>], route: [Size], other: [Size]) -> Bool {
  require is_connected(exits, route)

  route.size < other.size
    or (route.size == other.size and every at in 1..route.size {
      if route[at - 1] == other[at - 1] {
        is_listed_first(exits[route[at - 1]], route[at], other[at])
      }
    })
}

// ## The search

// How the search first came to a node. A start is 0 steps away, and comes from itself. `turn` is
// the node's place in the queue.
pub data Arrival { from: Size, steps: Size, turn: Size }

pub type Search { pub readonly arrivals: List<Arrival?>, pub readonly is_stop: List<Bool> }

pub spec fn Search.has_reached(self, node: Int) -> Bool {
  0 <= node < @arrivals.size and @arrivals[node] is not none
}

pub spec fn Search.unreached_count(self) -> Int { @arrivals.count(arrival => arrival is none) }

// No node is more steps away than there are nodes reached, so counting steps can't overflow.
pub spec fn Search.has_few_steps(self) -> Bool {
  every node in 0..@arrivals.size {
    if @arrivals[node] is some(arrival) { arrival.steps + @unreached_count() <= @arrivals.size }
  }
}

// Each arrival is at a start, or by a choice from a node that's one step nearer.
pub spec fn Search.is_sound(self, exits: [List<Size>], starts: [Size]) -> Bool {
  @arrivals.size == exits.size and @is_stop.size == exits.size and every node in 0..exits.size {
    if @arrivals[node] is some(arrival) {
      if arrival.steps == 0 {
        starts.has(node)
      } else {
        arrival.from < exits.size
          and not @is_stop[arrival.from]
          and exits[arrival.from].has(node)
          and @arrivals[arrival.from] is some(before)
          and before.steps == arrival.steps - 1
      }
    }
  }
}

pub spec fn Search.is_done_with(self, exits: [List<Size>], node: Int) -> Bool {
  if @has_reached(node) and not @is_stop[node] {
    every next in exits[node] { @has_reached(next) }
  } else {
    true
  }
}

// No choice is left to follow.
pub spec fn Search.is_finished(self, exits: [List<Size>], starts: [Size]) -> Bool {
  @is_sound(exits, starts)
    and @has_few_steps()
    and every start in starts { @has_reached(start) }
    and every node in 0..exits.size { @is_done_with(exits, node) }
}

pub fn Search.new(exits: [List<Size>], starts: [Size], stops: [Size]) -> Search {
  proved require has_no_loose_ends(exits)
  proved require every node in starts { node < exits.size }
  proved require every node in stops { node < exits.size }
  claim result.is_finished(exits, starts)
  claim every node in 0..exits.size { result.is_stop[node] == stops.has(node) }
  claim if starts.size == 1 { result.is_in_order(exits) }

  var is_stop = List.filled(exits.size, false)
  for stop in stops { is_stop[stop] = true }

  var arrivals: List<Arrival?> = List.filled(exits.size, none)
  for start in starts { arrivals[start] = Arrival { from: start, steps: 0, turn: 0 } }

  var search = Search { arrivals, is_stop }
  _ = search.spread(exits, starts, starts)
  search
}

// Stops treating a node as a stop, and searches on from it. Returns it, and the nodes that are
// new.
pub fn Search.lift(edit self, exits: [List<Size>], starts: [Size], stop: Size) -> List<Size> {
  proved require has_no_loose_ends(exits), @is_finished(exits, starts), @has_reached(stop)
  claim @is_finished(exits, starts) and @is_stop == (old @is_stop).with_item_at(stop, false)
  claim every node in result { node < exits.size }
  claim every node in 0..exits.size {
    @has_reached(node) == ((old self).has_reached(node) or result.has(node))
  }

  @is_stop[stop] = false
  @spread(exits, starts, [stop])
}

// Follows every choice from the nodes in `queue`, and returns it with the nodes that were new.
fn Search.spread(
  edit self,
  exits: [List<Size>],
  starts: [Size],
  take queue: List<Size>,
) -> List<Size> {
  proved require has_no_loose_ends(exits), @is_sound(exits, starts), @has_few_steps()
  proved require every node in queue { @has_reached(node) }
  proved require every node in 0..exits.size { queue.has(node) or @is_done_with(exits, node) }
  claim never panics
  claim terminates
  claim @is_sound(exits, starts) and @has_few_steps() and @is_stop == old @is_stop
  claim every node in 0..exits.size { @is_done_with(exits, node) }
  claim every node in result { node < exits.size }
  claim every node in 0..exits.size {
    @has_reached(node) == ((old self).has_reached(node) or result.has(node))
  }

  claim if (old self).is_queued_in_order(exits, old queue, 0) { @is_in_order(exits) }

  spec began_in_order = @is_queued_in_order(exits, queue, 0)
  var done = 0
  while done < queue.size {
    decreases queue.size - done + @unreached_count()
    invariant every node in queue { @has_reached(node) }

    invariant every node in 0..exits.size { queue[done..].has(node) or @is_done_with(exits, node) }

    // Leaving nodes in the order that they were found is what makes each route the preferred one.
    invariant if began_in_order { @is_queued_in_order(exits, queue, done) }

    spec before = self
    spec queued = queue
    @leave(exits, starts, queue[done], edit queue)
    prove if began_in_order { @is_queued_in_order(exits, queue, done + 1) } by {
      stays_in_order(before, self, exits, queued, queue, done)
    }

    done += 1
  }

  queue
}

// Follows the choices of one node, and adds the nodes that are new to `queue`.
fn Search.leave(
  edit self,
  exits: [List<Size>],
  starts: [Size],
  from: Size,
  edit queue: List<Size>,
) {
  proved require has_no_loose_ends(exits), @is_sound(exits, starts), @has_reached(from)
  proved require @has_few_steps()
  claim never panics
  claim @has_few_steps()
  claim queue.size + @unreached_count() == (old queue).size + (old self).unreached_count()
  claim @is_sound(exits, starts) and @is_stop == old @is_stop and @is_done_with(exits, from)
  claim (old queue).is_prefix_of(queue)
  claim every at in (old queue).size..queue.size { @has_reached(queue[at]) }
  claim every node in 0..exits.size {
    @has_reached(node) == ((old self).has_reached(node) or queue[(old queue).size..].has(node))
  }

  claim @follows_from(old self, exits, from, queue, (old queue).size)

  if @is_stop[from] { return }
  steps = (@arrivals[from] else panic("only a node that was reached is left")).steps
  for index, next in exits[from] {
    invariant every earlier in 0..index { @has_reached(exits[from][earlier]) }
    invariant every at in (old queue).size..queue.size {
      any earlier in 0..index { exits[from][earlier] == queue[at] }
    }

    invariant @follows_from(old self, exits, from, queue, (old queue).size)

    if @arrivals[next] is none {
      @arrivals[next] = Arrival { from, steps: steps + 1, turn: queue.size }
      queue.push(next)
    }
  }
}

// The one of `goals` that the search came to first.
pub fn Search.first_of(self, goals: [Size]) -> Size? {
  proved require every goal in goals { goal < @arrivals.size }
  claim (result is not none) == any goal in goals { @has_reached(goal) }
  claim if result is some(first) {
    goals.has(first) and @has_reached(first) and every goal in goals {
      if @has_reached(goal) { @turn_of(first) <= @turn_of(goal) }
    }
  }

  reached = goals.filter(goal => @arrivals[goal] is not none)
  try reached.min_by(goal => (@arrivals[goal] else panic("the goal was reached")).turn)
}

// The route by which the search came to `goal`.
pub fn Search.route_to(self, exits: [List<Size>], starts: [Size], goal: Size) -> List<Size> {
  proved require @is_sound(exits, starts), @has_reached(goal)
  claim leads(exits, result, starts, goal)
  claim every at in 0..result.size - 1 { not @is_stop[result[at]] }
  claim every at in 0..result.size {
    @arrivals[result[at]] is some(arrival) and arrival.steps == at
  }

  claim @came_by(result)

  steps = (@arrivals[goal] else panic("the goal was reached")).steps
  var route = List.filled(steps + 1, goal)
  for at in reverse 0..steps {
    invariant every later in at..=steps {
      route[later] < exits.size
        and @arrivals[route[later]] is some(arrival)
        and arrival.steps == later
    }

    invariant every later in at..steps { route[later] == @source_of(route[later + 1]) }

    route[at] = (@arrivals[route[at + 1]] else panic("each node on the way was reached")).from
  }

  route
}

// A finished search has reached the end of every route that keeps clear of the stops that it met.
pub proof fn misses_nothing(search: Search, exits: [List<Size>], starts: [Size], route: [Size]) {
  require search.is_finished(exits, starts), is_connected(exits, route), starts.has(route[0])
  require every at in 0..route.size - 1 {
    not (search.has_reached(route[at]) and search.is_stop[route[at]])
  }

  claim search.has_reached(route[route.size - 1])
  decreases route.size

  if route.size > 1 {
    misses_nothing(search, exits, starts, route[..route.size - 1])
  }
}

// A route to a node that the search has reached, for a proof that there is one.
pub spec fn witness(search: Search, exits: [List<Size>], starts: [Size], goal: Size) -> [Size] {
  require search.is_sound(exits, starts), search.has_reached(goal)
  claim leads(exits, result, starts, goal)
  claim every at in 0..result.size - 1 { not search.is_stop[result[at]] }
  decreases search.arrivals[goal]?.steps else 0

  arrival = search.arrivals[goal] else return [goal]
  if arrival.steps == 0 { [goal] } else { witness(search, exits, starts, arrival.from) + [goal] }
}
