// Why a search from one start, with no stop lifted, comes to each node by the preferred route.
part of search

pub spec fn Search.turn_of(self, node: Int) -> Int {
  if @has_reached(node) and @arrivals[node] is some(arrival) { arrival.turn } else { 0 }
}

pub spec fn Search.source_of(self, node: Int) -> Int {
  if @has_reached(node) and @arrivals[node] is some(arrival) { arrival.from } else { 0 }
}

// The search came to each of these nodes from the one before it, and only the first is its start.
pub spec fn Search.came_by(self, route: [Size]) -> Bool {
  every at in 0..route.size { @has_reached(route[at]) } and every at in 1..route.size {
    @source_of(route[at]) == route[at - 1] and route[at] != route[0]
  }
}

// Each node was found from the earliest one that leads to it. Nodes take their turns in the order
// of their sources, and those with one source in the order of its choices.
pub spec fn Search.is_in_order(self, exits: [List<Size>]) -> Bool {
  @arrivals.size == exits.size
    and @is_stop.size == exits.size
    and every node in 0..exits.size {
      if @arrivals[node] is some(arrival) {
        @has_reached(arrival.from) and (arrival.turn == 0) == (arrival.steps == 0)
      }
    }
    and every node in 0..exits.size {
      every next in exits[node] {
        if @has_reached(node) and not @is_stop[node] and @has_reached(next) {
          @turn_of(@source_of(next)) <= @turn_of(node)
        }
      }
    }
    and every a in 0..exits.size {
      every b in 0..exits.size {
        if @has_reached(a) and @has_reached(b) { @are_in_order(exits, a, b) }
      }
    }
}

pub spec fn Search.are_in_order(self, exits: [List<Size>], a: Int, b: Int) -> Bool {
  source = @source_of(a)
  if @turn_of(a) < @turn_of(b) {
    @turn_of(source) <= @turn_of(@source_of(b))
      and (@turn_of(a) == 0
        or source != @source_of(b)
        or (source < exits.size and is_listed_first(exits[source], a, b)))
  } else {
    @turn_of(a) > @turn_of(b) or a == b
  }
}

// The queue has each node that's been reached at its turn, and the first `done` have been left.
spec fn Search.is_queued_in_order(self, exits: [List<Size>], queue: [Size], done: Int) -> Bool {
  @is_in_order(exits)
    and every at in 0..queue.size { @has_reached(queue[at]) and @turn_of(queue[at]) == at }
    and every node in 0..exits.size {
      if @has_reached(node) {
        @turn_of(node) < queue.size
          and (if @turn_of(node) == 0 {
            @source_of(node) == node
          } else {
            @turn_of(@source_of(node)) < done
          })
          and (@turn_of(node) >= done or @is_done_with(exits, node))
      }
    }
}

// All that's new since `before` was found from `from`, in the order of its choices, and is in the
// queue from `first_new` on.
spec fn Search.follows_from(
  self,
  before: Search,
  exits: [List<Size>],
  from: Size,
  queue: [Size],
  first_new: Int,
) -> Bool {
  from < exits.size
    and 0 <= first_new <= queue.size
    and @arrivals.size == exits.size
    and before.arrivals.size == exits.size
    and every node in 0..exits.size {
      if before.has_reached(node) { identical(@arrivals[node], before.arrivals[node]) }
    }
    and every node in 0..exits.size {
      if not before.has_reached(node) and @arrivals[node] is some(arrival) {
        arrival.from == from
          and arrival.steps > 0
          and first_new <= arrival.turn < queue.size
          and queue[arrival.turn] == node
      }
    }
    and every at in first_new..queue.size { @has_reached(queue[at]) and @turn_of(queue[at]) == at }
    and every later in first_new..queue.size {
      every at in first_new..later { is_listed_first(exits[from], queue[at], queue[later]) }
    }
}

proof fn stays_in_order(
  before: Search,
  after: Search,
  exits: [List<Size>],
  queued: [Size],
  queue: [Size],
  done: Int,
) {
  require before.is_queued_in_order(exits, queued, done), 0 <= done < queued.size
  require queued.is_prefix_of(queue), after.is_stop == before.is_stop
  require after.follows_from(before, exits, queued[done], queue, queued.size)
  require after.is_done_with(exits, queued[done])
  claim after.is_queued_in_order(exits, queue, done + 1)

  prove every node in 0..exits.size {
    if before.has_reached(node) {
      after.has_reached(node)
        and after.turn_of(node) == before.turn_of(node)
        and after.source_of(node) == before.source_of(node)
        and after.turn_of(after.source_of(node)) == before.turn_of(before.source_of(node))
    }
  }
}

// Counting back from their common end, the search's route is never at a later turn than the other.
proof fn is_never_later(
  search: Search,
  exits: [List<Size>],
  route: [Size],
  other: [Size],
  back: Int,
) {
  require search.is_in_order(exits), search.came_by(route), is_connected(exits, other)
  require every at in 0..other.size { search.has_reached(other[at]) }
  require every at in 0..other.size - 1 { not search.is_stop[other[at]] }
  require 1 <= back <= min(route.size, other.size)
  require search.turn_of(route[route.size - 1]) <= search.turn_of(other[other.size - 1])
  claim search.turn_of(route[route.size - back]) <= search.turn_of(other[other.size - back])
  decreases back

  if back > 1 { is_never_later(search, exits, route, other, back - 1) }
}

// The search's route is preferred to any other that keeps clear of the stops, and ends at no
// earlier turn.
pub proof fn takes_the_preferred_route(
  search: Search,
  exits: [List<Size>],
  start: Size,
  route: [Size],
  other: [Size],
) {
  require search.is_finished(exits, [start]), search.is_in_order(exits)
  require is_connected(exits, route),
    route[0] == start,
    search.came_by(route),
    search.turn_of(start) == 0
  require is_connected(exits, other), other[0] == start
  require search.turn_of(route[route.size - 1]) <= search.turn_of(other[other.size - 1])
  require every at in 0..other.size - 1 { not search.is_stop[other[at]] }
  claim is_preferred(exits, route, other)

  prove every at in 0..other.size { search.has_reached(other[at]) }

  if other.size < route.size {
    is_never_later(search, exits, route, other, other.size)
    prove false
  } else if other.size == route.size {
    prove every at in 1..route.size {
      if route[at - 1] == other[at - 1] {
        is_listed_first(exits[route[at - 1]], route[at], other[at])
      }
    } by {
      is_never_later(search, exits, route, other, route.size - at)
      prove search.are_in_order(exits, search.source_of(other[at]), route[at - 1])
    }
  }
}
