// Node 0 leads to 3 directly and by 1 and 2, and 3 loops back to 1. Nothing leads to 4.
const exits: List<List<Size>> = [[1, 3], [2], [3], [1], [0]]

test "the search goes around loops, and takes the shortest route" {
  search = Search.new(exits, [0], [])
  expect search.arrivals.map(arrival => arrival is not none) == [true, true, true, true, false]
  expect search.route_to(exits, [0], 3) == [0, 3] and search.route_to(exits, [0], 0) == [0]
}

test "the search arrives at a stop, and goes no further" {
  search = Search.new(exits, [0], [1])
  expect search.arrivals.map(arrival => arrival is not none) == [true, true, false, true, false]
}
