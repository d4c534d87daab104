// Lists of numbers, such as the scenes that reveal each fact.
import bitset { BitSet }

pub spec fn are_below(lists: [List<Size>], count: Int) -> Bool {
  every at in 0..lists.size {
    every number in lists[at] { number < count }
  }
}

pub spec fn is_rising(numbers: [Size]) -> Bool {
  every later in 0..numbers.size {
    every at in 0..later { numbers[at] < numbers[later] }
  }
}

// For each number below `count`, the positions of the lists that have it.
pub fn inverted(lists: [List<Size>], count: Size) -> List<List<Size>> {
  proved require are_below(lists, count)
  claim never panics
  claim result.size == count and are_below(result, lists.size)
  claim every number in 0..count {
    every at in 0..lists.size { result[number].has(at) == lists[at].has(number) }
  }

  var positions = List.filled(count, List<Size>())
  for at, list in lists {
    invariant every number in 0..count {
      every earlier in 0..at { positions[number].has(earlier) == lists[earlier].has(number) }
    }

    for index, item in list {
      invariant positions.size == count and are_below(positions, at + 1)

      invariant every number in 0..count { positions[number].has(at) == list[..index].has(number) }

      positions[item].push(at)
    }
  }

  positions
}

expect inverted([[2, 0], [], [2]], 3) == [[0], [], [0, 2]]

// For each number below `count`, where it is in `numbers`.
pub fn positions_of_each(numbers: [Size], count: Size) -> List<List<Size>> {
  proved require every number in numbers { number < count }
  claim never panics
  claim are_positions_in(result, numbers) and result.size == count

  var positions = List.filled(count, List<Size>())
  for at, number in numbers { positions[number].push(at) }

  positions
}

pub spec fn are_positions_in(positions: [List<Size>], numbers: [Size]) -> Bool {
  are_below(positions, numbers.size) and every number in 0..positions.size {
    is_rising(positions[number])
      and every at in 0..numbers.size { positions[number].has(at) == (numbers[at] == number) }
  }
}

expect positions_of_each([2, 0, 2], 3) == [[1], [], [0, 2]]

// `item` comes somewhere in `order` before the first `other`.
pub spec fn comes_before<T: Exact>(order: [T], item: T, other: T) -> Bool {
  any at in 0..order.size {
    order[at] == item and every earlier in 0..at + 1 { order[earlier] != other }
  }
}

// The items have no repeats, and are arranged as they first come in `order`.
pub spec fn is_in_order_of<T: Exact>(items: [T], order: [T]) -> Bool {
  every later in 0..items.size {
    every at in 0..later { comes_before(order, items[at], items[later]) }
  }
}

// Those of `numbers` that are in `order`, each once, as they first come there.
pub fn in_order_of(numbers: [Size], order: [Size]) -> List<Size> {
  claim is_in_order_of(result, order)
  claim every number: Size {
    result.has(number) == (numbers.has(number) and order.has(number))
  }

  var waiting = BitSet.of(numbers), arranged = List<Size>()
  for done, next in order {
    invariant every number: Size {
      waiting.has(number) == (numbers.has(number) and not order[..done].has(number))
    }

    invariant every number: Size {
      arranged.has(number) == (numbers.has(number) and order[..done].has(number))
    }

    if waiting.remove(next) { arranged.push(next) }
  }

  arranged
}

expect in_order_of([1, 2, 1, 7], [2, 0, 1, 2]) == [2, 1]
