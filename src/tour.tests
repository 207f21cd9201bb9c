import random

test "two items are on different sides of just the edges between them" (seed: u64) {
  var rng = random.new(seed)
  size = 1 + rng.below(12)

  // Edge n joins item n + 1 to an earlier one, and the last edge closes a loop.
  parents = List.filled_by(size - 1, edge => rng.below(edge + 1))
  var edges = List.filled_by(size - 1, edge => Edge { from: u32(parents[edge]), to: u32(edge + 1) })
  edges.push(Edge { from: u32(rng.below(size)), to: u32(rng.below(size)) })
  tour = Tour.new(size, edges)

  (a, b, first) = (rng.below(size), rng.below(size), rng.below(size))
  end = rng.between(first, size)
  var low = min(a, b), high = max(a, b), crossed = 0
  while low != high {
    if first <= high - 1 < end { crossed += 1 }
    (low, high) = (min(low, parents[high - 1]), max(low, parents[high - 1]))
  }

  expect (tour.side(a, first, end) != tour.side(b, first, end)) == (crossed % 2 == 1)
}
