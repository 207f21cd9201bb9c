// Tells which edges are on the path between two items of a forest, without following the path.
//
// A tour goes around each tree, and passes each edge twice. An edge is on the path between two
// items just if exactly one of its two passes comes between theirs.
import ./forest { Forest }

internal data Edge { from: u32, to: u32 }

// `places` has each item's place in the tour, and then the two places of each edge.
internal type Tour { item_count: Size, places: List<u32> }

// An edge that would close a loop is on no path.
internal fn Tour.new(item_count: Size, edges: [Edge]) -> Tour {
  // Each stop starts as a round of its own, and an edge splices two rounds into one.
  var next = List.filled_by(item_count + 2 * edges.size, stop => u32(stop)), trees = Forest.new()
  trees.reset(item_count)
  for at, edge in edges {
    if trees.are_joined(edge.from, edge.to) { continue }
    _ = trees.join(edge.from, edge.to, 0)
    (there, back) = (u32(item_count + 2 * at), u32(item_count + 2 * at + 1))
    next[there] = replace(edit next[edge.to], back)
    next[back] = replace(edit next[edge.from], there)
  }

  unvisited = u32.max_value()
  var places = List.filled(next.size, unvisited), place: u32 = 0
  for start in 0..next.size {
    var stop = u32(start)
    while places[stop] == unvisited {
      places[stop] = place
      (stop, place) = (next[stop], place + 1)
    }
  }

  Tour { item_count, places }
}

// Two items of one tree get different answers just if the path between them has an odd number of
// the edges in `first..end`.
internal inline fn Tour.side(self, item: Size, first: Size, end: Size) -> Bool {
  place = @places[item]
  var is_odd: u32 = 0
  for pass in @places[@item_count + 2 * first..@item_count + 2 * end] {
    is_odd ^= if pass < place { 1 } else { 0 }
  }

  is_odd != 0
}
