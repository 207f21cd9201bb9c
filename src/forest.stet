// A union-find whose items each have a tally. Only the differences between the tallies in one tree
// are known, so a join can find that it contradicts the earlier ones. Tallies are modulo 2^32.

// An item's tally is its parent's plus `gain`. A root is its own parent, with no gain.
internal data Link { parent: u32, gain: u32 }

// A parent's number is never greater than its child's.
internal type Forest { links: List<Link> }

internal fn Forest.new() -> Forest { Forest { links: [] } }

// Starts again with `size` items, each in a tree of its own.
internal inline fn Forest.reset(edit self, size: Size) {
  @links.clear()
  for item in 0..size { @links.push(Link { parent: u32(item), gain: 0 }) }
}

// Records that the tally of `to` is that of `from` plus `gain`. Returns false if it's already known
// to be something else.
internal inline fn Forest.join(edit self, from: u32, to: u32, gain: u32) -> Bool {
  (a, b) = (@link_to_root(from), @link_to_root(to))
  between_roots = a.gain +% gain -% b.gain
  if a.parent == b.parent { return between_roots == 0 }

  if a.parent < b.parent {
    @links[b.parent] = Link { parent: a.parent, gain: between_roots }
  } else {
    @links[a.parent] = Link { parent: b.parent, gain: 0 -% between_roots }
  }

  true
}

internal inline fn Forest.are_joined(edit self, a: u32, b: u32) -> Bool {
  @link_to_root(a).parent == @link_to_root(b).parent
}

// Halves the path as it goes, which keeps the trees shallow.
inline fn Forest.link_to_root(edit self, item: u32) -> Link {
  var found = Link { parent: item, gain: 0 }
  loop {
    link = @links[found.parent]
    above = @links[link.parent]
    if above.parent == link.parent {
      return Link { parent: link.parent, gain: found.gain +% link.gain }
    }

    @links[found.parent] = Link { parent: above.parent, gain: link.gain +% above.gain }
    found = Link { parent: above.parent, gain: found.gain +% link.gain +% above.gain }
  }
}

// Returns each item's link straight to its root.
internal fn Forest.flatten(take self) -> List<Link> {
  var links = take @links
  for item in 0..links.size {
    link = links[item]
    above = links[link.parent]
    links[item] = Link { parent: above.parent, gain: link.gain +% above.gain }
  }

  links
}
