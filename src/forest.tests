type Item = u32 where it < 8

test "joins are refused just when they contradict" (tallies: [u32; 8], pairs: List<(Item, Item)>) {
  var forest = Forest.new(), trees = List.filled_by(8, item => item)
  forest.reset(8)
  for (from, to) in pairs {
    gain = tallies[to] -% tallies[from]
    expect forest.join(from, to, gain)
    expect not forest.join(from, to, gain +% 1)
    (low, high) = (min(trees[from], trees[to]), max(trees[from], trees[to]))
    trees = trees.map(tree => if tree == high { low } else { tree })
  }

  for item, link in forest.flatten() {
    expect link.parent == trees[item] and tallies[link.parent] +% link.gain == tallies[item]
  }
}
