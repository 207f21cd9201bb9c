type Position = Int where 0 <= it < 256

test "searches agree with a scan of every bit" (set: List<Position>, a: Position, b: Position) {
  var words = [u64(0); 4]
  for at in set { fill(edit words, at, at + 1, true) }
  (start, end) = (min(a, b), max(a, b))
  inside = set.filter(at => start <= at < end)
  expect first_set(words, start, end) == inside.min()
  expect last_set(words, start, end) == inside.max()
}

test "fill changes just its range" (before: [u64; 4], a: Position, b: Position, is_set: Bool) {
  var words = before
  (start, end) = (min(a, b), max(a, b) + 1)
  fill(edit words, start, end, is_set)
  for at in 0..256 {
    expect has(words, at) == if start <= at < end { is_set } else { has(before, at) }
  }
}
