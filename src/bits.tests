type Position = Int where 0 <= it < 256

test "fill changes just its range" (before: [u64; 4], a: Position, b: Position, is_set: Bool) {
  var words = before
  (start, end) = (min(a, b), max(a, b) + 1)
  fill(edit words, start, end, is_set)
  for at in 0..256 {
    expect has(words, at) == if start <= at < end { is_set } else { has(before, at) }
  }
}

test "the runs with a seed are those that spreading finds" (a: u64, b: u64, c: u64, d: u64) {
  (word, seeds) = (a | b, (a | b) & c & d)
  var runs = seeds
  for _ in 0..64 { runs |= ((runs <<% 1) | (runs >> 1)) & word }
  expect runs_with(word, seeds) == runs
  expect runs_with(all_ones, u64(1) << 63) == all_ones
}

test "a word has the part of a range that's within it" (start: i8, end: i8) {
  for at in 0..64 { expect has([between(start, end)], at) == (start <= at < end) }
}
