test "a rank is the number of set bits before it" (words: [u64; 3]) {
  ranks = Ranks.new(3, index => words[index])
  var count = 0
  for at in 0..192 {
    expect ranks.before(at) == count
    count += Int(bits.has(words, at))
  }

  expect ranks.total == count
}
