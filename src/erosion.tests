test "a long run takes few shifts" {
  var shifts = List<Int>(), covered = 1
  while covered < 100 {
    shifts.push(doubling(covered, 100))
    covered += doubling(covered, 100)
  }

  expect shifts == [1, 2, 4, 8, 16, 32, 36]
}
