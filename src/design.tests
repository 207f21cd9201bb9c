test "rotations that look the same are surveyed once" {
  expect distinct_turns(Footprint.parse("LL\nLL")).1 == [0, 0, 0, 0]
  expect distinct_turns(Footprint.parse("LL")).1 == [0, 1, 0, 1]
  expect distinct_turns(Footprint.parse("LW")).1 == [0, 1, 2, 3]
}
