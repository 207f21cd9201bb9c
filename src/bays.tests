import ./footprint { Tile }

// Returns the bays of a footprint with a barrier at two corners of a box.
fn bays_between_corners(width: Int, height: Int) -> Bays? {
  shape = Footprint.new([Tile { x: 0, y: 0 }, Tile { x: width - 1, y: height - 1 }])
  Bays.new(shape, shape.barrier_box())
}

test "bays are narrow, wide or vast by their size, and a full box has none" {
  expect bays_between_corners(2, 1) is none
  expect bays_between_corners(30, 100)?.form is some(:narrow(_))
  expect bays_between_corners(31, 2)?.form is some(:wide(_))
  expect bays_between_corners(1025, 1025)?.form is some(:vast)
}
