test "equal runs that are stacked make one rectangle" {
  tiles = Footprint.parse("LLL.L\nLLL.W\nL...L\nLLL.L").tiles
  expect rectangles_of(tiles, tile => tile.needs.land) == [
    Area { x: 0, y: 0, width: 3, height: 2 },
    Area { x: 4, y: 0 },
    Area { x: 0, y: 2 },
    Area { x: 4, y: 2, height: 2 },
    Area { x: 0, y: 3, width: 3 },
  ]
}
