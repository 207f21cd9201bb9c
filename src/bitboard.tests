import random

import /test/support/ground { random_area }

test "a filled area has its cells and no others, whatever words it spans" {
  width = each(1, 63, 64, 65, 128, 200)
  area = Area { x: width / 3, y: 1, width: width - width / 3, height: 2 }
  var board = Bitboard.new(width, 4)
  board.fill(area)
  expect board == Bitboard.of(width, 4, (x, y) => x >= width / 3 and 1 <= y <= 2)
  expect board.count() == area.width * 2
  expect board.has(width - 1, 1) and not board.has(width, 1) and not board.has(-1, 2)

  board.fill(area, false)
  expect board == Bitboard.new(width, 4)
}

test "an area that's partly off the map is refused" {
  var board = Bitboard.new(5, 5)
  area = each(
    Area { x: -1, y: 0 },
    Area { x: 4, y: 0, width: 2 },
    Area { x: 0, y: 3, height: 3 },
    Area { x: Int.max_value(), y: Int.min_value() },
  )

  expect board.fill(area) fails OffMap { .. }
  expect board.count() == 0
}

test "cells come in reading order, and rows as words" {
  board = Bitboard.of(70, 2, (x, y) => (x, y) == (65, 0) or (x, y) == (2, 1))
  expect board.cells() == [Cell { x: 65, y: 0 }, Cell { x: 2, y: 1 }]
  expect board.row(0) == [0, 2] and board.row(1) == [4, 0]
}

test "a board is its cells, however it came by them, and a copy keeps its own" (seed: u64) {
  var rng = random.new(seed)
  (width, height) = (1 + rng.below(140), 1 + rng.below(40))
  var board = Bitboard.new(width, height), cells = List.filled(width * height, false)
  for _ in 0..4 {
    (earlier, earlier_cells) = (copy board, board.cells())
    (area, is_set) = (random_area(edit rng, width, height, 100), rng.chance(0.6))
    board.fill(area, is_set)
    for y in area.y..area.y + area.height { cells[y * width + area.x..][..area.width].fill(is_set) }
    expect board == Bitboard.of(width, height, (x, y) => cells[y * width + x])
    expect board.count() == cells.count(cell => cell) and board.cells().size == board.count()
    expect earlier.cells() == earlier_cells
  }
}

test "an edit to a copy is found, and leaves the original alone, whether or not they share bands" {
  height = each(512, 513)
  var board = Bitboard.new(2048, height)
  board.fill(Area { x: 5, y: 5 })
  var edited = copy board, found = List<Rect>()
  edited.fill(Area { x: 60, y: 14, width: 10, height: 4 })
  edited.find_differences(board, edit found)
  expect found == [Rect.at(60, 14, 10, 2), Rect.at(60, 16, 10, 2)]
  expect board.cells() == [Cell { x: 5, y: 5 }] and edited.count() == 41

  edited.fill(Area { x: 60, y: 14, width: 10, height: 4 }, false)
  expect edited == board
}
