import random

import ./geometry { Area }

test "on a sparse board, no set cell is nearer than the one that's found" (seed: u64) {
  var rng = random.new(seed), board = Bitboard.new(1 + rng.below(400), 1 + rng.below(200))
  for _ in 0..rng.below(12) {
    board.fill(Area { x: rng.below(board.width), y: rng.below(board.height) })
  }

  var shadows = Shadows.new(board)
  cells = board.cells()
  for cell in cells { shadows.add(cell.x, cell.y, u64(1) << (cell.x % 64)) }

  // A shadow may have bits to spare.
  for _ in 0..rng.below(20) {
    shadows.add(rng.below(board.width), rng.below(board.height), rng.next())
  }

  for _ in 0..10 {
    point = Point {
      x: rng.between(-99, 2 * board.width + 99),
      y: rng.between(-99, 2 * board.height + 99),
    }

    each_cell = cells.map(cell => {
      Found {
        distance: (2 * cell.x - point.x).pow(2) + (2 * cell.y - point.y).pow(2),
        y: cell.y,
        x: cell.x,
      }
    })

    expect nearest_set(board, shadows, point, nothing) == (each_cell.min() else nothing)
  }
}
