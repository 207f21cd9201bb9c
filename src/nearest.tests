import random

import ./geometry { Area }

test "on a sparse board, no set cell is nearer than the one that's found" (seed: u64) {
  var rng = random.new(seed), board = Bitboard.new(1 + rng.below(400), 1 + rng.below(200))
  for _ in 0..rng.below(12) {
    board.fill(Area { x: rng.below(board.width), y: rng.below(board.height) })
  }

  // A shadow may have bits to spare.
  var shadows = List.filled_by(board.height.ceil_div(band_height) * board.stride(), _ => {
    if rng.chance(0.3) { rng.next() } else { 0 }
  })

  cells = board.cells()
  for cell in cells {
    shadows[cell.y / band_height * board.stride() + cell.x / 64] |= u64(1) << (cell.x % 64)
  }

  for _ in 0..10 {
    point = Point {
      x: rng.between(-99, 2 * board.width + 99),
      y: rng.between(-99, 2 * board.height + 99),
    }

    each_cell = cells.map(cell => {
      Found {
        distance: (2 * cell.x - point.x).pow(2) + (2 * cell.y - point.y).pow(2),
        y: cell.y,
        x: cell.x,
      }
    })

    expect nearest_set(board, shadows, point, nothing) == (each_cell.min() else nothing)
  }
}
