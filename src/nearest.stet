// Finds the set cell of a bitboard that's nearest to a point.
import ./bitboard { Bitboard }
import ./bits

// A point in half cells, at which cell (x, y) is (2x, 2y).
internal data Point { x: Int, y: Int }

// The distance is squared, and in half cells.
internal data Found { distance: Int, y: Int, x: Int }

// So of two that are equally near, the first in reading order is less.
Found is Ordered

// Searches the rows outward from the point, until they're further away than the best cell so far.
internal fn nearest_set(board: Bitboard, point: Point) -> Found? {
  var best: Found? = none
  first_below = (point.y.floor_div(2) + 1).clamp(0, board.height)
  var (above, below) = (first_below - 1, first_below)
  while above >= 0 or below < board.height {
    goes_up = below == board.height or (above >= 0 and point.y - 2 * above <= 2 * below - point.y)
    y = if goes_up { above } else { below }
    if goes_up { above -= 1 } else { below += 1 }

    down = (2 * y - point.y).pow(2)
    if best is some(found) and found.distance < down { break }
    for side in neighbors_in_row(board, y, point.x) {
      x = side else continue
      candidate = Found { distance: (2 * x - point.x).pow(2) + down, y, x }
      if best is none or (best is some(found) and candidate < found) { best = candidate }
    }
  }

  best
}

// Returns the columns of the row's nearest set cells to the left and the right.
fn neighbors_in_row(board: Bitboard, y: Int, half_x: Int) -> [Int?; 2] {
  (start, end) = (board.position(0, y), board.position(board.width, y))
  middle = start + (half_x.floor_div(2) + 1).clamp(0, board.width)
  [
    bits.last_set(board.words, start, middle).map(at => at - start),
    bits.first_set(board.words, middle, end).map(at => at - start),
  ]
}
