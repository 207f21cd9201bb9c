// Finds the set cell of a bitboard that's nearest to a point.
import ./bitboard { Bitboard, band_height }
import ./bits

// A point in half cells, at which cell (x, y) is (2x, 2y).
internal data Point { x: Int, y: Int }

// The distance is squared, and in half cells.
internal data Found { distance: Int, y: Int, x: Int }

// So of two that are equally near, the first in reading order is less.
Found is Ordered

// It's further away than any cell.
internal const nothing = Found { distance: Int.max_value(), y: 0, x: 0 }

// For each band of a board, a row of words with at least the bits that any of its rows has. A
// band's words are empty until it has had a set cell.
internal type Shadows { stride: Size, bands: List<List<u64>> }

internal fn Shadows.new(board: Bitboard) -> Shadows {
  bands = List.filled_by(board.height.ceil_div(band_height), _ => List<u64>())
  Shadows { stride: board.stride(), bands }
}

// Notes the set cells of a word, by the place of its first cell.
internal inline fn Shadows.add(edit self, x: Size, y: Size, word: u64) {
  if word == 0 { return }
  edit shadow = @bands[y / band_height]
  shadow.grow_to(@stride, 0)
  shadow[x / 64] |= word
}

// Starts a band again, from the words of its rows. Returns whether it has any set cell.
internal inline fn Shadows.cast(edit self, top: Size, rows: [u64]) -> Bool {
  if rows.all(word => word == 0) { return false }
  var shadow = List.filled(@stride, u64(0))
  for start in 0..rows.size by @stride {
    for column, word in rows[start..][..shadow.size] { shadow[column] |= word }
  }

  @bands[top / band_height] = shadow
  true
}

// Returns the nearest set cell if it's less than `best`, or else that.
//
// It searches outward from the point, until all that's left is further away than the best so far.
internal simd fn nearest_set(
  board: Bitboard,
  shadows: Shadows,
  point: Point,
  best: Found,
) -> Found {
  var found = best
  if board.count() == 0 { return found }

  stride = board.stride()
  home_row = point.y.floor_div(2).clamp(0, board.height - 1)
  home_column = point.x.floor_div(128).clamp(0, stride - 1)
  outward(home_row / band_height, board.height.ceil_div(band_height), band => {
    top = band * band_height
    rows = min(band_height, board.height - top)
    down = gap(point.y, top, top + rows - 1)
    if down > found.distance { return false }
    words = shadows.bands[band]
    if words.is_empty() { return true }

    outward(home_column, stride, column => {
      left = column * 64
      if down + gap(point.x, left, left + 63) > found.distance { return false }
      shadow = words[column]
      if shadow == 0 { return true }

      across = squared(2 * nearest_bit(shadow, left, point.x) - point.x)
      outward((home_row - top).clamp(0, rows - 1), rows, row => {
        y = top + row
        if across + squared(2 * y - point.y) > found.distance { return false }
        word = board.word(left, y)
        if word == 0 { return true }

        x = nearest_bit(word, left, point.x)
        here = Found { distance: squared(2 * x - point.x) + squared(2 * y - point.y), y, x }
        if here < found { found = here }
        true
      })

      true
    })

    true
  })

  found
}

// Visits the numbers below `end`, from `home` outward. It gives up on a side once `visit` returns
// false there, but always tries the first on each.
inline fn outward(home: Int, end: Int, visit: fn(Int) -> Bool) {
  var below = home, above = home + 1, goes_down = true
  while below >= 0 or above < end {
    goes_down = above >= end or (below >= 0 and goes_down)
    goes_on = visit(if goes_down { below } else { above })
    if goes_down {
      below = if goes_on { below - 1 } else { -1 }
    } else {
      above = if goes_on { above + 1 } else { end }
    }

    goes_down = not goes_down
  }
}

inline fn squared(n: Int) -> Int { n * n }

// Returns the squared distance from a point on a line to the nearest of the cells `first..=last`,
// or 0 if it's among them.
inline fn gap(half: Int, first: Int, last: Int) -> Int {
  squared(max(0, max(2 * first - half, half - 2 * last)))
}

// Returns the x of the word's set cell that's nearest to a point, or the left one of two. The
// word's first cell is at `left`, and it has to have one that's set.
inline fn nearest_bit(word: u64, left: Int, half_x: Int) -> Int {
  before = word & bits.between(0, (half_x >> 1) + 1 - left)
  after = word ^ before
  (low, high) = (left + before.bit_width() - 1, left + after.trailing_zeros())
  if after == 0 or (before != 0 and half_x - 2 * low <= 2 * high - half_x) { low } else { high }
}
