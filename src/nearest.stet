// Finds the set cell of a bitboard that's nearest to a point.
part proofs/distances

import ./bitboard { Bitboard, band_height, word_of }
import ./bits

// A point in half cells, at which cell (x, y) is (2x, 2y).
internal data Point { x: Int, y: Int }

// The distance is squared, and in half cells.
internal data Found { distance: Int, y: Int, x: Int }

// So of two that are equally near, the first in reading order is less.
Found is Ordered

// Whether it's no further than a cell, and doesn't come after it if they're equally near.
internal spec fn Found.beats(self, point: Point, x: Int, y: Int) -> Bool {
  distance = point.distance_to(x, y)
  @distance < distance or (@distance == distance and (@y < y or (@y == y and @x <= x)))
}

internal spec fn Point.distance_to(self, x: Int, y: Int) -> Int {
  square(2 * x - @x) + square(2 * y - @y)
}

// It's `best`, or else a set cell that's less.
internal spec fn Found.improves_on(self, best: Found, board: Bitboard, point: Point) -> Bool {
  self == best or (self < best and board.holds(@x, @y) and @distance == point.distance_to(@x, @y))
}

// It's further away than any cell.
internal const nothing = Found { distance: Int.max_value(), y: 0, x: 0 }

// For each band of a board, a row of words with at least the bits that any of its rows has. A
// band's words are empty until it has had a set cell.
internal type Shadows { stride: Size, bands: List<List<u64>> }

internal spec fn Shadows.holds(self, x: Int, y: Int) -> Bool {
  has_bit(@word_at(y / band_height, x >> 6), x & 63)
}

spec fn Shadows.word_at(self, band: Int, column: Int) -> u64 {
  if 0 <= band < @bands.size { @bands[band].get(column) else 0 } else { 0 }
}

internal spec fn Shadows.covers(self, board: Bitboard) -> Bool {
  every x: Int, y: Int {
    if board.holds(x, y) { @holds(x, y) }
  }
}

internal fn Shadows.new(board: Bitboard) -> Shadows {
  bands = List.filled_by(board.height.ceil_div(band_height), _ => List<u64>())
  Shadows { stride: board.stride(), bands }
}

// Notes the set cells of a word, by the place of its first cell.
internal inline fn Shadows.add(edit self, x: Size, y: Size, word: u64) {
  claim every a: Int, b: Int {
    if (old self).holds(a, b) or (b == y and has_bit(word, a - (x - x % 64))) { @holds(a, b) }
  }

  if word == 0 { return }
  edit shadow = @bands[y / band_height]
  shadow.grow_to(@stride, 0)
  shadow[x / 64] |= word
}

// Starts a band again, from the words of its rows. Returns whether it has any set cell.
internal inline fn Shadows.cast(edit self, top: Size, rows: [u64], stride: Size) -> Bool {
  require stride > 0
  claim every band: Int, column: Int {
    if band != top / band_height or not result {
      @word_at(band, column) == (old self).word_at(band, column)
    }
  }

  claim every column: Int, row: Int, bit: Int {
    if has_bit(word_of(rows, stride, column, row), bit) {
      result and has_bit(@word_at(top / band_height, column), bit)
    }
  }

  if rows.all(word => word == 0) { return false }
  var shadow = List.filled(stride, u64(0)), start = 0
  spec var done = 0
  while start < rows.size {
    invariant shadow.size == stride and start == done * stride and done >= 0
    invariant every column in 0..stride, row in 0..done, bit in 0..64 {
      if has_bit(word_of(rows, stride, column, row), bit) { has_bit(shadow[column], bit) }
    }

    bits.merge_all(edit shadow, rows[start..][..stride], :union)
    start += stride
    spec done += 1
  }

  @bands[top / band_height] = shadow
  true
}

// Returns the nearest set cell if it's less than `best`, or else that.
//
// It searches outward from the point, until all that's left is further away than the best so far.
internal simd fn nearest_set(
  board: Bitboard,
  shadows: Shadows,
  point: Point,
  best: Found,
) -> Found {
  proved require shadows.covers(board)
  claim result.improves_on(best, board, point)
  claim every x: Int, y: Int {
    if board.holds(x, y) { result.beats(point, x, y) }
  }

  var found = best
  if board.count() == 0 { return found }

  home_row = point.y.floor_div(2).clamp(0, board.height - 1)
  var bands = Outward.new(home_row / band_height, board.height.ceil_div(band_height))
  while bands.next() is some(band) {
    invariant bands.is_from(home_row / band_height, (board.height + band_height - 1) / band_height)
    invariant every x: Int, y: Int {
      if board.holds(x, y) and bands.has_done(y / band_height) { found.beats(point, x, y) }
    }

    top = band * band_height
    bottom = min(top + band_height, board.height)
    down = gap(point.y, top, bottom - 1)
    goes_on = down <= found.distance
    if goes_on and not shadows.bands[band].is_empty() {
      found = nearest_in_band(board, shadows.bands[band], top, bottom, down, point, found)
    }

    bands.advance(goes_on)
  }

  found
}

// The same, for the rows of one band. None of them is nearer than `down`.
inline fn nearest_in_band(
  board: Bitboard,
  shadow: [u64],
  top: Size,
  bottom: Size,
  down: Int,
  point: Point,
  best: Found,
) -> Found {
  proved require top < bottom and every y in top..bottom { down <= square(2 * y - point.y) }
  proved require every x: Int, y: Int {
    if board.holds(x, y) and top <= y < bottom { has_bit(shadow.get(x >> 6) else 0, x & 63) }
  }

  claim result.improves_on(best, board, point)
  claim every x: Int, y: Int {
    if board.holds(x, y) and top <= y < bottom { result.beats(point, x, y) }
  }

  home = point.x.floor_div(128).clamp(0, board.stride() - 1)
  var found = best, columns = Outward.new(home, board.stride())
  while columns.next() is some(column) {
    invariant columns.is_from(home, (board.width + 63) >> 6)
      and found.improves_on(best, board, point)
    invariant every x: Int, y: Int {
      if board.holds(x, y) and top <= y < bottom and columns.has_done(x >> 6) {
        found.beats(point, x, y)
      }
    }

    left = column * 64
    goes_on = down + gap(point.x, left, left + 63) <= found.distance
    if goes_on and shadow[column] != 0 {
      across = squared(2 * nearest_bit(shadow[column], left, point.x) - point.x)
      found = nearest_in_column(board, left, top, bottom, across, point, found)
    }

    columns.advance(goes_on)
  }

  found
}

// The same, for one word in each of those rows. None of their set cells is nearer than `across`.
inline fn nearest_in_column(
  board: Bitboard,
  left: Size,
  top: Size,
  bottom: Size,
  across: Int,
  point: Point,
  best: Found,
) -> Found {
  proved require top < bottom and left % 64 == 0 and left < board.width
  proved require every x: Int, y: Int {
    if board.holds(x, y) and top <= y < bottom and left <= x < left + 64 {
      across <= square(2 * x - point.x)
    }
  }

  claim result.improves_on(best, board, point)
  claim every x: Int, y: Int {
    if board.holds(x, y) and top <= y < bottom and left <= x < left + 64 {
      result.beats(point, x, y)
    }
  }

  home = (point.y.floor_div(2) - top).clamp(0, bottom - top - 1)
  var found = best, rows = Outward.new(home, bottom - top)
  while rows.next() is some(row) {
    invariant rows.is_from(home, bottom - top) and found.improves_on(best, board, point)
    invariant every x: Int, y: Int {
      if board.holds(x, y) and rows.has_done(y - top) and left <= x < left + 64 {
        found.beats(point, x, y)
      }
    }

    y = top + row
    down = squared(2 * y - point.y)
    goes_on = across + down <= found.distance

    if goes_on and board.word(left, y) != 0 {
      x = nearest_bit(board.word(left, y), left, point.x)
      here = Found { distance: squared(2 * x - point.x) + down, y, x }

      if here < found { found = here }
    }

    rows.advance(goes_on)
  }

  found
}

// Goes through the numbers below `end`, from one of them outward, taking each side in turn.
type Outward { below: Int, above: Int, end: Int, goes_down: Bool = true }

spec fn Outward.is_from(self, home: Int, end: Int) -> Bool {
  -1 <= @below <= home < @above <= end and @end == end
}

spec fn Outward.has_done(self, number: Int) -> Bool { @below < number < @above }

inline fn Outward.new(home: Int, end: Int) -> Outward {
  Outward { below: home, above: home + 1, end }
}

inline fn Outward.is_below_next(self) -> Bool { @below >= 0 and (@goes_down or @above >= @end) }

inline fn Outward.next(self) -> Int? {
  if @is_below_next() { @below } else if @above < @end { @above } else { none }
}

// Moves past the next number, or gives up on its side.
inline fn Outward.advance(edit self, goes_on: Bool) {
  is_below = @is_below_next()
  if is_below {
    @below = if goes_on { @below - 1 } else { -1 }
  } else {
    @above = if goes_on { @above + 1 } else { @end }
  }

  @goes_down = not is_below
}

inline fn squared(n: Int) -> Int {
  claim result == square(n)

  n * n
}

// Returns the squared distance from a point on a line to the nearest of the cells `first..=last`,
// or 0 if it's among them.
inline fn gap(half: Int, first: Int, last: Int) -> Int {
  // It's also no more than the distance to any cell beyond those.
  claim every cell: Int {
    if (cell >= first or half >= 2 * first) and (cell <= last or half <= 2 * last) {
      result <= square(2 * cell - half)
    }
  }

  squared(max(0, max(2 * first - half, half - 2 * last)))
}

// Returns the x of the word's set cell that's nearest to a point, or the left one of two. The
// word's first cell is at `left`, and it has to have one that's set.
inline fn nearest_bit(word: u64, left: Int, half_x: Int) -> Int {
  proved require word != 0
  claim has_bit(word, result - left)
  claim every x: Int {
    if has_bit(word, x - left) {
      square(2 * result - half_x) < square(2 * x - half_x)
        or (square(2 * result - half_x) == square(2 * x - half_x) and result <= x)
    }
  }

  before = word & bits.between(0, (half_x >> 1) + 1 - left)
  after = word ^ before
  proof bits.ends_bound(before)
  proof bits.ends_bound(after)
  prove every bit in 0..64 {
    has_bit(before, bit) == (has_bit(word, bit) and 2 * (left + bit) <= half_x)
  }

  (low, high) = (left + before.bit_width() - 1, left + after.trailing_zeros())
  if after == 0 or (before != 0 and half_x - 2 * low <= 2 * high - half_x) { low } else { high }
}
