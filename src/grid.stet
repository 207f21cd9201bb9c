// A working copy of part of a map, with one bit for each cell.
//
// It's stored as columns of words, so the rows of a small neighborhood lie side by side in memory.
// There's a border of clear words all around, so each cell's neighbors can be read.
part proofs/layout

import ./bitboard { Bitboard, band_height }
import ./bits { Merge, Shift }
import ./geometry { Rect, Strip, is_listed, max_side }

// The number of rows that are read at once.
internal const lanes = 8

// One word from each of `lanes` rows in turn.
internal type Block = [u64; lanes]

// The words that have 64 cells in each of some rows, and where those start in the `low` ones.
internal data Column { low: [u64], high: [u64], shift: Shift }

// `pitch` is the distance from one column to the next.
internal type Grid {
  internal readonly rect: Rect,
  internal readonly pitch: Size,
  internal words: List<u64>,
}

// Whether a cell is set.
internal spec fn Grid.holds(self, x: Int, y: Int) -> Bool {
  has_bit(@word_at((x - @rect.left) >> 6, y), (x - @rect.left) & 63)
}

// It's a grid of this rectangle, and nothing is set outside that.
internal spec fn Grid.is_of(self, rect: Rect) -> Bool { @rect == rect and @is_tidy() }

// Returns a grid with every cell clear.
internal fn Grid.new(rect: Rect) -> Grid {
  require 0 <= rect.left <= rect.right <= max_side + 1 and 0 <= rect.top <= rect.bottom <= max_side
  claim result.is_of(rect)
  claim every x: Int, y: Int { not result.holds(x, y) }

  pitch = rect.height() + 1
  size = (rect.width().ceil_div(64) + 2) * pitch + 1 + lanes
  Grid { rect, pitch, words: List.filled(size, u64(0)) }
}

internal inline fn Grid.of(board: Bitboard, rect: Rect) -> Grid {
  claim result.is_of(rect)
  claim every x: Int, y: Int {
    result.holds(x, y) == (rect.holds(x, y) and board.holds(x, y))
  }

  var grid = Grid.new(rect)
  grid.combine(board, :union)
  grid
}

// Combines each cell with the same one of a board.
internal inline fn Grid.combine(edit self, board: Bitboard, how: Merge) {
  proved require @is_tidy()
  claim @is_of(old @rect)
  claim every x: Int, y: Int {
    @holds(x, y) == (@rect.holds(x, y) and how.of_cells((old self).holds(x, y), board.holds(x, y)))
  }

  rect = @rect
  var top = rect.top
  while top < rect.bottom {
    invariant @is_of(rect) and rect.top <= top <= rect.bottom
    invariant every x: Int, y: Int {
      @holds(x, y)
        == if rect.holds(x, y) and y < top {
          how.of_cells((old self).holds(x, y), board.holds(x, y))
        } else {
          (old self).holds(x, y)
        }
    }

    bottom = min((top / band_height + 1) * band_height, rect.bottom)
    for column in 0..rect.width().ceil_div(64) {
      invariant @is_of(rect)
      invariant every x: Int, y: Int {
        @holds(x, y)
          == if rect.holds(x, y) and (y < top or (y < bottom and x < rect.left + column * 64)) {
            how.of_cells((old self).holds(x, y), board.holds(x, y))
          } else {
            (old self).holds(x, y)
          }
      }

      @combine_rows(board, how, rect.left + column * 64, top, bottom)
    }

    top = bottom
  }
}

// The same, for one word in each of some rows of a band.
inline fn Grid.combine_rows(
  edit self,
  board: Bitboard,
  how: Merge,
  left: Int,
  top: Int,
  bottom: Int,
) {
  proved require @is_tidy() and @starts_word(left, top) and top < bottom <= @rect.bottom
  claim @is_of(old @rect)
  claim every x: Int, y: Int {
    @holds(x, y)
      == if left <= x < min(left + 64, @rect.right) and top <= y < bottom {
        how.of_cells((old self).holds(x, y), board.holds(x, y))
      } else {
        (old self).holds(x, y)
      }
  }

  index = @index(left, top)
  board.merge_into(edit @words[index..index + bottom - top], left, @rect.right, top, how)
  proof rows_written(old self, self, left, top, bottom)
}

// Clears the cells that another grid of the same rectangle has.
internal inline fn Grid.subtract(edit self, other: Grid) {
  proved require @is_tidy() and other.is_of(@rect)
  claim @is_of(old @rect)
  claim every x: Int, y: Int {
    @holds(x, y) == ((old self).holds(x, y) and not other.holds(x, y))
  }

  for index, word in other.words {
    invariant @rect == old @rect and @pitch == old @pitch and @words.size == old @words.size
    invariant every at in 0..@words.size {
      @words[at] == if at < index { (old @words)[at] & ~other.words[at] } else { (old @words)[at] }
    }

    @words[index] &= ~word
  }

  prove every column: Int, y: Int {
    @word_at(column, y) == (old self).word_at(column, y) & ~other.word_at(column, y)
  }
}

// Returns the 64 cells from one that starts a word.
internal inline fn Grid.word(self, x: Int, y: Int) -> u64 {
  claim if @is_tidy() and @starts_word(x, y) {
    every bit in 0..64 { has_bit(result, bit) == @holds(x + bit, y) }
  }

  proof if @is_tidy() and @starts_word(x, y) { words_around(self, x, y) }
  @words[@index(x, y)]
}

// Lists the words that have a set cell.
internal inline fn Grid.strips(self) -> List<Strip> {
  proved require @is_tidy()
  claim every x: Int, y: Int { is_listed(result, x, y) == @holds(x, y) }

  var strips = List<Strip>()
  for column in 0..@rect.width().ceil_div(64) {
    invariant every a: Int, b: Int {
      is_listed(strips, a, b) == (@holds(a, b) and a < @rect.left + column * 64)
    }

    x = @rect.left + column * 64
    for y in @rect.top..@rect.bottom {
      invariant every a: Int, b: Int {
        is_listed(strips, a, b) == (@holds(a, b) and (a < x or (a < x + 64 and b < y)))
      }

      cells = @word(x, y)
      if cells != 0 { strips.push(Strip.at(x, y, cells)) }
    }
  }

  strips
}

// Returns the index of the word that has a cell.
internal inline fn Grid.index(self, x: Int, y: Int) -> Int {
  claim result == @place((x - @rect.left) >> 6, y)

  (((x - @rect.left) >> 6) + 1) * @pitch + y - @rect.top + 1
}

// Returns the x of the first cell in the word that has a cell.
internal inline fn Grid.word_start(self, x: Int) -> Int { x - ((x - @rect.left) & 63) }

internal inline fn Grid.has(self, x: Int, y: Int) -> Bool {
  ((@words[@index(x, y)] >> ((x - @rect.left) & 63)) & 1) == 1
}

// Returns the 64 cells from one that's in the grid or next to it.
internal inline fn Grid.bits_at(self, x: Int, y: Int) -> u64 {
  index = @index(x, y)
  bits.window(@words[index], @words[index + @pitch], (x - @rect.left) & 63)
}

// Lends 64 cells from each of some rows, starting at (x, y). Up to `lanes` of them may be past the
// grid's last row, and mean nothing.
internal inline fn Grid.column(self, x: Int, y: Int, rows: Size) -> Column {
  index = @index(x, y)
  Column {
    low: @words[index..][..rows],
    high: @words[index + @pitch..][..rows],
    shift: (x - @rect.left) & 63,
  }
}

internal inline fn Column.word(self, row: Size) -> u64 {
  bits.window(@low[row], @high[row], @shift)
}

internal inline fn Column.block(self, row: Size) -> Block {
  (low, high) = (@low[row..row + lanes], @high[row..row + lanes])
  var block = [u64(0); lanes]
  for lane in 0..lanes { block[lane] = bits.window(low[lane], high[lane], @shift) }
  block
}

// Returns a bit for each row of a block that has a set cell.
internal inline fn rows_in(block: Block) -> u64 {
  var rows: u8 = 0
  for lane in 0..lanes {
    rows |= if block[lane] != 0 { u8(1) << lane } else { 0 }
  }

  rows
}

internal inline fn is_clear(block: Block) -> Bool { rows_in(block) == 0 }

// Returns true if a rectangle has a cell that's as given, and perhaps if the rows just below it do.
// It may reach one cell into the border.
internal inline fn Grid.may_have(self, rect: Rect, is_set: Bool) -> Bool {
  (flip, rows) = (if is_set { 0 } else { bits.all_ones }, max(rect.height(), lanes))
  var seen = [u64(0); lanes]
  for x in @word_start(rect.left)..rect.right by 64 {
    words = @words[@index(x, rect.top)..][..rows]
    cells = bits.between(rect.left - x, rect.right - x)
    for row in 0..rows by lanes {
      block = words[min(row, rows - lanes)..][..lanes]
      for lane in 0..lanes { seen[lane] |= (block[lane] ^ flip) & cells }
    }
  }

  not is_clear(seen)
}

// Calls `visit` for each word that has cells of the rectangle. It gets the word's index, and those
// cells.
internal inline fn Grid.each_word(self, rect: Rect, visit: fn(Int, Strip)) {
  part = rect.within(@rect)
  if part.is_empty() { return }
  for x in @word_start(part.left)..part.right by 64 {
    (top, cells) = (@index(x, part.top), bits.between(part.left - x, part.right - x))
    for y in part.top..part.bottom { visit(top + y - part.top, Strip.at(x, y, cells)) }
  }
}

// Sets those cells of a rectangle that are in the grid.
internal inline fn Grid.fill(edit self, rect: Rect) {
  claim if (old self).is_tidy() {
    @is_of(old @rect) and every x: Int, y: Int {
      @holds(x, y) == ((old self).holds(x, y) or (rect.holds(x, y) and @rect.holds(x, y)))
    }
  }

  part = rect.within(@rect)
  if part.is_empty() { return }
  for column in (part.left - @rect.left) >> 6..(part.right - @rect.left).ceil_div(64) {
    invariant @rect == old @rect
    invariant if (old self).is_tidy() {
      @is_tidy() and every x: Int, y: Int {
        @holds(x, y)
          == ((old self).holds(x, y) or (part.holds(x, y) and x < @rect.left + column * 64))
      }
    }

    @fill_column(@rect.left + column * 64, part)
  }
}

// The same, for the words that start at `left`.
inline fn Grid.fill_column(edit self, left: Int, part: Rect) {
  proved require @starts_word(left, part.top)
    and part.top < part.bottom <= @rect.bottom
    and part.right <= @rect.right
  claim @rect == old @rect
  claim if (old self).is_tidy() {
    @is_tidy() and every x: Int, y: Int {
      @holds(x, y) == ((old self).holds(x, y) or (part.holds(x, y) and left <= x < left + 64))
    }
  }

  (index, cells) = (@index(left, part.top), bits.between(part.left - left, part.right - left))
  bits.add_to_each(edit @words[index..index + part.height()], cells)
  proof if (old self).is_tidy() { rows_written(old self, self, left, part.top, part.bottom) }
}

// Sets the cells of a strip, which have to be in the grid.
internal inline fn Grid.add(edit self, strip: Strip) {
  proved require @is_tidy() and every x: Int, y: Int {
    if strip.holds(x, y) { @rect.holds(x, y) }
  }

  claim @is_of(old @rect)
  claim every x: Int, y: Int {
    @holds(x, y) == ((old self).holds(x, y) or strip.holds(x, y))
  }

  (x, shift) = (@word_start(strip.x), (strip.x - @rect.left) & 63)
  proof bits.split_matches(strip.bits, shift)
  @add_word(x, strip.y, strip.bits <<% shift)
  @add_word(x + 64, strip.y, (strip.bits >> 1) >> (63 - shift))
}

inline fn Grid.add_word(edit self, x: Int, y: Int, cells: u64) {
  proved require @is_tidy() and (x - @rect.left) & 63 == 0
  proved require every bit in 0..64 {
    if has_bit(cells, bit) { @rect.holds(x + bit, y) }
  }

  claim @is_of(old @rect)
  claim every a: Int, b: Int {
    @holds(a, b) == ((old self).holds(a, b) or (b == y and has_bit(cells, a - x)))
  }

  if cells == 0 { return }
  proof bits.lowest_is_first(cells)
  index = @index(x, y)
  @words[index] |= cells
  proof rows_written(old self, self, x, y, y + 1)
}

// Returns those of the 64 cells from (x, y) that have a set cell above, below or beside them. It
// has to start a word.
internal inline fn Grid.neighbors(self, x: Int, y: Int) -> u64 {
  claim if @is_tidy() and @starts_word(x, y) {
    every bit in 0..64 { has_bit(result, bit) == @has_neighbor(x + bit, y) }
  }

  proof if @is_tidy() and @starts_word(x, y) { words_around(self, x, y) }
  index = @index(x, y)
  here = @words[index]
  bits.window(@words[index - @pitch], here, 63)
    | bits.window(here, @words[index + @pitch], 1)
    | @words[index - 1]
    | @words[index + 1]
}

internal spec fn Grid.has_neighbor(self, x: Int, y: Int) -> Bool {
  @holds(x - 1, y) or @holds(x + 1, y) or @holds(x, y - 1) or @holds(x, y + 1)
}

// Returns the set cells of a word whose eight neighbors are all set too.
internal inline fn Grid.surrounded(self, index: Int) -> u64 {
  (left, here, right) = (@upright(index - @pitch), @upright(index), @upright(index + @pitch))
  bits.window(left, here, 63) & here & bits.window(here, right, 1)
}

inline fn Grid.upright(self, index: Int) -> u64 {
  @words[index - 1] & @words[index] & @words[index + 1]
}

// Clears every set cell that's joined to the seeds by steps up, down, left and right, and passes
// them to `visit`. The seeds have to start where a word does. `pending` is scratch space.
internal inline fn Grid.flood(
  edit self,
  seeds: Strip,
  edit pending: List<Strip>,
  visit: fn(Strip),
) {
  pending.push(seeds)
  while pending.pop() is some(next) {
    (x, pitch) = (Int(next.x), @pitch)
    var y = Int(next.y), index = @index(x, y), entries = next.bits, previous: u64 = 0

    // It follows the column for as long as it can, and leaves the other ways for later.
    step = if (entries & @words[index]) != 0 and @words[index + 1] == 0 { -1 } else { 1 }
    while (entries & @words[index]) != 0 {
      runs = bits.runs_with(@words[index], entries & @words[index])
      @words[index] ^= runs
      visit(Strip.at(x, y, runs))
      if (runs & @words[index - step]) != 0 { pending.push(Strip.at(x, y - step, runs)) }

      // A way to the side that's next to the last row's leads to the same place.
      sides = runs & ((@words[index - pitch] >> 63) | (@words[index + pitch] <<% 63))
      if (sides & ~previous) != 0 {
        if (sides & 1) != 0 { pending.push(Strip.at(x - 64, y, u64(1) << 63)) }
        if (sides >> 63) != 0 { pending.push(Strip.at(x + 64, y, 1)) }
      }

      (y, index, entries, previous) = (y + step, index + step, runs, sides)
    }
  }
}

// The same, from one cell.
internal inline fn Grid.flood_from(
  edit self,
  x: Int,
  y: Int,
  edit pending: List<Strip>,
  visit: fn(Strip),
) {
  start = @word_start(x)
  @flood(Strip.at(start, y, u64(1) << (x - start)), edit pending, visit)
}
