// A working copy of part of a map, with one bit for each cell.
//
// It's stored as columns of words, so the rows of a small neighborhood lie side by side in memory.
// There's a border of clear words all around, so each cell's neighbors can be read.
import ./bitboard { Bitboard }
import ./bits { Shift }
import ./geometry { Rect, Strip }

// The number of rows that are read at once.
internal const lanes = 8

// One word from each of `lanes` rows in turn.
internal type Block = [u64; lanes]

// The words that have 64 cells in each of some rows, and where those start in the `low` ones.
internal data Column { low: [u64], high: [u64], shift: Shift }

// `pitch` is the distance from one column to the next.
internal type Grid {
  internal readonly rect: Rect,
  internal readonly pitch: Size,
  internal words: List<u64>,
}

// Returns a grid with every cell clear.
internal fn Grid.new(rect: Rect) -> Grid {
  pitch = rect.height() + 1
  size = (rect.width().ceil_div(64) + 2) * pitch + 1 + lanes
  Grid { rect, pitch, words: List.filled(size, u64(0)) }
}

internal inline fn Grid.of(board: Bitboard, rect: Rect) -> Grid {
  var grid = Grid.new(rect)
  grid.combine(board, (_, theirs) => theirs)
  grid
}

// Combines each word with the same cells of a board.
internal inline fn Grid.combine(edit self, board: Bitboard, operation: fn(u64, u64) -> u64) {
  board.each_strip(copy @rect, (x, y, theirs) => {
    index = @index(x, y)
    @words[index] = operation(@words[index], theirs)
  })
}

// Returns the index of the word that has a cell.
internal inline fn Grid.index(self, x: Int, y: Int) -> Int {
  (((x - @rect.left) >> 6) + 1) * @pitch + y - @rect.top + 1
}

// Returns the x of the first cell in the word that has a cell.
internal inline fn Grid.word_start(self, x: Int) -> Int { x - ((x - @rect.left) & 63) }

internal inline fn Grid.has(self, x: Int, y: Int) -> Bool {
  ((@words[@index(x, y)] >> ((x - @rect.left) & 63)) & 1) == 1
}

// Returns the 64 cells from one that's in the grid or next to it.
internal inline fn Grid.bits_at(self, x: Int, y: Int) -> u64 {
  index = @index(x, y)
  bits.window(@words[index], @words[index + @pitch], (x - @rect.left) & 63)
}

// Lends 64 cells from each of some rows, starting at (x, y). Up to `lanes` of them may be past the
// grid's last row, and mean nothing.
internal inline fn Grid.column(self, x: Int, y: Int, rows: Size) -> Column {
  index = @index(x, y)
  Column {
    low: @words[index..][..rows],
    high: @words[index + @pitch..][..rows],
    shift: (x - @rect.left) & 63,
  }
}

internal inline fn Column.word(self, row: Size) -> u64 {
  bits.window(@low[row], @high[row], @shift)
}

internal inline fn Column.block(self, row: Size) -> Block {
  (low, high) = (@low[row..row + lanes], @high[row..row + lanes])
  var block = [u64(0); lanes]
  for lane in 0..lanes { block[lane] = bits.window(low[lane], high[lane], @shift) }
  block
}

// Returns a bit for each row of a block that has a set cell.
internal inline fn rows_in(block: Block) -> u64 {
  var rows: u8 = 0
  for lane in 0..lanes {
    rows |= if block[lane] != 0 { u8(1) << lane } else { 0 }
  }

  rows
}

internal inline fn is_clear(block: Block) -> Bool { rows_in(block) == 0 }

// Returns true if a rectangle has a cell that's as given, and perhaps if the rows just below it do.
// It may reach one cell into the border.
internal inline fn Grid.may_have(self, rect: Rect, is_set: Bool) -> Bool {
  (flip, rows) = (if is_set { 0 } else { bits.all_ones }, max(rect.height(), lanes))
  var seen = [u64(0); lanes]
  for x in @word_start(rect.left)..rect.right by 64 {
    words = @words[@index(x, rect.top)..][..rows]
    cells = bits.between(rect.left - x, rect.right - x)
    for row in 0..rows by lanes {
      block = words[min(row, rows - lanes)..][..lanes]
      for lane in 0..lanes { seen[lane] |= (block[lane] ^ flip) & cells }
    }
  }

  not is_clear(seen)
}

// Calls `visit` for each word that has cells of the rectangle. It gets the word's index, and those
// cells.
internal inline fn Grid.each_word(self, rect: Rect, visit: fn(Int, Strip)) {
  part = rect.within(@rect)
  if part.is_empty() { return }
  for x in @word_start(part.left)..part.right by 64 {
    (top, cells) = (@index(x, part.top), bits.between(part.left - x, part.right - x))
    for y in part.top..part.bottom { visit(top + y - part.top, Strip.at(x, y, cells)) }
  }
}

// Sets those cells of a rectangle that are in the grid.
internal inline fn Grid.fill(edit self, rect: Rect) {
  part = rect.within(@rect)
  if part.is_empty() { return }
  for x in @word_start(part.left)..part.right by 64 {
    cells = bits.between(part.left - x, part.right - x)
    for edit word in @words[@index(x, part.top)..][..part.height()] { word |= cells }
  }
}

// Sets the cells of a strip, which have to be in the grid.
internal inline fn Grid.add(edit self, strip: Strip) {
  (index, shift) = (@index(strip.x, strip.y), (strip.x - @rect.left) & 63)
  @words[index] |= strip.bits <<% shift
  @words[index + @pitch] |= (strip.bits >> 1) >> (63 - shift)
}

// Returns the cells of a word that have a set cell above, below or beside them.
internal inline fn Grid.neighbors(self, index: Int) -> u64 {
  here = @words[index]
  bits.window(@words[index - @pitch], here, 63)
    | bits.window(here, @words[index + @pitch], 1)
    | @words[index - 1]
    | @words[index + 1]
}

// Returns the set cells of a word whose eight neighbors are all set too.
internal inline fn Grid.surrounded(self, index: Int) -> u64 {
  (left, here, right) = (@upright(index - @pitch), @upright(index), @upright(index + @pitch))
  bits.window(left, here, 63) & here & bits.window(here, right, 1)
}

inline fn Grid.upright(self, index: Int) -> u64 {
  @words[index - 1] & @words[index] & @words[index + 1]
}

// Clears every set cell that's joined to the seeds by steps up, down, left and right, and passes
// them to `visit`. The seeds have to start where a word does. `pending` is scratch space.
internal inline fn Grid.flood(
  edit self,
  seeds: Strip,
  edit pending: List<Strip>,
  visit: fn(Strip),
) {
  pending.push(seeds)
  while pending.pop() is some(next) {
    (x, pitch) = (Int(next.x), @pitch)
    var y = Int(next.y), index = @index(x, y), entries = next.bits, previous: u64 = 0

    // It follows the column for as long as it can, and leaves the other ways for later.
    step = if (entries & @words[index]) != 0 and @words[index + 1] == 0 { -1 } else { 1 }
    while (entries & @words[index]) != 0 {
      runs = bits.runs_with(@words[index], entries & @words[index])
      @words[index] ^= runs
      visit(Strip.at(x, y, runs))
      if (runs & @words[index - step]) != 0 { pending.push(Strip.at(x, y - step, runs)) }

      // A way to the side that's next to the last row's leads to the same place.
      sides = runs & ((@words[index - pitch] >> 63) | (@words[index + pitch] <<% 63))
      if (sides & ~previous) != 0 {
        if (sides & 1) != 0 { pending.push(Strip.at(x - 64, y, u64(1) << 63)) }
        if (sides >> 63) != 0 { pending.push(Strip.at(x + 64, y, 1)) }
      }

      (y, index, entries, previous) = (y + step, index + step, runs, sides)
    }
  }
}

// The same, from one cell.
internal inline fn Grid.flood_from(
  edit self,
  x: Int,
  y: Int,
  edit pending: List<Strip>,
  visit: fn(Strip),
) {
  start = @word_start(x)
  @flood(Strip.at(start, y, u64(1) << (x - start)), edit pending, visit)
}
