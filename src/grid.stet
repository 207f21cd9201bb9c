// A working copy of part of a map, with one bit for each cell.
//
// It's stored as columns of words, so the rows of a small neighborhood lie side by side in memory.
// There's a border of clear words all around, so each cell's neighbors can be read.
part proofs/flooding, proofs/layout

import ./bitboard { Bitboard, band_height }
import ./bits { Merge, Shift }
import ./block { Block, clear_block, is_clear, lanes }
import ./geometry { Cell, Rect, Strip, is_listed, max_side }
import ./walks { Cells, are_beside, cells_where, has_cell }

// The words that have 64 cells in each of some rows, and where those start in the `low` ones.
internal data Column { low: [u64], high: [u64], shift: Shift }

// `pitch` is the distance from one column to the next.
internal type Grid {
  internal readonly rect: Rect,
  internal readonly pitch: Size,
  internal words: List<u64>,
}

// Whether a cell is set.
internal spec fn Grid.holds(self, x: Int, y: Int) -> Bool {
  has_bit(@word_at((x - @rect.left) >> 6, y), (x - @rect.left) & 63)
}

// It's a grid of this rectangle, and nothing is set outside that.
internal spec fn Grid.is_of(self, rect: Rect) -> Bool { @rect == rect and @is_tidy() }

// Returns a grid with every cell clear.
internal fn Grid.new(rect: Rect) -> Grid {
  require 0 <= rect.left <= rect.right <= max_side + 1 and 0 <= rect.top <= rect.bottom <= max_side
  claim result.is_of(rect)
  claim every x: Int, y: Int { not result.holds(x, y) }

  pitch = rect.height() + 1
  size = (rect.width().ceil_div(64) + 2) * pitch + 1 + lanes
  Grid { rect, pitch, words: List.filled(size, u64(0)) }
}

internal inline fn Grid.of(board: Bitboard, rect: Rect) -> Grid {
  claim result.is_of(rect)
  claim every x: Int, y: Int {
    result.holds(x, y) == (rect.holds(x, y) and board.holds(x, y))
  }

  var grid = Grid.new(rect)
  grid.combine(board, :union)
  grid
}

internal inline fn Grid.of_strips(strips: [Strip], rect: Rect) -> Grid {
  proved require every x: Int, y: Int {
    if is_listed(strips, x, y) { rect.holds(x, y) }
  }

  claim result.is_of(rect)
  claim every x: Int, y: Int { result.holds(x, y) == is_listed(strips, x, y) }

  var grid = Grid.new(rect)
  for strip in strips { grid.add(strip) }

  grid
}

// Combines each cell with the same one of a board.
internal inline fn Grid.combine(edit self, board: Bitboard, how: Merge) {
  proved require @is_tidy() and how is not :complement
  claim @is_of(old @rect)
  claim every x: Int, y: Int {
    @holds(x, y) == (@rect.holds(x, y) and how.of_cells((old self).holds(x, y), board.holds(x, y)))
  }

  rect = @rect
  var top = rect.top
  while top < rect.bottom {
    invariant @is_of(rect) and rect.top <= top <= rect.bottom

    bottom = min((top / band_height + 1) * band_height, rect.bottom)
    for column in 0..rect.width().ceil_div(64) {
      invariant every x: Int, y: Int {
        @holds(x, y)
          == if rect.holds(x, y) and (y < top or (y < bottom and x < rect.left + column * 64)) {
            how.of_cells((old self).holds(x, y), board.holds(x, y))
          } else {
            (old self).holds(x, y)
          }
      }

      @combine_rows(board, how, rect.left + column * 64, top, bottom)
    }

    top = bottom
  }
}

// The same, for one word in each of some rows of a band.
inline fn Grid.combine_rows(
  edit self,
  board: Bitboard,
  how: Merge,
  left: Int,
  top: Int,
  bottom: Int,
) {
  proved require how is not :complement
  proved require @is_tidy() and @starts_word(left, top) and top < bottom <= @rect.bottom
  claim @is_of(old @rect)
  claim every x: Int, y: Int {
    @holds(x, y)
      == if left <= x < min(left + 64, @rect.right) and top <= y < bottom {
        how.of_cells((old self).holds(x, y), board.holds(x, y))
      } else {
        (old self).holds(x, y)
      }
  }

  index = @index(left, top)
  board.merge_into(edit @words[index..index + bottom - top], left, @rect.right, top, how)
  proof rows_written(old self, self, left, top, bottom)
}

// Clears the cells that another grid of the same rectangle has.
internal inline fn Grid.subtract(edit self, other: Grid) {
  proved require @is_tidy() and other.is_of(@rect)
  claim @is_of(old @rect)
  claim every x: Int, y: Int {
    @holds(x, y) == ((old self).holds(x, y) and not other.holds(x, y))
  }

  for index, word in other.words {
    invariant every at in 0..@words.size {
      @words[at] == if at < index { (old @words)[at] & ~other.words[at] } else { (old @words)[at] }
    }

    @words[index] &= ~word
  }

  prove every column: Int, y: Int {
    @word_at(column, y) == (old self).word_at(column, y) & ~other.word_at(column, y)
  }
}

// Returns the 64 cells from one that starts a word.
internal inline fn Grid.word(self, x: Int, y: Int) -> u64 {
  claim if @is_tidy() and @starts_word(x, y) {
    every bit in 0..64 { has_bit(result, bit) == @holds(x + bit, y) }
  }

  @words[@index(x, y)]
}

// Lists the words that have a set cell.
internal inline fn Grid.strips(self) -> List<Strip> {
  proved require @is_tidy()
  claim every x: Int, y: Int { is_listed(result, x, y) == @holds(x, y) }

  var strips = List<Strip>()
  for column in 0..@rect.width().ceil_div(64) {
    x = @rect.left + column * 64
    for y in @rect.top..@rect.bottom {
      invariant every a: Int, b: Int {
        is_listed(strips, a, b) == (@holds(a, b) and (a < x or (a < x + 64 and b < y)))
      }

      cells = @word(x, y)
      if cells != 0 { strips.push(Strip.at(x, y, cells)) }
    }
  }

  strips
}

// Returns the index of the word that has a cell.
internal inline fn Grid.index(self, x: Int, y: Int) -> Int {
  claim result == @place((x - @rect.left) >> 6, y)

  (((x - @rect.left) >> 6) + 1) * @pitch + y - @rect.top + 1
}

// Returns the x of the first cell in the word that has a cell.
internal inline fn Grid.word_start(self, x: Int) -> Int { x - ((x - @rect.left) & 63) }

internal inline fn Grid.has(self, x: Int, y: Int) -> Bool {
  ((@words[@index(x, y)] >> ((x - @rect.left) & 63)) & 1) == 1
}

// Returns the 64 cells from one that's in the grid or next to it.
internal inline fn Grid.bits_at(self, x: Int, y: Int) -> u64 {
  index = @index(x, y)
  bits.window(@words[index], @words[index + @pitch], (x - @rect.left) & 63)
}

// Lends 64 cells from each of some rows, starting at (x, y). Up to `lanes` of them may be past the
// grid's last row, and mean nothing.
internal inline fn Grid.column(self, x: Int, y: Int, rows: Size) -> Column {
  index = @index(x, y)
  Column {
    low: @words[index..][..rows],
    high: @words[index + @pitch..][..rows],
    shift: (x - @rect.left) & 63,
  }
}

internal inline fn Column.word(self, row: Size) -> u64 {
  bits.window(@low[row], @high[row], @shift)
}

internal inline fn Column.block(self, row: Size) -> Block {
  (low, high) = (@low[row..row + lanes], @high[row..row + lanes])
  var block = clear_block()
  for lane in 0..lanes { block[lane] = bits.window(low[lane], high[lane], @shift) }
  block
}

// Returns the block from (x, y), which may be anywhere but more than a word to the left of the
// grid. The cells that are outside the grid are clear.
internal inline fn Grid.block_near(self, x: Int, y: Int) -> Block {
  var block = clear_block()
  if x >= @rect.right { return block }
  if @rect.top <= y <= @rect.bottom - lanes { return @column(x, y, lanes).block(0) }
  for row in max(y, @rect.top)..min(y + lanes, @rect.bottom) { block[row - y] = @bits_at(x, row) }
  block
}

// Returns true if a rectangle has a cell that's as given, and perhaps if the rows just below it do.
// It may reach one cell into the border.
internal inline fn Grid.may_have(self, rect: Rect, is_set: Bool) -> Bool {
  (flip, rows) = (if is_set { 0 } else { bits.all_ones }, max(rect.height(), lanes))
  var seen = clear_block()
  for x in @word_start(rect.left)..rect.right by 64 {
    words = @words[@index(x, rect.top)..][..rows]
    cells = bits.between(rect.left - x, rect.right - x)
    for row in 0..rows by lanes {
      block = words[min(row, rows - lanes)..][..lanes]
      for lane in 0..lanes { seen[lane] |= (block[lane] ^ flip) & cells }
    }
  }

  not is_clear(seen)
}

// Calls `visit` for each word that has cells of the rectangle. It gets the word's index, and those
// cells.
internal inline fn Grid.each_word<E>(self, rect: Rect, visit: fn(Int, Strip) fails E) fails E {
  part = rect.within(@rect)
  if part.is_empty() { return }
  for x in @word_start(part.left)..part.right by 64 {
    (top, cells) = (@index(x, part.top), bits.between(part.left - x, part.right - x))
    for y in part.top..part.bottom { visit(top + y - part.top, Strip.at(x, y, cells)) }
  }
}

// Sets those cells of a rectangle that are in the grid.
internal inline fn Grid.fill(edit self, rect: Rect) {
  claim if (old self).is_tidy() {
    @is_of(old @rect) and every x: Int, y: Int {
      @holds(x, y) == ((old self).holds(x, y) or (rect.holds(x, y) and @rect.holds(x, y)))
    }
  }

  part = rect.within(@rect)
  if part.is_empty() { return }
  for column in (part.left - @rect.left) >> 6..(part.right - @rect.left).ceil_div(64) {
    invariant if (old self).is_tidy() {
      @is_tidy() and every x: Int, y: Int {
        @holds(x, y)
          == ((old self).holds(x, y) or (part.holds(x, y) and x < @rect.left + column * 64))
      }
    }

    @fill_column(@rect.left + column * 64, part)
  }
}

// The same, for the words that start at `left`.
inline fn Grid.fill_column(edit self, left: Int, part: Rect) {
  proved require @starts_word(left, part.top)
    and part.top < part.bottom <= @rect.bottom
    and part.right <= @rect.right
  claim @rect == old @rect
  claim if (old self).is_tidy() {
    @is_tidy() and every x: Int, y: Int {
      @holds(x, y) == ((old self).holds(x, y) or (part.holds(x, y) and left <= x < left + 64))
    }
  }

  (index, cells) = (@index(left, part.top), bits.between(part.left - left, part.right - left))
  bits.add_to_each(edit @words[index..index + part.height()], cells)
  proof if (old self).is_tidy() { rows_written(old self, self, left, part.top, part.bottom) }
}

// Sets the cells of a strip, which have to be in the grid.
inline fn Grid.add(edit self, strip: Strip) {
  proved require @is_tidy() and every x: Int, y: Int {
    if strip.holds(x, y) { @rect.holds(x, y) }
  }

  claim @is_of(old @rect)
  claim every x: Int, y: Int {
    @holds(x, y) == ((old self).holds(x, y) or strip.holds(x, y))
  }

  (x, shift) = (@word_start(strip.x), (strip.x - @rect.left) & 63)
  proof bits.split_matches(strip.bits, shift)
  @add_word(x, strip.y, strip.bits <<% shift)
  @add_word(x + 64, strip.y, (strip.bits >> 1) >> (63 - shift))
}

inline fn Grid.add_word(edit self, x: Int, y: Int, cells: u64) {
  proved require @is_tidy() and (x - @rect.left) & 63 == 0
  proved require every bit in 0..64 {
    if has_bit(cells, bit) { @rect.holds(x + bit, y) }
  }

  claim @is_of(old @rect)
  claim every a: Int, b: Int {
    @holds(a, b) == ((old self).holds(a, b) or (b == y and has_bit(cells, a - x)))
  }

  if cells == 0 { return }
  index = @index(x, y)
  @words[index] |= cells
  proof rows_written(old self, self, x, y, y + 1)
}

// Returns those of the 64 cells from (x, y) that have a set cell above, below or beside them. It
// has to start a word.
internal inline fn Grid.neighbors(self, x: Int, y: Int) -> u64 {
  claim if @is_tidy() and @starts_word(x, y) {
    every bit in 0..64 { has_bit(result, bit) == @has_neighbor(x + bit, y) }
  }

  proof if @is_tidy() and @starts_word(x, y) { words_around(self, x, y) }
  index = @index(x, y)
  here = @words[index]
  bits.window(@words[index - @pitch], here, 63)
    | bits.window(here, @words[index + @pitch], 1)
    | @words[index - 1]
    | @words[index + 1]
}

internal spec fn Grid.has_neighbor(self, x: Int, y: Int) -> Bool {
  @holds(x - 1, y) or @holds(x + 1, y) or @holds(x, y - 1) or @holds(x, y + 1)
}

// Returns the set cells of a word whose eight neighbors are all set too.
internal inline fn Grid.surrounded(self, index: Int) -> u64 {
  (left, here, right) = (@upright(index - @pitch), @upright(index), @upright(index + @pitch))
  bits.window(left, here, 63) & here & bits.window(here, right, 1)
}

inline fn Grid.upright(self, index: Int) -> u64 {
  @words[index - 1] & @words[index] & @words[index + 1]
}

// No step from one set cell to another leaves the region.
internal spec fn Grid.seals(self, region: Cells) -> Bool {
  opaque
  every a: Cell, b: Cell {
    if region.has(a) and are_beside(a, b) and @holds(a.x, a.y) and @holds(b.x, b.y) {
      region.has(b)
    }
  }
}

// A region for a flood whose reach no claim is about.
internal inline fn Grid.anywhere(self) -> ProofOnly<Cells> {
  proved require @is_tidy()
  claim @seals(result) and every cell: Cell { result.has(cell) == @rect.holds(cell.x, cell.y) }

  proof_only(cells_where(@rect, _ => true))
}

// It's an earlier grid with some cells cleared, and no cell that's left is beside one of those.
internal spec fn Grid.is_flood_of(self, start: Grid) -> Bool {
  @is_of(start.rect)
    and (every x: Int, y: Int {
      if @holds(x, y) { start.holds(x, y) }
    })
    and every a: Cell, b: Cell {
      if start.holds(a.x, a.y) and are_beside(a, b) and @holds(b.x, b.y) { @holds(a.x, a.y) }
    }
}

// Clears every set cell that's joined to the seeds by steps up, down, left and right. If `lists` is
// true, it adds them to `cleared`. `pending` is scratch space.
//
// `region` can be any sealed one that has the seeds, and the claims say that the flood stays in it.
internal inline fn Grid.flood(
  edit self,
  seeds: Strip,
  edit pending: List<Strip>,
  edit cleared: List<Strip>,
  lists: Bool,
  region: ProofOnly<Cells>,
) {
  spec start = old self

  proved require @is_tidy() and @starts_word(seeds.x, seeds.y) and @seals(region)
  proved require every cell: Cell {
    if seeds.holds(cell.x, cell.y) and @holds(cell.x, cell.y) { region.has(cell) }
  }

  claim @is_flood_of(start)
  claim every x: Int, y: Int {
    if seeds.holds(x, y) { not @holds(x, y) }
  }

  claim every cell: Cell {
    if start.holds(cell.x, cell.y) and not @holds(cell.x, cell.y) { region.has(cell) }
  }

  claim if lists { extends(cleared, old cleared, start, self) }

  pending.clear()
  pending.push(seeds)
  proof flood_begins(start, seeds, region)
  while not pending.is_empty() {
    invariant @is_of(start.rect) and every strip in pending { start.starts_word(strip.x, strip.y) }

    spec waiting = pending
    next = pending.pop() else panic("the list isn't empty")
    (x, pitch) = (Int(next.x), @pitch)
    var y = Int(next.y), index = @index(x, y), entries = next.bits, previous: u64 = 0
    proof front_moves(
      start,
      self,
      seeds,
      region,
      Front { pending: waiting },
      Front { pending, x, y, entries },
    )

    // It follows the column for as long as it can, and leaves the other ways for later.
    step = if (entries & @words[index]) != 0 and @words[index + 1] == 0 { -1 } else { 1 }
    while (entries & @words[index]) != 0 {
      invariant @is_of(start.rect)
        and @pitch == pitch
        and every strip in pending { start.starts_word(strip.x, strip.y) }
      invariant index == @place((x - @rect.left) >> 6, y) and @keeps(index, x, y)
      invariant is_under_way(start, self, seeds, region, Front { pending, x, y, entries })

      spec (before, front, listed) = (self, Front { pending, x, y, entries }, cleared)
      proof entries_are_in_region(start, self, seeds, region, front)
      runs = @clear_runs(index, x, y, entries, region)
      if lists { cleared.push(Strip.at(x, y, runs)) }
      proof if lists {
        list_grows(cleared, listed, old cleared, start, before, self)
      }

      sides = @note_ways(index, x, y, step, runs, previous, edit pending)
      proof flood_goes_on(
        start, before, self, seeds, region, front, pending, step, runs, previous, sides,
      )
      proof words_around(self, x, y)
      (y, index, entries, previous) = (y + step, index + step, runs, sides)
    }

    proof front_moves(
      start,
      self,
      seeds,
      region,
      Front { pending, x, y, entries },
      Front { pending },
    )
  }

  proof flood_ends(start, self, seeds, region, Front { pending })
}

// The list is an earlier one, and then the cells that have been cleared since `start`.
internal spec fn extends(list: [Strip], earlier: [Strip], start: Grid, now: Grid) -> Bool {
  opaque
  list.size >= earlier.size and list[..earlier.size] == earlier and every x: Int, y: Int {
    is_listed(list[earlier.size..], x, y) == (start.holds(x, y) and not now.holds(x, y))
  }
}

// Clears the runs of one word that have an entry, and returns them.
inline fn Grid.clear_runs(
  edit self,
  index: Int,
  x: Int,
  y: Int,
  entries: u64,
  region: ProofOnly<Cells>,
) -> u64 {
  proved require @is_tidy()
    and @starts_word(x, y)
    and index == @place((x - @rect.left) >> 6, y)
    and @seals(region)
  proved require every cell: Cell {
    if cell.y == y and has_bit(entries, cell.x - x) and @holds(cell.x, y) { region.has(cell) }
  }

  claim @is_of(old @rect) and @pitch == old @pitch
  claim takes_runs(old self, self, region, x, y, entries, result)

  spec word = @words[index]
  spec inside = bits.word_where(64, bit => has_bit(word, bit) and has_cell(region, x + bit, y))
  proof words_around(self, x, y)
  prove every bit in 0..63 {
    if has_bit(word, bit) and has_bit(word, bit + 1) {
      has_bit(inside, bit) == has_bit(inside, bit + 1)
    }
  } by {
    prove are_beside(Cell { x: x + bit, y }, Cell { x: x + bit + 1, y })
    prove are_beside(Cell { x: x + bit + 1, y }, Cell { x: x + bit, y })
  }

  prove every bit in 0..64 {
    if has_bit(entries & word, bit) { has_bit(inside, bit) }
  }

  proof bits.whole_runs_by_bits(inside, word, entries & word)

  runs = bits.runs_with(@words[index], entries & @words[index])
  proof bits.whole_runs_by_bits(runs, word, entries & word)
  prove (runs & ~inside) == 0

  @words[index] ^= runs
  proof rows_written(old self, self, x, y, y + 1)
  runs
}

// Leaves the ways back and to the sides from some runs for later. Returns those to the sides.
inline fn Grid.note_ways(
  self,
  index: Int,
  x: Int,
  y: Int,
  step: Int,
  runs: u64,
  previous: u64,
  edit pending: List<Strip>,
) -> u64 {
  proved require @is_tidy() and @starts_word(x, y) and index == @place((x - @rect.left) >> 6, y)
  proved require (step == 1 or step == -1)
    and every strip in pending { @starts_word(strip.x, strip.y) }
  claim every strip in pending { @starts_word(strip.x, strip.y) }
  claim notes_ways(self, old pending, pending, x, y, step, runs, previous, result)

  proof words_around(self, x, y)
  if (runs & @words[index - step]) != 0 {
    proof bits.lowest_is_first(runs & @words[index - step])
    push(edit pending, x, y - step, runs)
  }

  // A way to the side that's next to the last row's leads to the same place.
  sides = runs & ((@words[index - @pitch] >> 63) | (@words[index + @pitch] <<% 63))
  prove has_bit(sides, 0) == (has_bit(runs, 0) and @holds(x - 1, y))
  prove has_bit(sides, 63) == (has_bit(runs, 63) and @holds(x + 64, y))
  prove every bit in 0..64 {
    has_bit(u64(1) << 63, bit) == (bit == 63) and has_bit(1, bit) == (bit == 0)
  }

  prove ((sides & 1) != 0) == has_bit(sides, 0) and ((sides >> 63) != 0) == has_bit(sides, 63)
  if (sides & ~previous) != 0 {
    if (sides & 1) != 0 { push(edit pending, x - 64, y, u64(1) << 63) }
    if (sides >> 63) != 0 { push(edit pending, x + 64, y, 1) }
  }

  sides
}

inline fn push(edit strips: List<Strip>, x: Int, y: Int, cells: u64) {
  claim strips == old strips + [Strip.at(x, y, cells)]
  claim every a: Int, b: Int {
    is_listed(strips, a, b) == (is_listed(old strips, a, b) or (b == y and has_bit(cells, a - x)))
  }

  strips.push(Strip.at(x, y, cells))
}

// The same, from one cell of the grid.
internal inline fn Grid.flood_from(
  edit self,
  x: Int,
  y: Int,
  edit pending: List<Strip>,
  edit cleared: List<Strip>,
  lists: Bool,
  region: ProofOnly<Cells>,
) {
  require @rect.left <= x < @rect.right and @rect.top <= y < @rect.bottom
  proved require @is_tidy() and @seals(region) and (region.has(Cell { x, y }) or not @holds(x, y))
  claim @is_flood_of(old self) and not @holds(x, y)
  claim every cell: Cell {
    if (old self).holds(cell.x, cell.y) and not @holds(cell.x, cell.y) { region.has(cell) }
  }

  claim if lists { extends(cleared, old cleared, old self, self) }

  start = @word_start(x)
  seed = Strip.at(start, y, u64(1) << (x - start))
  prove every a: Int, b: Int { seed.holds(a, b) == (a == x and b == y) }
  @flood(seed, edit pending, edit cleared, lists, region)
}
