// A map with one bit for each cell.
//
// The rows lie end to end in one string of bits, so a step in any direction is a fixed distance
// along it, and one shift of the string moves the whole map. Every row ends with at least one spare
// bit, and there are spare rows above and below. Those are always clear, so each cell has eight
// neighbors that can be read, and no run of set bits goes on from one row to the next.
import ./bits
import ./geometry { Area, Cell, OffMap, Rect, Side, Strip }

// The second spare row holds the corner that's diagonally outside the first cell.
const spare_rows = 2

pub type Bitboard { pub readonly width: Side, pub readonly height: Side, internal words: List<u64> }

Bitboard is Equal

// Returns a board with every cell clear.
pub fn Bitboard.new(width: Side, height: Side) -> Bitboard {
  size = (height + 2 * spare_rows) * stride_for(width)
  Bitboard { width, height, words: List.filled(size, u64(0)) }
}

// Returns a board whose set cells are those that pass the test, which gets x and y.
pub fn Bitboard.of(width: Side, height: Side, is_set: fn(Int, Int) -> Bool) -> Bitboard {
  Bitboard.of_words(width, height, (left, y) => {
    var word: u64 = 0
    for bit in 0..min(64, width - left) { word |= u64(Int(is_set(left + bit, y))) << bit }
    word
  })
}

// `word_at` gets the x and y of a word's first cell, in reading order.
internal inline fn Bitboard.of_words(
  width: Side,
  height: Side,
  word_at: fn(Int, Int) -> u64,
) -> Bitboard {
  var board = Bitboard.new(width, height)
  for y in 0..height {
    for x in 0..width by 64 { board.words[board.row_start(y) + (x >> 6)] = word_at(x, y) }
  }

  board
}

// Whether a cell is set. One that's off the map isn't.
pub fn Bitboard.has(self, x: Int, y: Int) -> Bool {
  @is_on_map(x, y) and bits.has(@words, @position(x, y))
}

pub fn Bitboard.is_on_map(self, x: Int, y: Int) -> Bool { 0 <= x < @width and 0 <= y < @height }

// Sets or clears every cell of an area.
pub fn Bitboard.fill(edit self, area: Area, is_set: Bool = true) fails OffMap {
  claim fails == not area.is_within(@width, @height)
  claim if fails { self == old self }

  if not area.is_within(@width, @height) { fail OffMap { area } }
  @fill_within(area, is_set)
}

internal fn Bitboard.fill_within(edit self, area: Area, is_set: Bool) {
  require area.is_within(@width, @height)

  for y in area.y..area.y + area.height {
    start = @position(area.x, y)
    bits.fill(edit @words, start, start + area.width, is_set)
  }
}

// Returns the number of set cells.
pub simd fn Bitboard.count(self) -> Int { @words.sum(word => word.count_ones()) }

// Lists the set cells in reading order.
pub fn Bitboard.cells(self) -> List<Cell> {
  var cells = List<Cell>()
  for y in 0..@height {
    for index, word in @row(y) { bits.each_set(index, word, x => cells.push(Cell { x, y })) }
  }

  cells
}

// Lends a row's words, as for a texture. Cell x is bit `x % 64` of word `x / 64`, and the bits past
// the last cell are clear.
pub fn Bitboard.row(self, y: Int) -> [u64] {
  require 0 <= y < @height

  @words[@row_start(y)..][..@width.ceil_div(64)]
}

internal inline fn Bitboard.rect(self) -> Rect { Rect.at(0, 0, @width, @height) }

// Returns the 64 cells from one that's on the map.
internal inline fn Bitboard.bits_at(self, x: Int, y: Int) -> u64 {
  (row, column) = (@row(y), x >> 6)
  bits.window(row[column], if column + 1 < row.size { row[column + 1] } else { 0 }, x & 63)
}

// Cuts a part of the map into strips, from its left side on, and calls `visit` with each one's x, y
// and bits.
internal inline fn Bitboard.each_strip(self, rect: Rect, visit: fn(Int, Int, u64)) {
  for y in rect.top..rect.bottom {
    for x in rect.left..rect.right by 64 {
      visit(x, y, @bits_at(x, y) & bits.between(0, rect.right - x))
    }
  }
}

// Lends the words that have a part of the map, in reading order, a stretch at a time. `visit` also
// gets the number of words before the stretch.
internal inline fn Bitboard.each_stretch(self, rect: Rect, visit: fn(Size, [u64])) {
  (first, end) = (rect.left >> 6, rect.right.ceil_div(64))
  for y in rect.top..rect.bottom { visit((y - rect.top) * (end - first), @row(y)[first..end]) }
}

internal inline fn Bitboard.has_any(self, rect: Rect) -> Bool {
  var seen: u64 = 0
  @each_strip(rect, (_, _, cells) => { seen |= cells })
  seen != 0
}

// Turns over the cells of a strip, which have to be on the map.
internal fn Bitboard.flip(edit self, strip: Strip) {
  (index, shift) = (@row_start(strip.y) + (strip.x >> 6), strip.x & 63)
  @words[index] ^= strip.bits <<% shift
  @words[index + 1] ^= (strip.bits >> 1) >> (63 - shift)
}

fn stride_for(width: Side) -> Size { width / 64 + 1 }

// The distance from one row to the next, in words.
internal fn Bitboard.stride(self) -> Size { stride_for(@width) }

// The distance from one row to the next, in bits.
internal fn Bitboard.pitch(self) -> Size { @stride() * 64 }

// Returns the index of a row's first word.
internal fn Bitboard.row_start(self, y: Int) -> Size { (y + spare_rows) * @stride() }

// Lends the words of some rows, spare bits and all.
internal fn Bitboard.band(self, rows: Rect) -> edit [u64] {
  @words[@row_start(rows.top)..@row_start(rows.bottom)]
}

// Returns the position of a cell's bit.
internal fn Bitboard.position(self, x: Int, y: Int) -> Size { @row_start(y) * 64 + x }

// Combines two boards a word at a time. Two clear bits have to give a clear one, or the spare bits
// would be set.
internal inline fn Bitboard.combine(edit self, other: Bitboard, operation: fn(u64, u64) -> u64) {
  require other.words.size == @words.size

  for index, word in other.words { @words[index] = operation(@words[index], word) }
}

internal simd fn Bitboard.add_all(edit self, other: Bitboard) { @combine(other, (a, b) => a | b) }

internal simd fn Bitboard.keep_only(edit self, other: Bitboard) { @combine(other, (a, b) => a & b) }

internal simd fn Bitboard.remove_all(edit self, other: Bitboard) {
  @combine(other, (a, b) => a & ~b)
}
