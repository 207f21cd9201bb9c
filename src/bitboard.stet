// A map with one bit for each cell.
//
// Its rows are kept in bands. A band's rows lie end to end, and any bits past the last cell or the
// last row are clear.
import ./bands { Bands }
import ./bits
import ./geometry { Area, Cell, OffMap, Rect, Side, Strip }

internal const band_height = 16

// Copies of a board with more cells than this share their bands. That keeps a refresh quick on any
// map, while one of up to 1024 by 1024 can still be a constant.
const most_owned_cells = 1 << 20

pub type Bitboard {
  pub readonly width: Side,
  pub readonly height: Side,
  set_count: Int,
  bands: Bands,
}

Bitboard is Equal

// Returns a board with every cell clear.
pub fn Bitboard.new(width: Side, height: Side) -> Bitboard {
  is_shared = width * height > most_owned_cells
  bands = Bands.new(height.ceil_div(band_height), band_height * stride_for(width), is_shared)
  Bitboard { width, height, set_count: 0, bands }
}

// Returns a board whose set cells are those that pass the test, which gets x and y.
pub simd fn Bitboard.of(width: Side, height: Side, is_set: fn(Int, Int) -> Bool) -> Bitboard {
  Bitboard.of_words(width, height, (left, y) => {
    var word: u64 = 0
    for bit in 0..min(64, width - left) { word |= u64(Int(is_set(left + bit, y))) << bit }
    word
  })
}

// `word_at` gets the x and y of a word's first cell, in reading order.
internal inline fn Bitboard.of_words(
  width: Side,
  height: Side,
  word_at: fn(Int, Int) -> u64,
) -> Bitboard {
  var board = Bitboard.new(width, height)
  stride = board.stride()
  for top in 0..height by band_height {
    var words = List.filled(band_height * stride, u64(0))
    for row in 0..min(band_height, height - top) {
      for column, edit word in words[row * stride..][..stride] {
        word = word_at(column * 64, top + row)
      }
    }

    board.load_band(top, words)
  }

  board
}

// Gives a band that's still empty its words.
internal inline fn Bitboard.load_band(edit self, top: Size, take words: List<u64>) {
  require words.size == band_height * @stride()

  var count: u64 = 0
  for word in words { count = count +% u64(word.count_ones()) }
  if count == 0 { return }
  @set_count += Int(count)
  @bands.set(top / band_height, words)
}

// Whether a cell is set. One that's off the map isn't.
pub inline fn Bitboard.has(self, x: Int, y: Int) -> Bool {
  @is_on_map(x, y) and ((@word(x, y) >> (x & 63)) & 1) == 1
}

pub fn Bitboard.is_on_map(self, x: Int, y: Int) -> Bool { 0 <= x < @width and 0 <= y < @height }

// Sets or clears every cell of an area.
pub fn Bitboard.fill(edit self, area: Area, is_set: Bool = true) fails OffMap {
  claim fails == not area.is_within(@width, @height)
  claim if fails { self == old self }

  if not area.is_within(@width, @height) { fail OffMap { area } }
  @fill_within(area, is_set)
}

internal fn Bitboard.fill_within(edit self, area: Area, is_set: Bool) {
  require area.is_within(@width, @height)

  @replace(area.rect(), (_, _) => if is_set { bits.all_ones } else { 0 })
}

// Returns the number of set cells.
pub fn Bitboard.count(self) -> Int { @set_count }

// Lists the set cells in reading order.
pub fn Bitboard.cells(self) -> List<Cell> {
  var cells = List<Cell>()
  cells.reserve(@set_count)
  for y in 0..@height {
    for index, word in @row(y) { bits.each_set(index, word, x => cells.push(Cell { x, y })) }
  }

  cells
}

// Lends a row's words, as for a texture. Cell x is bit `x % 64` of word `x / 64`, and the bits past
// the last cell are clear.
pub inline fn Bitboard.row(self, y: Int) -> [u64] {
  require 0 <= y < @height

  @bands.words(y / band_height)[y % band_height * @stride()..][..@stride()]
}

// Whether it has this size, and words for just that many cells.
internal spec fn Bitboard.is_board_of(self, width: Side, height: Side) -> Bool {
  @width == width
    and @height == height
    and @bands.has_shape(height.ceil_div(band_height), band_height * @stride())
    and every y in 0..height {
      (@word(width - 1, y) & ~bits.between(0, (width - 1) % 64 + 1)) == 0
    }
}

inline fn stride_for(width: Side) -> Size { (width + 63) >> 6 }

// The number of words in a row.
internal inline fn Bitboard.stride(self) -> Size { stride_for(@width) }

internal inline fn Bitboard.rect(self) -> Rect { Rect.at(0, 0, @width, @height) }

// Returns the word that has a cell.
internal inline fn Bitboard.word(self, x: Size, y: Size) -> u64 {
  @bands.words(y / band_height)[y % band_height * @stride() + (x >> 6)]
}

// Returns the 64 cells from one that's on the map.
internal inline fn Bitboard.bits_at(self, x: Size, y: Size) -> u64 {
  (row, column) = (@row(y), x >> 6)
  bits.window(row[column], if column + 1 < row.size { row[column + 1] } else { 0 }, x & 63)
}

// Cuts a part of the map into strips, from its left side on, and calls `visit` with each one's x, y
// and bits.
internal inline fn Bitboard.each_strip(self, rect: Rect, visit: fn(Int, Int, u64)) {
  (stride, shift) = (@stride(), rect.left & 63)
  each_band(rect, (band, top, bottom) => {
    words = @bands.words(band)
    for x in rect.left..rect.right by 64 {
      cells = bits.between(0, rect.right - x)

      // A second word is only read if some of the cells are in it.
      next = Int(shift + cells.bit_width() > 64)
      var index = top % band_height * stride + (x >> 6)
      for y in top..bottom {
        visit(x, y, bits.window(words[index], words[index + next], shift) & cells)
        index += stride
      }
    }
  })
}

// Calls `visit` with the word that has column x in each of some rows, and its place among them.
internal inline fn Bitboard.each_in_column(
  self,
  x: Size,
  top: Size,
  bottom: Size,
  visit: fn(Size, u64),
) {
  stride = @stride()
  each_band(Rect { left: x, top, right: x + 1, bottom }, (band, first, end) => {
    words = @bands.words(band)
    var index = first % band_height * stride + (x >> 6)
    for row in first - top..end - top {
      visit(row, words[index])
      index += stride
    }
  })
}

// Lends the words that have a part of the map, in reading order, a stretch at a time. `visit` also
// gets the number of words before the stretch.
internal inline fn Bitboard.each_stretch(self, rect: Rect, visit: fn(Size, [u64])) {
  (stride, first) = (@stride(), rect.left >> 6)
  size = rect.right.ceil_div(64) - first
  each_band(rect, (band, top, bottom) => {
    words = @bands.words(band)[top % band_height * stride + first..]
    rows = if size == stride { bottom - top } else { 1 }
    for y in top..bottom by rows {
      visit((y - rect.top) * size, words[(y - top) * stride..][..rows * size])
    }
  })
}

// Calls `visit` with the number of each band that has rows of a rectangle, and those rows.
internal inline fn each_band(rect: Rect, visit: fn(Size, Size, Size)) {
  var top: Size = rect.top
  while top < rect.bottom {
    band = top / band_height
    bottom = min((band + 1) * band_height, rect.bottom)
    visit(band, top, bottom)
    top = bottom
  }
}

internal inline fn Bitboard.has_any(self, rect: Rect) -> Bool {
  var seen: u64 = 0
  @each_strip(rect, (_, _, cells) => { seen |= cells })
  seen != 0
}

// Takes the cells of a part of the map from `word_at`, which gets the x and y of a word's first
// cell.
internal inline fn Bitboard.replace(edit self, rect: Rect, word_at: fn(Int, Int) -> u64) {
  for y in rect.top..rect.bottom {
    for x in rect.left - rect.left % 64..rect.right by 64 {
      @flip_word(x, y, (@word(x, y) ^ word_at(x, y)) & bits.between(rect.left - x, rect.right - x))
    }
  }
}

// Turns over the cells of a strip, which have to be on the map.
internal inline fn Bitboard.flip(edit self, strip: Strip) {
  shift = strip.x & 63
  @flip_word(strip.x, strip.y, strip.bits <<% shift)
  @flip_word(strip.x + 64, strip.y, (strip.bits >> 1) >> (63 - shift))
}

inline fn Bitboard.flip_word(edit self, x: Size, y: Size, changes: u64) {
  if changes == 0 { return }  // The band can stay shared.

  @set_count += changes.count_ones() - 2 * (@word(x, y) & changes).count_ones()
  @bands.flip(y / band_height, y % band_height * @stride() + (x >> 6), changes)
}

// For each band that differs from that of another board of the same size, adds the smallest
// rectangle around the cells that do.
internal simd fn Bitboard.find_differences(self, other: Bitboard, edit found: List<Rect>) {
  stride = @stride()
  @bands.each_differing(other.bands, band => {
    (ours, theirs) = (@bands.words(band), other.bands.words(band))
    var bounds: Rect? = none
    for row in 0..band_height {
      (a, b) = (ours[row * stride..][..stride], theirs[row * stride..][..stride])
      var differing: u64 = 0
      for column in 0..stride { differing |= a[column] ^ b[column] }
      if differing == 0 { continue }

      for column in 0..stride {
        if a[column] == b[column] { continue }
        cells = Strip.at(column * 64, band * band_height + row, a[column] ^ b[column]).bounds()
        bounds = (bounds else cells).joined(cells)
      }
    }

    found.push(bounds else panic("the bands differ"))
  })
}
