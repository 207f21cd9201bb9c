// A map with one bit for each cell.
//
// Its rows are kept in bands. A band's rows lie end to end, and any bits past the last cell or the
// last row are clear.
part proofs/counting

import ./bands { Bands, ones_add_up }
import ./bits { Merge }
import ./geometry { Area, Cell, OffMap, Rect, Side, Strip, is_in_any, is_listed, no_cells }

internal const band_height = 16

// Copies of a board with more cells than this share their bands. That keeps a refresh quick on any
// map, while one of up to 1024 by 1024 can still be a constant.
const most_owned_cells = 1 << 20

pub type Bitboard {
  pub readonly width: Side,
  pub readonly height: Side,
  set_count: Int,
  bands: Bands,
}
  claim is_laid_out(@bands, @width, @height)
  claim @set_count == @bands.ones()

Bitboard is Equal

// Whether a cell is set. It's what `has` returns, and the term that claims use.
pub spec fn Bitboard.holds(self, x: Int, y: Int) -> Bool {
  claim if result { 0 <= x < @width and 0 <= y < @height }

  has_bit(@word_at(x >> 6, y), x & 63)
}

// The words of a row are numbered from 0, and those off the map are clear.
internal spec fn Bitboard.word_at(self, column: Int, y: Int) -> u64 {
  word_in(@bands, (@width + 63) >> 6, column, y)
}

spec fn word_in(bands: Bands, stride: Int, column: Int, y: Int) -> u64 {
  opaque
  if not (0 <= column < stride and 0 <= y) { return 0 }
  bands.word_at(y / band_height, y % band_height * stride + column)
}

// There are words for just that many cells, and no bit is set past the last cell or the last row.
spec fn is_laid_out(bands: Bands, width: Int, height: Int) -> Bool {
  opaque
  stride = (width + 63) >> 6
  bands.has_shape((height + band_height - 1) / band_height, band_height * stride)
    and every column: Int, y: Int, bit: Int {
      if has_bit(word_in(bands, stride, column, y), bit) {
        column * 64 + bit < width and y < height
      }
    }
}

// Returns a board with every cell clear.
pub fn Bitboard.new(width: Side, height: Side) -> Bitboard {
  claim result.width == width and result.height == height
  claim every column: Int, y: Int { result.word_at(column, y) == 0 }
  claim every x: Int, y: Int { not result.holds(x, y) }

  is_shared = width * height > most_owned_cells
  bands = Bands.new(height.ceil_div(band_height), band_height * stride_for(width), is_shared)
  Bitboard { width, height, set_count: 0, bands }
}

// Returns a board whose set cells are those that pass the test, which gets x and y.
pub simd fn Bitboard.of(width: Side, height: Side, is_set: fn(Int, Int) -> Bool) -> Bitboard {
  claim result.width == width and result.height == height
  claim every y in 0..height, x in 0..width { result.holds(x, y) == is_set(x, y) }

  Bitboard.of_words(width, height, (left, y) => word_from(left, y, min(64, width - left), is_set))
}

inline fn word_from(left: Int, y: Int, count: Int, is_set: fn(Int, Int) -> Bool) -> u64 {
  require count <= 64
  claim every bit in 0..count { has_bit(result, bit) == is_set(left + bit, y) }

  var word: u64 = 0
  for bit in 0..count {
    invariant every done in 0..64 {
      has_bit(word, done) == (done < bit and is_set(left + done, y))
    }

    word |= u64(Int(is_set(left + bit, y))) << bit
  }

  word
}

// `word_at` gets the x and y of a word's first cell, in reading order.
internal inline fn Bitboard.of_words(
  width: Side,
  height: Side,
  word_at: fn(Int, Int) -> u64,
) -> Bitboard {
  claim result.width == width and result.height == height
  claim every y in 0..height, x in 0..width {
    result.holds(x, y) == has_bit(word_at(x - x % 64, y), x % 64)
  }

  var board = Bitboard.new(width, height)
  stride = board.stride()
  for band in 0..height.ceil_div(band_height) {
    invariant every column: Int, y: Int {
      if y >= band * band_height { board.word_at(column, y) == 0 }
    }

    invariant every y in 0..min(band * band_height, height), column in 0..stride {
      board.word_at(column, y) == word_at(column * 64, y) & bits.between(0, width - column * 64)
    }

    top = band * band_height
    var words = List.filled(band_height * stride, u64(0))
    for row in 0..min(band_height, height - top) {
      invariant every c in 0..stride, r in 0..row {
        word_of(words, stride, c, r) == word_at(c * 64, top + r) & bits.between(0, width - c * 64)
      }

      for column in 0..stride {
        invariant every c in 0..stride, r in 0..=row {
          if r < row or c < column {
            word_of(words, stride, c, r)
              == word_at(c * 64, top + r) & bits.between(0, width - c * 64)
          }
        }

        word = word_at(column * 64, top + row) & bits.between(0, width - column * 64)
        put_word(edit words, stride, column, row, word)
      }
    }

    board.load_band(top, words)
  }

  board
}

// Sets a word of some rows that lie end to end.
internal inline fn put_word(
  edit words: List<u64>,
  stride: Size,
  column: Size,
  row: Size,
  word: u64,
) {
  proved require column < stride
  claim words.size == old words.size
  claim every c: Int, r: Int {
    word_of(words, stride, c, r)
      == if c == column and r == row { word } else { word_of(old words, stride, c, r) }
  }

  words[row * stride + column] = word
}

// A word of some rows that lie end to end, or 0 if there's no such word.
internal spec fn word_of(words: [u64], stride: Int, column: Int, row: Int) -> u64 {
  if 0 <= column < stride and 0 <= row { words.get(row * stride + column) else 0 } else { 0 }
}

// A cell of such rows.
internal spec fn cell_of(words: [u64], stride: Int, x: Int, y: Int) -> Bool {
  has_bit(word_of(words, stride, x >> 6, y), x & 63)
}

// Gives a band that's still empty its words.
internal inline fn Bitboard.load_band(edit self, top: Size, take words: List<u64>) {
  require words.size == band_height * @stride()
  spec stride = (old @width + 63) >> 6
  proved require top % band_height == 0 and top < @height
  proved require every column in 0..stride, y in top..top + band_height { @word_at(column, y) == 0 }
  proved require every column in 0..stride, row in 0..band_height, bit in 0..64 {
    if has_bit(word_of(words, stride, column, row), bit) {
      column * 64 + bit < @width and top + row < @height
    }
  }

  claim @is_size_of(old self)
  claim every column: Int, y: Int {
    @word_at(column, y)
      == if top <= y < top + band_height {
        word_of(words, stride, column, y - top)
      } else {
        (old self).word_at(column, y)
      }
  }

  prove every index in 0..words.size { @bands.word_at(top / band_height, index) == 0 } by {
    prove @word_at(index % stride, top + index / stride) == 0
  }

  var count: u64 = 0
  for index, word in words {
    invariant count == bits.ones(words[..index]) and count <= 64 * index
    invariant if count == 0 {
      every at in 0..index { words[at] == 0 }
    }

    count = count +% u64(word.count_ones())
  }

  if count == 0 { return }
  spec loaded = words
  @set_count += Int(count)
  @bands.set(top / band_height, words)
  prove every column: Int, y: Int {
    word_in(@bands, stride, column, y)
      == if top <= y < top + band_height {
        word_of(loaded, stride, column, y - top)
      } else {
        word_in(old @bands, stride, column, y)
      }
  }
}

// Whether a cell is set. One that's off the map isn't.
pub inline fn Bitboard.has(self, x: Int, y: Int) -> Bool {
  claim result == @holds(x, y)

  @is_on_map(x, y) and ((@word(x, y) >> (x & 63)) & 1) == 1
}

pub fn Bitboard.is_on_map(self, x: Int, y: Int) -> Bool { 0 <= x < @width and 0 <= y < @height }

// Sets or clears every cell of an area.
pub fn Bitboard.fill(edit self, area: Area, is_set: Bool = true) fails OffMap {
  claim fails == not area.is_within(@width, @height)
  claim if fails { identical(self, old self) }
  claim @is_size_of(old self)
  claim if succeeds {
    every x: Int, y: Int {
      @holds(x, y) == if area.holds(x, y) { is_set } else { (old self).holds(x, y) }
    }
  }

  if not area.is_within(@width, @height) { fail OffMap { area } }
  @fill_within(area, is_set)
}

internal fn Bitboard.fill_within(edit self, area: Area, is_set: Bool) {
  require area.is_within(@width, @height)
  claim @is_size_of(old self)
  claim every x: Int, y: Int {
    @holds(x, y) == if area.holds(x, y) { is_set } else { (old self).holds(x, y) }
  }

  (rect, word) = (area.rect(), if is_set { bits.all_ones } else { 0 })
  for y in rect.top..rect.bottom {
    for column in rect.left >> 6..(rect.right + 63) >> 6 {
      invariant every a: Int, b: Int {
        @holds(a, b)
          == if rect.holds(a, b) and (b < y or (b == y and a < column * 64)) {
            is_set
          } else {
            (old self).holds(a, b)
          }
      }

      @replace_word(column * 64, y, word, rect.bits_at(column * 64, y))
    }
  }
}

// Returns the number of set cells.
pub fn Bitboard.count(self) -> Int {
  claim result == range_list(0, @height).sum(y => @count_in_row(y, @width))
  claim if result == 0 {
    every x: Int, y: Int { not @holds(x, y) }
  }

  proof count_is_right(self)
  @set_count
}

// The number of set cells in a row that are left of `right`.
pub spec fn Bitboard.count_in_row(self, y: Int, right: Int) -> Int {
  range_list(0, right).count(x => @holds(x, y))
}

// Lists the set cells in reading order.
pub fn Bitboard.cells(self) -> List<Cell> {
  claim every cell in result { @holds(cell.x, cell.y) }
  claim every x: Int, y: Int {
    if @holds(x, y) { result.has(Cell { x, y }) }
  }

  claim every at in 1..result.size { result[at - 1].is_before(result[at].x, result[at].y) }

  var cells = List<Cell>()
  cells.reserve(@set_count)
  for y in 0..@height {
    for index, word in @row(y) {
      var rest = word
      spec var done = 0
      while rest != 0 {
        invariant 0 <= done <= 64 and @is_listed_before(cells, index * 64 + done, y)
        invariant every bit in 0..64 { has_bit(rest, bit) == (bit >= done and has_bit(word, bit)) }

        proof bits.lowest_is_first(rest)
        cells.push(Cell { x: index * 64 + rest.trailing_zeros(), y })
        spec done = rest.trailing_zeros() + 1
        rest &= rest - 1
      }
    }
  }

  cells
}

// Lends a row's words, as for a texture. Cell x is bit `x % 64` of word `x / 64`, and the bits past
// the last cell are clear.
pub inline fn Bitboard.row(self, y: Int) -> [u64] {
  require 0 <= y < @height
  claim result.size == (@width + 63) >> 6
  claim every column in 0..result.size { result[column] == @word_at(column, y) }

  @bands.words(y / band_height)[y % band_height * @stride()..][..@stride()]
}

internal spec fn Bitboard.is_size_of(self, other: Bitboard) -> Bool {
  @width == other.width and @height == other.height
}

inline fn stride_for(width: Side) -> Size { (width + 63) >> 6 }

// The number of words in a row.
internal inline fn Bitboard.stride(self) -> Size { stride_for(@width) }

internal inline fn Bitboard.rect(self) -> Rect { Rect.at(0, 0, @width, @height) }

// Returns the word that has a cell.
internal inline fn Bitboard.word(self, x: Size, y: Size) -> u64 {
  claim if x >> 6 < @stride() { result == @word_at(x >> 6, y) }

  @bands.words(y / band_height)[y % band_height * @stride() + (x >> 6)]
}

// Returns the 64 cells from one that's on the map.
internal inline fn Bitboard.bits_at(self, x: Size, y: Size) -> u64 {
  claim every bit in 0..64 { has_bit(result, bit) == @holds(x + bit, y) }

  (row, column) = (@row(y), x >> 6)
  bits.window(row[column], if column + 1 < row.size { row[column + 1] } else { 0 }, x & 63)
}

// Cuts a part of the map into strips, from its left side on, and calls `visit` with each one's x, y
// and bits.
internal inline fn Bitboard.each_strip(self, rect: Rect, visit: fn(Int, Int, u64)) {
  (stride, shift) = (@stride(), rect.left & 63)
  each_band(rect, (band, top, bottom) => {
    words = @bands.words(band)
    for x in rect.left..rect.right by 64 {
      cells = bits.between(0, rect.right - x)

      // A second word is only read if some of the cells are in it.
      next = Int(shift + cells.bit_width() > 64)
      var index = top % band_height * stride + (x >> 6)
      for y in top..bottom {
        visit(x, y, bits.window(words[index], words[index + next], shift) & cells)
        index += stride
      }
    }
  })
}

// Combines each word of `out` with the 64 cells from x on in one row, from `top` down. It only
// takes the cells before `right`, and the rows have to be in one band.
internal inline fn Bitboard.merge_into(
  self,
  edit out: [u64],
  x: Size,
  right: Int,
  top: Size,
  how: Merge,
) {
  require x < right <= @width and top % band_height + out.size <= band_height
  claim every row in 0..out.size, bit in 0..64 {
    has_bit(out[row], bit)
      == how.of_cells(has_bit((old out)[row], bit), x + bit < right and @holds(x + bit, top + row))
  }

  (stride, shift, cells) = (@stride(), x & 63, bits.between(0, right - x))
  words = @bands.words(top / band_height)

  // A second word is only read if some of the cells are in it.
  next = Int(shift + min(right - x, 64) > 64)
  var index = top % band_height * stride + (x >> 6)
  for row in 0..out.size {
    invariant index == (top + row) % band_height * stride + (x >> 6) or row == out.size
    invariant every at in row..out.size { out[at] == (old out)[at] }
    invariant every at in 0..row, bit in 0..64 {
      has_bit(out[at], bit)
        == how.of_cells(has_bit((old out)[at], bit), x + bit < right and @holds(x + bit, top + at))
    }

    theirs = bits.window(words[index], words[index + next], shift) & cells
    prove words[index] == @word_at(x >> 6, top + row)
      and words[index + next] == @word_at((x >> 6) + next, top + row)
    prove every bit in 0..64 {
      has_bit(theirs, bit) == (x + bit < right and @holds(x + bit, top + row))
    }

    out[row] = how.of_words(out[row], theirs)
    index += stride
  }
}

// Calls `visit` with the word that has column x in each of some rows, and its place among them.
internal inline fn Bitboard.each_in_column(
  self,
  x: Size,
  top: Size,
  bottom: Size,
  visit: fn(Size, u64),
) {
  stride = @stride()
  each_band(Rect { left: x, top, right: x + 1, bottom }, (band, first, end) => {
    words = @bands.words(band)
    var index = first % band_height * stride + (x >> 6)
    for row in first - top..end - top {
      visit(row, words[index])
      index += stride
    }
  })
}

// Combines `out` with the words that have a part of the map, which has to start where a word does.
// `out` has as many words in each row as that takes, which is `size`.
internal inline fn Bitboard.merge_rows_into(
  self,
  edit out: [u64],
  size: Size,
  rect: Rect,
  how: Merge,
) {
  require rect.left % 64 == 0
    and 0 < size <= @stride() - (rect.left >> 6)
    and rect.top <= rect.bottom
  claim every x: Int, y: Int {
    if 0 <= x < size * 64 and 0 <= y < rect.bottom - rect.top {
      cell_of(out, size, x, y)
        == how.of_cells(cell_of(old out, size, x, y), @holds(rect.left + x, rect.top + y))
    }
  }

  var top = rect.top
  while top < rect.bottom {
    invariant every x: Int, y: Int {
      cell_of(out, size, x, y)
        == if 0 <= x < size * 64 and 0 <= y < top - rect.top {
          how.of_cells(cell_of(old out, size, x, y), @holds(rect.left + x, rect.top + y))
        } else {
          cell_of(old out, size, x, y)
        }
    }

    // Whole rows lie end to end in a band too, so they're taken together.
    rows = if size == @stride() {
      min(band_height - top % band_height, rect.bottom - top)
    } else {
      1
    }

    @merge_stretch_into(edit out, size, top - rect.top, rows, rect.left, top, how)
    top += rows
  }
}

// The same, for some rows of `out` from `first` on, whose words are one stretch of a band.
inline fn Bitboard.merge_stretch_into(
  self,
  edit out: [u64],
  size: Size,
  first: Size,
  rows: Size,
  left: Size,
  top: Size,
  how: Merge,
) {
  spec stride = (@width + 63) >> 6

  proved require left % 64 == 0 and 0 < size <= stride - (left >> 6)
  proved require (rows == 1 or size == stride) and top % band_height + rows <= band_height
  claim every x: Int, y: Int {
    cell_of(out, size, x, y)
      == if 0 <= x < size * 64 and first <= y < first + rows {
        how.of_cells(cell_of(old out, size, x, y), @holds(left + x, top + y - first))
      } else {
        cell_of(old out, size, x, y)
      }
  }

  theirs =
    @bands.words(top / band_height)[top % band_height * @stride() + (left >> 6)..][..rows * size]
  prove every column in 0..size, row in 0..rows {
    word_of(theirs, size, column, row) == @word_at((left >> 6) + column, top + row)
  }

  merge_rows(edit out, size, first, rows, theirs, how)
}

inline fn merge_rows(
  edit out: [u64],
  size: Size,
  first: Size,
  rows: Size,
  theirs: [u64],
  how: Merge,
) {
  claim every column: Int, row: Int, bit: Int {
    has_bit(word_of(out, size, column, row), bit)
      == if 0 <= column < size and first <= row < first + rows and 0 <= bit < 64 {
        how.of_cells(
          has_bit(word_of(old out, size, column, row), bit),
          has_bit(word_of(theirs, size, column, row - first), bit),
        )
      } else {
        has_bit(word_of(old out, size, column, row), bit)
      }
  }

  bits.merge_all(edit out[first * size..first * size + rows * size], theirs, how)
}

// Calls `visit` with the number of each band that has rows of a rectangle, and those rows.
internal inline fn each_band(rect: Rect, visit: fn(Size, Size, Size)) {
  var top: Size = rect.top
  while top < rect.bottom {
    band = top / band_height
    bottom = min((band + 1) * band_height, rect.bottom)
    visit(band, top, bottom)
    top = bottom
  }
}

internal inline fn Bitboard.has_any(self, rect: Rect) -> Bool {
  claim result or every x: Int, y: Int { not (rect.holds(x, y) and @holds(x, y)) }

  for y in rect.top..rect.bottom {
    row = @row(y)
    for column in rect.left >> 6..(rect.right + 63) >> 6 {
      invariant every a: Int { not (rect.holds(a, y) and @holds(a, y) and a < column * 64) }

      if row[column] != 0 and (row[column] & rect.bits_at(column * 64, y)) != 0 { return true }
    }
  }

  false
}

// Sets or clears the cells of some strips, which have to be on the map.
internal inline fn Bitboard.fill_strips(edit self, strips: [Strip], is_set: Bool) {
  claim @is_size_of(old self)
  claim every x: Int, y: Int {
    @holds(x, y) == if is_listed(strips, x, y) { is_set } else { (old self).holds(x, y) }
  }

  for strip in strips { @fill_strip(strip, is_set) }
}

internal inline fn Bitboard.fill_strip(edit self, strip: Strip, is_set: Bool) {
  require strip.x >= 0 and strip.x + strip.bits.bit_width() <= @width and strip.y < @height
  claim @is_size_of(old self)
  claim every x: Int, y: Int {
    @holds(x, y) == if strip.holds(x, y) { is_set } else { (old self).holds(x, y) }
  }

  (shift, word) = (strip.x & 63, if is_set { bits.all_ones } else { 0 })
  (x, low, high) = (strip.x - shift, strip.bits <<% shift, (strip.bits >> 1) >> (63 - shift))
  proof bits.split_matches(strip.bits, shift)
  if low != 0 { @replace_word(x, strip.y, word, low) }
  if high != 0 { @replace_word(x + 64, strip.y, word, high) }
}

// Takes some of the cells of a word from another.
internal inline fn Bitboard.replace_word(edit self, x: Size, y: Size, word: u64, cells: u64) {
  proved require x % 64 == 0 and x < @width and y < @height
  proved require every bit in 0..64 {
    if has_bit(cells, bit) { x + bit < @width }
  }

  claim @is_size_of(old self)
  claim every a: Int, b: Int {
    @holds(a, b)
      == if b == y and has_bit(cells, a - x) {
        has_bit(word, a - x)
      } else {
        (old self).holds(a, b)
      }
  }

  @flip_word(x, y, (@word(x, y) ^ word) & cells)
}

inline fn Bitboard.flip_word(edit self, x: Size, y: Size, changes: u64) {
  proved require every bit in 0..64 {
    if has_bit(changes, bit) { x - x % 64 + bit < @width and y < @height }
  }

  claim @is_size_of(old self)
  claim every a: Int, b: Int {
    @holds(a, b) == ((old self).holds(a, b) != (b == y and has_bit(changes, a - (x - x % 64))))
  }

  if changes == 0 { return }  // The band can stay shared.

  stride = @stride()
  proof bits.ones_after_flip(@word_at(x >> 6, y), changes)
  @set_count += changes.count_ones() - 2 * (@word(x, y) & changes).count_ones()
  @bands.flip(y / band_height, y % band_height * stride + (x >> 6), changes)
  prove x >> 6 < stride and y < @height
  prove every column: Int, b: Int {
    word_in(@bands, stride, column, b)
      == if column == x >> 6 and b == y {
        word_in(old @bands, stride, column, b) ^ changes
      } else {
        word_in(old @bands, stride, column, b)
      }
  }
}

// For each band that differs from that of another board of the same size, adds the smallest
// rectangle around the cells that do.
internal simd fn Bitboard.find_differences(self, other: Bitboard, edit found: List<Rect>) {
  proved require other.is_size_of(self)
  claim every x: Int, y: Int {
    if is_in_any(old found, x, y) or @holds(x, y) != other.holds(x, y) { is_in_any(found, x, y) }
  }

  for band in 0..@height.ceil_div(band_height) {
    invariant every x: Int, y: Int {
      if is_in_any(old found, x, y)
          or (@holds(x, y) != other.holds(x, y) and y < band * band_height) {
        is_in_any(found, x, y)
      }
    }

    if @bands.differs_at(other.bands, band) {
      found.push(@difference_in(other, band))
    } else {
      prove every column: Int, y: Int {
        if y / band_height == band { @word_at(column, y) == other.word_at(column, y) }
      }
    }
  }
}

// The same, for a band that does differ.
inline fn Bitboard.difference_in(self, other: Bitboard, band: Size) -> Rect {
  proved require other.is_size_of(self)
  claim every x: Int, y: Int {
    if @holds(x, y) != other.holds(x, y) and y / band_height == band { result.holds(x, y) }
  }

  var bounds = no_cells
  for y in band * band_height..min((band + 1) * band_height, @height) {
    (ours, theirs) = (@row(y), other.row(y))
    if bits.are_equal(ours, theirs) { continue }
    for column in 0..ours.size {
      invariant every a: Int, b: Int {
        if @holds(a, b) != other.holds(a, b)
            and (band * band_height <= b < y or (b == y and a < column * 64)) {
          bounds.holds(a, b)
        }
      }

      if ours[column] == theirs[column] { continue }
      strip = Strip.at(column * 64, y, ours[column] ^ theirs[column])
      bounds = bounds.joined(strip.bounds())
    }
  }

  bounds
}
