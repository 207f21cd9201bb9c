// The masks of one rotation of a footprint.
import ./bitboard { Bitboard, band_height, cell_of, put_word, word_of }
import ./bits
import ./entry { Entry, Sieve }
import ./erosion { Eroder }
import ./footprint { Footprint }
import ./geometry { Coordinate, Rect, Side, Strip }
import ./nearest { Found, Point, Shadows, nearest_set }
import ./town { Town }

internal type Sites {
  internal readonly width: Side,
  internal readonly height: Side,
  internal readonly fitting: Bitboard,
  // It shares the bands of `fitting` in which every site is offered.
  internal readonly offered: Bitboard,
  shadows: Shadows,
  // For each band, the sites that fit but would cut a door or their own way in off.
  withheld_by_band: List<List<Strip>>,
}
  claim @offered.is_size_of(@fitting) and is_part_of(@offered, @fitting)
  claim @shadows.covers(@fitting)

internal spec fn is_part_of(part: Bitboard, whole: Bitboard) -> Bool {
  every x: Int, y: Int {
    if part.holds(x, y) { whole.holds(x, y) }
  }
}

// Returns masks with no sites. `empty` is a clear board of the map's size.
internal fn Sites.new(shape: Footprint, empty: Bitboard) -> Sites {
  proved require every x: Int, y: Int { not empty.holds(x, y) }
  claim result.fitting == empty and result.width == shape.width and result.height == shape.height

  bands = empty.height.ceil_div(band_height)
  Sites {
    width: shape.width,
    height: shape.height,
    fitting: empty,
    offered: empty,
    shadows: Shadows.new(empty),
    withheld_by_band: List.filled_by(bands, _ => List<Strip>()),
  }
}

// Returns the sites that keep the footprint on the map.
internal inline fn Sites.on_map(self) -> Rect {
  Rect.at(0, 0, @fitting.width - @width + 1, @fitting.height - @height + 1)
}

internal spec fn Sites.keeps_on_map(self, x: Int, y: Int) -> Bool {
  0 <= x <= @fitting.width - @width and 0 <= y <= @fitting.height - @height
}

internal spec fn Sites.touches(self, cells: Rect, x: Int, y: Int) -> Bool {
  @keeps_on_map(x, y)
    and cells.left - @width < x < cells.right
    and cells.top - @height < y < cells.bottom
}

// Returns those of them at which the footprint's box has a cell in a rectangle.
internal inline fn Sites.touching(self, cells: Rect) -> Rect {
  claim every x: Int, y: Int { result.holds(x, y) == @touches(cells, x, y) }

  cells.sites_touching(Rect.at(0, 0, @width, @height)).within(@on_map())
}

// Takes the fitting sites of some whole bands, which had none, from one of the eroder's shapes.
internal simd fn Sites.load(edit self, rows: Rect, eroder: Eroder, shape: Size) {
  require rows.top >= 0
    and rows.top % band_height == 0
    and rows.left == 0
    and rows.right == @fitting.width
  proved require @is_clear_from(rows.top)
  claim @is_clear_from(max(rows.top, rows.bottom)) and @fitting.is_size_of(old @fitting)
  claim every x: Int, y: Int {
    @fitting.holds(x, y)
      == if rows.holds(x, y) and @keeps_on_map(x, y) {
        eroder.holds(shape, x, y)
      } else {
        (old @fitting).holds(x, y)
      }
  }

  (sites, stride) = (@on_map().within(rows), @fitting.stride())
  if sites.is_empty() { return }
  for band in sites.top / band_height..sites.bottom.ceil_div(band_height) {
    invariant @fitting.is_size_of(old @fitting)
      and is_part_of(@offered, @fitting)
      and @shadows.covers(@fitting)
    invariant @is_clear_from(min(band * band_height, sites.bottom))
    invariant every x: Int, y: Int {
      @fitting.holds(x, y)
        == if sites.holds(x, y) and y < band * band_height {
          eroder.holds(shape, x, y)
        } else {
          (old @fitting).holds(x, y)
        }
    }

    top = band * band_height
    count = min(band_height, sites.bottom - top)
    eroded = eroder.rows(shape, top, count, stride)
    if not @shadows.cast(top, eroded, stride) { continue }

    prove every column in 0..stride, row in count..band_height {
      word_of(eroded, stride, column, row) == 0
    }

    spec before = @fitting
    @fitting.load_band(top, band_of(eroded, stride, sites.right))

    // The rows below those that were loaded are still clear.
    prove every column: Int, y: Int {
      if y >= top + count { @fitting.word_at(column, y) == 0 }
    }

    // The band has no cell that its new shadow was not cast from, and the other bands are as they
    // were.
    prove every x: Int, y: Int {
      if @fitting.holds(x, y) {
        if y / band_height == band {
          cell_of(eroded, stride, x, y - top)
        } else {
          before.holds(x, y)
        }
      }
    }
  }
}

internal spec fn Sites.is_clear_from(self, top: Int) -> Bool {
  every column: Int, y: Int {
    if y >= top { @fitting.word_at(column, y) == 0 }
  }
}

// Makes a whole band of some rows, without the cells from `right` on.
inline fn band_of(rows: [u64], stride: Size, right: Size) -> List<u64> {
  require rows.size <= band_height * stride
  claim result.size == band_height * stride
  claim every column in 0..stride, row in 0..band_height {
    word_of(result, stride, column, row)
      == word_of(rows, stride, column, row) & bits.between(0, right - column * 64)
  }

  var words = List<u64>()
  words.reserve_exact(band_height * stride)
  words.extend(rows)
  words.grow_to(band_height * stride, 0)

  for column in right / 64..stride {
    invariant every c in 0..stride, r in 0..band_height {
      word_of(words, stride, c, r)
        == if c < column {
          word_of(rows, stride, c, r) & bits.between(0, right - c * 64)
        } else {
          word_of(rows, stride, c, r)
        }
    }

    on_map = bits.between(0, right - column * 64)
    for row in 0..band_height {
      invariant every c in 0..stride, r in 0..band_height {
        word_of(words, stride, c, r)
          == if c < column or (c == column and r < row) {
            word_of(rows, stride, c, r) & bits.between(0, right - c * 64)
          } else {
            word_of(rows, stride, c, r)
          }
      }

      word = words[row * stride + column] & on_map
      put_word(edit words, stride, column, row, word)
    }
  }

  words
}

// Offers every site that fits.
internal fn Sites.offer_all(edit self) { @offered = @fitting }

// Takes the fitting sites in a rectangle from one of the eroder's shapes, and offers just those.
internal fn Sites.reload(edit self, sites: Rect, eroder: Eroder, shape: Size) {
  proved require 0 <= sites.left
    and sites.right <= @fitting.width
    and sites.bottom <= @fitting.height
  claim @fitting.is_size_of(old @fitting)
  claim every x: Int, y: Int {
    @fitting.holds(x, y)
      == if sites.holds(x, y) { eroder.holds(shape, x, y) } else { (old @fitting).holds(x, y) }
  }

  if sites.is_empty() { return }
  for y in sites.top..sites.bottom {
    for column in sites.left >> 6..(sites.right + 63) >> 6 {
      invariant @is_reloaded_before(old @fitting, sites, eroder, shape, column * 64, y)

      x = column * 64
      @reload_word(x, y, eroder.word(shape, x, y), sites.bits_at(x, y))
    }
  }
}

spec fn Sites.is_reloaded_before(
  self,
  was: Bitboard,
  sites: Rect,
  eroder: Eroder,
  shape: Int,
  x: Int,
  y: Int,
) -> Bool {
  @fitting.is_size_of(was) and every a: Int, b: Int {
    @fitting.holds(a, b)
      == if sites.holds(a, b) and (b < y or (b == y and a < x)) {
        eroder.holds(shape, a, b)
      } else {
        was.holds(a, b)
      }
  }
}

// The same, for some of the cells of one word.
inline fn Sites.reload_word(edit self, x: Size, y: Size, word: u64, cells: u64) {
  proved require x % 64 == 0 and x < @fitting.width and y < @fitting.height
  proved require every bit in 0..64 {
    if has_bit(cells, bit) { x + bit < @fitting.width }
  }

  claim @fitting.is_size_of(old @fitting)
  claim every a: Int, b: Int {
    @fitting.holds(a, b)
      == if b == y and has_bit(cells, a - x) {
        has_bit(word, a - x)
      } else {
        (old @fitting).holds(a, b)
      }
  }

  @offered.replace_word(x, y, word, cells)
  @fitting.replace_word(x, y, word, cells)
  @shadows.add(x, y, word)
}

// Stops offering the sites in a rectangle's words that lack a way in even before they're built on.
// That only depends on the cells under the footprint. There may be very many, so they aren't listed
// as withheld, and only `reload` offers them again.
internal simd fn Sites.sift(edit self, sites: Rect, entry: Entry, town: Town) {
  if sites.is_empty() or @offered.count() == 0 { return }
  (first, end) = (sites.left >> 6, sites.right.ceil_div(64))
  var kept = List<u64>(), sieve = Sieve.new(), lost = List<Strip>()
  for y in sites.top..sites.bottom {
    offered = @offered.row(y)[first..end]
    kept.clear()
    kept.extend(offered)
    sieve.run(entry, town, first * 64, y, edit kept)
    for at, word in offered {
      if word != kept[at] { lost.push(Strip.at((first + at) * 64, y, word & ~kept[at])) }
    }

    @offered.fill_strips(lost, false)
    lost.clear()
  }
}

// Stops offering some sites.
internal inline fn Sites.withhold(edit self, strips: [Strip]) {
  @offered.fill_strips(strips, false)
  for strip in strips { @withheld_by_band[strip.y / band_height].push(strip) }
}

internal fn Sites.withheld(self) -> List<Strip> {
  var all = List<Strip>()
  all.reserve_exact(@withheld_by_band.sum(strips => strips.size))
  for strips in @withheld_by_band { all.extend(strips) }
  all
}

// Offers every withheld site in a row of patches that fits. There's a patch for each word of the
// bounds.
internal fn Sites.release(edit self, bounds: Rect, patches: [Rect]) {
  (first, end) = (bounds.top / band_height, bounds.bottom.ceil_div(band_height))
  for edit strips in @withheld_by_band[first..end] {
    invariant @offered.is_size_of(@fitting) and is_part_of(@offered, @fitting)

    for edit strip in strips {
      (x, y) = (Int(strip.x), Int(strip.y))
      patch = patches.get((x - bounds.left) >> 6) else continue
      released = strip.bits & patch.bits_at(x, y)
      if released == 0 { continue }
      strip.bits ^= released
      @offered.fill_strip(Strip.at(x, y, released & @fitting.bits_at(x, y)), true)
    }

    strips.retain(strip => strip.bits != 0)
  }
}

// Returns the offered site that puts the middle of the box nearest to the middle of a cell, if
// that's less than `best`, or else `best`.
internal inline fn Sites.nearest(self, x: Coordinate, y: Coordinate, best: Found) -> Found {
  claim result.improves_on(best, @offered, @point_for(x, y))
  claim every a: Int, b: Int {
    if @offered.holds(a, b) { result.beats(@point_for(x, y), a, b) }
  }

  nearest_set(@offered, @shadows, Point { x: 2 * x + 1 - @width, y: 2 * y + 1 - @height }, best)
}

// Where the box's top left cell would be, if its middle were on the middle of a cell.
internal spec fn Sites.point_for(self, x: Coordinate, y: Coordinate) -> Point {
  Point { x: 2 * x + 1 - @width, y: 2 * y + 1 - @height }
}
