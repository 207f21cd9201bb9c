// The masks of one rotation of a footprint.
import ./bitboard { Bitboard, band_height, put_word, word_of }
import ./bits
import ./erosion { Eroder }
import ./footprint { Footprint }
import ./geometry { Coordinate, Rect, Side, Strip }
import ./nearest { Found, Point, Shadows, nearest_set }

internal type Sites {
  width: Side,
  height: Side,
  internal readonly fitting: Bitboard,
  // It shares the bands of `fitting` in which no site would cut a door off.
  internal readonly offered: Bitboard,
  shadows: Shadows,
  // For each band, the sites that fit but would cut a door off. Strips start where words do.
  withheld_by_band: List<List<Strip>>,
}
  claim @offered.is_size_of(@fitting) and is_part_of(@offered, @fitting)
  claim @shadows.covers(@fitting)

internal spec fn is_part_of(part: Bitboard, whole: Bitboard) -> Bool {
  every x: Int, y: Int {
    if part.holds(x, y) { whole.holds(x, y) }
  }
}

// Returns masks with no sites. `empty` is a clear board of the map's size.
internal fn Sites.new(shape: Footprint, empty: Bitboard) -> Sites {
  proved require every x: Int, y: Int { not empty.holds(x, y) }
  claim result.fitting == empty

  bands = empty.height.ceil_div(band_height)
  Sites {
    width: shape.width,
    height: shape.height,
    fitting: empty,
    offered: empty,
    shadows: Shadows.new(empty),
    withheld_by_band: List.filled_by(bands, _ => List<Strip>()),
  }
}

// Returns the sites that keep the footprint on the map.
internal inline fn Sites.on_map(self) -> Rect {
  Rect.at(0, 0, @fitting.width - @width + 1, @fitting.height - @height + 1)
}

// Returns those of them at which the footprint's box has a cell in a rectangle.
internal inline fn Sites.touching(self, cells: Rect) -> Rect {
  cells.sites_touching(Rect.at(0, 0, @width, @height)).within(@on_map())
}

// Takes the fitting sites of some whole bands, which had none, from one of the eroder's shapes.
internal simd fn Sites.load(edit self, rows: Rect, eroder: Eroder, shape: Size) {
  require rows.top >= 0 and rows.top % band_height == 0
  proved require @is_clear_from(rows.top)
  claim @is_clear_from(max(rows.top, rows.bottom))

  (sites, stride) = (@on_map().within(rows), @fitting.stride())
  if sites.is_empty() { return }
  for band in sites.top / band_height..sites.bottom.ceil_div(band_height) {
    invariant @fitting.is_size_of(old @fitting)
      and is_part_of(@offered, @fitting)
      and @shadows.covers(@fitting)
    invariant @is_clear_from(min(band * band_height, sites.bottom))

    top = band * band_height
    count = min(band_height, sites.bottom - top)
    eroded = eroder.rows(shape, top, count, stride)
    if not @shadows.cast(top, eroded, stride) { continue }

    prove every column in 0..stride, row in count..band_height {
      word_of(eroded, stride, column, row) == 0
    }

    @fitting.load_band(top, band_of(eroded, stride, sites.right))
  }
}

internal spec fn Sites.is_clear_from(self, top: Int) -> Bool {
  every column: Int, y: Int {
    if y >= top { @fitting.word_at(column, y) == 0 }
  }
}

// Makes a whole band of some rows, without the cells from `right` on.
inline fn band_of(rows: [u64], stride: Size, right: Size) -> List<u64> {
  require rows.size <= band_height * stride
  claim result.size == band_height * stride
  claim every column in 0..stride, row in 0..band_height {
    word_of(result, stride, column, row)
      == word_of(rows, stride, column, row) & bits.between(0, right - column * 64)
  }

  var words = List<u64>()
  words.reserve_exact(band_height * stride)
  words.extend(rows)
  words.grow_to(band_height * stride, 0)
  prove every c in 0..stride, r in 0..band_height {
    word_of(words, stride, c, r) == word_of(rows, stride, c, r)
  }

  for column in right / 64..stride {
    invariant words.size == band_height * stride
    invariant every c in 0..stride, r in 0..band_height {
      word_of(words, stride, c, r)
        == if c < column {
          word_of(rows, stride, c, r) & bits.between(0, right - c * 64)
        } else {
          word_of(rows, stride, c, r)
        }
    }

    on_map = bits.between(0, right - column * 64)
    for row in 0..band_height {
      invariant words.size == band_height * stride
      invariant every c in 0..stride, r in 0..band_height {
        word_of(words, stride, c, r)
          == if c < column or (c == column and r < row) {
            word_of(rows, stride, c, r) & bits.between(0, right - c * 64)
          } else {
            word_of(rows, stride, c, r)
          }
      }

      word = words[row * stride + column] & on_map
      put_word(edit words, stride, column, row, word)
    }
  }

  words
}

// Offers every site that fits.
internal fn Sites.offer_all(edit self) { @offered = @fitting }

// Takes the fitting sites in a rectangle from one of the eroder's shapes, and offers just those.
internal fn Sites.reload(edit self, sites: Rect, eroder: Eroder, shape: Size) {
  if sites.is_empty() { return }
  @offered.replace(sites, (x, y) => eroder.word(shape, x, y))
  @fitting.replace(sites, (x, y) => eroder.word(shape, x, y))
  cover(edit @shadows, @fitting, sites)
}

// Makes the shadows cover a board that has only changed in a rectangle.
inline fn cover(edit shadows: Shadows, board: Bitboard, rect: Rect) {
  proved require rect.right <= board.width
  proved require every x: Int, y: Int {
    if board.holds(x, y) and not rect.holds(x, y) { shadows.holds(x, y) }
  }

  claim shadows.covers(board)

  for y in rect.top..rect.bottom {
    invariant every a: Int, b: Int {
      if board.holds(a, b) and not (rect.holds(a, b) and b >= y) { shadows.holds(a, b) }
    }

    for column in rect.left >> 6..(rect.right + 63) >> 6 {
      invariant every a: Int, b: Int {
        if board.holds(a, b)
            and not (rect.holds(a, b) and (b > y or (b == y and a >> 6 >= column))) {
          shadows.holds(a, b)
        }
      }

      shadows.add(column * 64, y, board.word(column * 64, y))
    }
  }
}

// Stops offering some sites. The strip has to start where a word does.
internal inline fn Sites.withhold(edit self, sites: Strip) {
  @offered.fill_strip(sites, false)
  @withheld_by_band[sites.y / band_height].push(sites)
}

internal fn Sites.withheld(self) -> List<Strip> {
  var all = List<Strip>()
  all.reserve_exact(@withheld_by_band.sum(strips => strips.size))
  for strips in @withheld_by_band { all.extend(strips) }
  all
}

// Offers every site in a rectangle that fits.
internal fn Sites.release(edit self, sites: Rect) {
  if sites.is_empty() { return }
  (first, end) = (sites.top / band_height, sites.bottom.ceil_div(band_height))
  for edit strips in @withheld_by_band[first..end] {
    invariant @offered.is_size_of(@fitting) and is_part_of(@offered, @fitting)

    for edit strip in strips {
      invariant @offered.is_size_of(@fitting) and is_part_of(@offered, @fitting)

      (x, y) = (Int(strip.x), Int(strip.y))
      released = strip.bits & sites.bits_at(x, y)
      if released == 0 { continue }
      strip.bits ^= released
      @offered.fill_strip(Strip.at(x, y, released & @fitting.bits_at(x, y)), true)
    }

    strips.retain(strip => strip.bits != 0)
  }
}

// Returns the offered site that puts the middle of the box nearest to the middle of a cell, if
// that's less than `best`, or else `best`.
internal inline fn Sites.nearest(self, x: Coordinate, y: Coordinate, best: Found) -> Found {
  claim result.improves_on(best, @offered, @point_for(x, y))
  claim every a: Int, b: Int {
    if @offered.holds(a, b) { result.beats(@point_for(x, y), a, b) }
  }

  nearest_set(@offered, @shadows, Point { x: 2 * x + 1 - @width, y: 2 * y + 1 - @height }, best)
}

// Where the box's top left cell would be, if its middle were on the middle of a cell.
internal spec fn Sites.point_for(self, x: Coordinate, y: Coordinate) -> Point {
  Point { x: 2 * x + 1 - @width, y: 2 * y + 1 - @height }
}
