// The masks of one rotation of a footprint.
import ./bitboard { Bitboard, band_height }
import ./bits
import ./erosion { Eroder }
import ./footprint { Shape }
import ./geometry { Rect, Side, Strip }
import ./nearest { Found, Point, nearest_set }

internal type Sites {
  width: Side,
  height: Side,
  internal readonly fitting: Bitboard,
  // It shares the bands of `fitting` in which no site would cut a door off.
  internal readonly offered: Bitboard,
  // A row of words for each band, with at least the bits that any of its rows has.
  shadows: List<u64>,
}

// Returns masks with no sites. `empty` is a clear board of the map's size.
internal fn Sites.new(shape: Shape, empty: Bitboard) -> Sites {
  Sites {
    width: shape.width,
    height: shape.height,
    fitting: empty,
    offered: empty,
    shadows: List.filled(empty.height.ceil_div(band_height) * empty.stride(), u64(0)),
  }
}

// Returns the sites that keep the footprint on the map.
internal inline fn Sites.on_map(self) -> Rect {
  Rect.at(0, 0, @fitting.width - @width + 1, @fitting.height - @height + 1)
}

// Takes the fitting sites of some whole bands, which had none, from one of the eroder's shapes.
internal simd fn Sites.load(edit self, rows: Rect, eroder: Eroder, shape: Size) {
  (sites, stride) = (@on_map().within(rows), @fitting.stride())
  if sites.is_empty() { return }
  for top in sites.top..sites.bottom by band_height {
    eroded = eroder.rows(shape, top, min(top + band_height, sites.bottom))
    edit shadow = @shadows[top / band_height * stride..][..stride]
    for start in 0..eroded.size by stride {
      for column, word in eroded[start..][..stride] { shadow[column] |= word }
    }

    if shadow.all(word => word == 0) { continue }

    var words = List<u64>()
    words.reserve_exact(band_height * stride)
    words.extend(eroded)
    words.grow_to(band_height * stride, 0)
    for column in sites.right / 64..stride {
      on_map = bits.between(0, sites.right - column * 64)
      for row in 0..band_height { words[row * stride + column] &= on_map }
    }

    @fitting.load_band(top, words)
  }
}

// Offers every site that fits.
internal fn Sites.offer_all(edit self) { @offered = @fitting }

// Stops offering some sites.
internal inline fn Sites.withhold(edit self, sites: Strip) { @offered.flip(sites) }

// Returns the offered site that puts the middle of the box nearest to the middle of a cell, if
// that's less than `best`, or else `best`.
internal inline fn Sites.nearest(self, x: Int, y: Int, best: Found) -> Found {
  nearest_set(@offered, @shadows, Point { x: 2 * x + 1 - @width, y: 2 * y + 1 - @height }, best)
}
