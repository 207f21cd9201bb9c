// Finds every place where a shape lies wholly on a bitboard's set cells, or wholly off them.
//
// A board that's ANDed with itself, shifted by n, turns "the next n cells are set" into "the next
// 2n are". So a rectangle takes about log2(width) + log2(height) passes, and a shape is cut into
// rectangles. The passes don't know where rows end: the caller starts with only those sites that
// keep the shape on the map, and the bits that wrapped around land on the others.
import ./bitboard { Bitboard }
import ./bits
import ./footprint { Tile }
import ./geometry { Area, Rows }

// Covers the chosen tiles with rectangles, each a stack of equal runs. The tiles have to be in
// reading order.
internal fn rectangles_of(tiles: [Tile], is_chosen: fn(Tile) -> Bool) -> List<Area> {
  var rectangles = List<Area>(), latest = Map<(Int, Int), Size>()
  for run in runs_of(tiles, is_chosen) {
    columns: (Int, Int) = (run.x, run.width)
    if latest.get(columns) is some(index)
        and rectangles[index].y + rectangles[index].height == run.y {
      rectangles[index].height += 1
    } else {
      latest[columns] = rectangles.size
      rectangles.push(run)
    }
  }

  rectangles
}

// Joins the chosen tiles that are side by side into areas of one row.
internal fn runs_of(tiles: [Tile], is_chosen: fn(Tile) -> Bool) -> List<Area> {
  var runs = List<Area>()
  for tile in tiles {
    if not is_chosen(tile) { continue }
    if runs.last() is some(run) and run.y == tile.y and run.x + run.width == tile.x {
      runs[runs.size - 1].width += 1
    } else {
      runs.push(Area { x: tile.x, y: tile.y })
    }
  }

  runs
}

// Whether a shape has to lie on a board's set cells or on its clear ones.
internal type Wanted = set | clear

// Scratch space. Each pass reads one list and writes the other, so that it can be vectorized.
internal type Eroder { front: List<u64> = [], back: List<u64> = [], shifts: List<Size> = [] }

internal fn Eroder.new() -> Eroder { Eroder {} }

// `sites` has the words of `rows`. This clears each site at which some cell of the shape isn't as
// wanted. The shape mustn't reach below the map from any of those rows.
internal simd fn Eroder.erode(
  edit self,
  edit sites: [u64],
  rows: Rows,
  shape: [Area],
  board: Bitboard,
  wanted: Wanted,
) {
  flip = if wanted is :set { 0 } else { bits.all_ones }
  for rectangle in shape {
    @shifts.clear()
    add_doublings(edit @shifts, rectangle.width, 1)
    add_doublings(edit @shifts, rectangle.height, board.pitch())

    // Each pass reads further than it writes, so the first has to cover the most words.
    var size = sites.size + @shifts.sum(overhang)
    @front.grow_to(size, 0)
    @back.grow_to(size, 0)
    corner = board.position(rectangle.x, rows.top + rectangle.y)
    copy_shifted(edit @front[..size], board.words, corner, flip)
    for shift in @shifts {
      size -= overhang(shift)
      and_shifted(edit @back[..size], @front, shift)
      swap(edit @front, edit @back)
    }

    for index, word in @front[..sites.size] { sites[index] &= word }
  }
}

// Adds the shifts that stretch one cell to `length` cells, each `step` bits from the last.
fn add_doublings(edit shifts: List<Size>, length: Size, step: Size) {
  var covered = 1
  while covered < length {
    more = min(covered, length - covered)
    shifts.push(more * step)
    covered += more
  }
}

// The number of words that a shifted read needs beyond those that it fills.
fn overhang(shift: Size) -> Size { (shift >> 6) + 1 }

inline fn copy_shifted(edit out: [u64], words: [u64], shift: Size, flip: u64) {
  (low, high) = (words[shift >> 6..][..out.size], words[overhang(shift)..][..out.size])
  for index in 0..out.size {
    out[index] = bits.window(low[index], high[index], shift & 63) ^ flip
  }
}

inline fn and_shifted(edit out: [u64], words: [u64], shift: Size) {
  here = words[..out.size]
  (low, high) = (words[shift >> 6..][..out.size], words[overhang(shift)..][..out.size])
  for index in 0..out.size {
    out[index] = here[index] & bits.window(low[index], high[index], shift & 63)
  }
}
