// The ring is the loop of cells just outside the box around a building. If its open cells form one
// unbroken stretch, then any walk through the box can follow the ring instead. Otherwise the site
// is *pinched*.
import ./bits
import ./block { Block, clear_block, lanes }
import ./geometry { Rect }
import ./grid { Grid }

// Returns true if any of some sites has a cell that isn't open in its box or its ring, and perhaps
// if none has.
internal inline fn may_be_pinched(open: Grid, box: Rect, sites: Rect) -> Bool {
  open.may_have(box.grown(1).swept_over(sites), false)
}

// Follows the ring at a block of sites. `once` and `twice` have those where that many stretches
// have begun.
type Walk { previous: Block, once: Block, twice: Block }

// Tests the block of sites that starts at (x, y). A site's bit is set if the ring there has more
// than one stretch of open cells.
internal inline fn broken_rings(open: Grid, box: Rect, x: Int, y: Int) -> Block {
  Rect { left, top, right, bottom } = box.moved(x, y)
  rows = box.height() + 1 + lanes
  (west, east) = (open.column(left - 1, top - 1, rows), open.column(right, top - 1, rows))
  var walk = Walk { previous: west.block(0), once: clear_block(), twice: clear_block() }
  walk.along(open, left, right, top - 1, false)
  for row in 0..=rows - lanes { walk.step(east.block(row)) }
  walk.along(open, left, right, bottom, true)
  for row in reverse 0..=rows - lanes { walk.step(west.block(row)) }
  walk.twice
}

// Walks over the cells `left..right` of a row.
inline fn Walk.along(edit self, open: Grid, left: Int, right: Int, y: Int, is_backward: Bool) {
  words = (right - left).ceil_div(64)
  for turn in 0..words {
    x = left + 64 * if is_backward { words - 1 - turn } else { turn }
    count = min(right - x, 64)
    low = open.column(x, y, lanes).block(0)
    high = open.column(min(x + 64, open.rect.right - 1), y, lanes).block(0)
    for at in 0..count {
      shift = if is_backward { count - 1 - at } else { at }
      var here = clear_block()
      for lane in 0..lanes { here[lane] = bits.window(low[lane], high[lane], shift) }
      @step(here)
    }
  }
}

inline fn Walk.step(edit self, here: Block) {
  for lane in 0..lanes {
    stretch_begins = here[lane] & ~@previous[lane]
    @twice[lane] |= @once[lane] & stretch_begins
    @once[lane] |= stretch_begins
  }

  @previous = here
}
