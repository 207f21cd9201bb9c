// A basin is a rectangle of a footprint's cells, of any size, that's flooded whole, as it would be
// with the building there. The flood works on a block of sites at once, with a bit for each.
import cpu/simd512

import ./bits
import ./block { Block, both, clear_block, either, is_clear, lanes, without }
import ./costs { Cost }
import ./footprint { Footprint }
import ./geometry { Cell, Rect, no_cells }
import ./grid { Grid }
import ./hazards { Hazards }
import ./plan { rectangles_of }

// A flood takes 128 bytes for each cell, so there's no basin with more cells than this.
const largest_basin = 1 << 20

// `barriers` has those within `rect`, and `outside` the parts of it beyond the box around them all.
internal type Basin { internal readonly rect: Rect, barriers: List<Rect>, outside: List<Rect> }

// Returns none if the rectangle is too large.
internal fn Basin.new(shape: Footprint, box: Rect, rect: Rect) -> Basin? {
  if rect.size() > largest_basin { return none }
  barriers = rectangles_of(shape.tiles, tile => tile.role.is_barrier()).map(area => area.rect())
  beside = Rect { ..rect, top: box.top, bottom: box.bottom }
  outside = [
    Rect { ..rect, bottom: box.top },
    Rect { ..beside, right: box.left },
    Rect { ..beside, left: box.right },
    Rect { ..rect, top: box.bottom },
  ]

  Basin { rect, barriers: parts_within(barriers, rect), outside: parts_within(outside, rect) }
}

fn parts_within(parts: [Rect], rect: Rect) -> List<Rect> {
  parts.map(part => part.within(rect)).filter(part => not part.is_empty())
}

internal inline fn Basin.cost(self) -> Cost { costs.of_basin(@rect) }

// Scratch space. For each cell in reading order, it has the sites where the flood may go and where
// it has gone, with a clear row at each end. A row is pending if the flood may go further in it.
internal type BasinFlood {
  rect: Rect = no_cells,
  ground: List<Block> = [],
  wet: List<Block> = [],
  is_pending: List<Bool> = [],
}

internal fn BasinFlood.new() -> BasinFlood { BasinFlood {} }

inline fn BasinFlood.index(self, x: Int, y: Int) -> Int {
  (y - @rect.top + 1) * @rect.width() + x - @rect.left
}

// Starts again, at some sites of the block from (x, y). It floods what people could walk to from
// the cells outside the box that no island cups, which only a trap can help to cut off.
internal simd fn BasinFlood.start(
  edit self,
  basin: Basin,
  hazards: Hazards,
  x: Int,
  y: Int,
  sites: Block,
) {
  simd512.enable()
  @rect = basin.rect
  (width, size) = (@rect.width(), @index(@rect.left, @rect.bottom + 1))
  @ground.grow_to(size, clear_block())
  @ground[..width].fill(clear_block())
  @ground[size - width..size].fill(clear_block())
  each_block(hazards.reached, basin.rect, x, y, (cell, reached) => {
    @ground[@index(cell.x, cell.y)] = both(reached, sites)
  })

  for part in basin.barriers {
    for row in part.top..part.bottom {
      @ground[@index(part.left, row)..][..part.width()].fill(clear_block())
    }
  }

  @drain()
  for part in basin.outside {
    each_block(hazards.cupped, part, x, y, (cell, cupped) => @pour(cell, without(sites, cupped)))
  }

  @spread()
}

// Also floods what they could walk to from any other cell outside the box.
internal simd fn BasinFlood.add_cups(edit self, basin: Basin, sites: Block) {
  simd512.enable()
  for part in basin.outside {
    for y in part.top..part.bottom {
      for x in part.left..part.right { @pour(Cell { x, y }, sites) }
    }
  }

  @spread()
}

// Returns the sites of the block from (x, y) at which a grid has a cell that the flood could take,
// and hasn't.
internal simd fn BasinFlood.misses(self, cells: Grid, part: Rect, x: Int, y: Int) -> Block {
  simd512.enable()
  var missed = clear_block()
  each_block(cells, part, x, y, (cell, block) => {
    index = @index(cell.x, cell.y)
    missed = either(missed, both(block, without(@ground[index], @wet[index])))
  })

  missed
}

internal inline fn BasinFlood.wet_at(self, cell: Cell) -> Block { @wet[@index(cell.x, cell.y)] }

// Dries every cell, and keeps the ground.
internal inline fn BasinFlood.drain(edit self) {
  size = @index(@rect.left, @rect.bottom + 1)
  @wet.grow_to(size, clear_block())
  @wet[..size].fill(clear_block())
  @is_pending.clear()
  @is_pending.grow_to(@rect.height() + 2, false)
}

// Wets a cell at some sites, if the flood may go there.
internal inline fn BasinFlood.pour(edit self, cell: Cell, sites: Block) {
  index = @index(cell.x, cell.y)
  fresh = without(both(sites, @ground[index]), @wet[index])
  if is_clear(fresh) { return }
  @wet[index] = either(@wet[index], fresh)
  @is_pending[cell.y - @rect.top + 1] = true
}

// Goes down and up the rows until the flood can go no further.
internal simd fn BasinFlood.spread(edit self) {
  simd512.enable()
  (width, height) = (@rect.width(), @rect.height())
  var is_downward = true
  while @is_pending.has(true) {
    for turn in 0..height {
      row = if is_downward { 1 + turn } else { height - turn }
      if not replace(edit @is_pending[row], false) { continue }
      start = (row - 1) * width
      (up, down) = soak(edit @wet[start..][..3 * width], @ground[start..][..3 * width], width)
      if up { @is_pending[row - 1] = true }
      if down { @is_pending[row + 1] = true }
    }

    is_downward = not is_downward
  }
}

// Floods the middle one of three rows. Returns whether it then leaks upward, and downward.
inline fn soak(edit wet: [Block], ground: [Block], width: Size) -> (Bool, Bool) {
  var last = clear_block(), up = clear_block(), down = clear_block()
  for at in width..2 * width {
    last = both(either(either(last, wet[at]), either(wet[at - width], wet[at + width])), ground[at])
    wet[at] = last
  }

  for at in reverse width..2 * width {
    last = either(wet[at], both(last, ground[at]))
    wet[at] = last
    up = either(up, both(last, without(ground[at - width], wet[at - width])))
    down = either(down, both(last, without(ground[at + width], wet[at + width])))
  }

  (not is_clear(up), not is_clear(down))
}

// Calls `visit` with each cell of a part of the footprint, and those sites of the block from (x, y)
// at which it lies on a set cell of a grid.
inline fn each_block(grid: Grid, part: Rect, x: Int, y: Int, visit: fn(Cell, Block)) {
  for row in part.top..part.bottom {
    for left in part.left..part.right by 64 {
      (low, high) = (grid.block_near(x + left, y + row), grid.block_near(x + left + 64, y + row))
      for shift in 0..min(part.right - left, 64) {
        var block = clear_block()
        for lane in 0..lanes { block[lane] = bits.window(low[lane], high[lane], shift) }
        visit(Cell { x: left + shift, y: row }, block)
      }
    }
  }
}
