// A patch is a rectangle of sites that are screened together, within one column of words.
//
// The sites that touch some rectangles are cut into patches that don't overlap. However many of the
// rectangles a site touches, it's then screened once, as it is in a new survey.
import ./bitboard { Bitboard }
import ./bits
import ./block { Block, clear_block, lanes }
import ./fitting { touching }
import ./geometry { Rect, no_cells }
import ./sites { Sites }

internal const patch_height = 64

// Calls `visit` for each block of a patch's rows, with the number of its first row in the patch.
internal inline fn each_block_of<E>(patch: Rect, visit: fn(Size) fails E) fails E {
  for part in 0..patch.height().ceil_div(lanes) { visit(part * lanes) }
}

// Returns the x of the first site in a patch's words.
internal inline fn word_start_of(patch: Rect) -> Int { patch.left.round_down(64) }

// Some of a patch's sites, with a word for each of its rows.
internal data PatchMask { words: [u64; patch_height] = [0; patch_height] }

// Returns the sites that a board has within a patch.
internal inline fn PatchMask.of(board: Bitboard, patch: Rect) -> PatchMask {
  x = word_start_of(patch)
  columns = bits.between(patch.left - x, patch.right - x)
  var mask = PatchMask {}
  board.each_in_column(x, patch.top, patch.bottom, (row, cells) => {
    mask.words[row] = cells & columns
  })

  mask
}

// Returns the block that starts at a row.
internal inline fn PatchMask.block(self, row: Size) -> Block {
  var block = clear_block()
  for lane, word in @words[row..row + lanes] { block[lane] = word }
  block
}

internal inline fn PatchMask.set_block(edit self, row: Size, block: Block) {
  for lane, edit word in @words[row..row + lanes] { word = block[lane] }
}

// The patches that lie side by side in `bounds`, which starts where a word does. For each shape in
// turn, there's one for each word, and it may be empty.
internal type PatchRow { internal readonly bounds: Rect, patches: List<Rect> }

internal inline fn PatchRow.columns(self) -> Size { @bounds.width().ceil_div(64) }

internal inline fn PatchRow.of_shape(self, shape: Size) -> [Rect] {
  @patches[shape * @columns()..][..@columns()]
}

// A patch is the smallest rectangle around its share of the sites. The rows are in order.
internal fn patches_touching(masks: [Sites], stale: [Rect]) -> List<PatchRow> {
  reaches = stale.map(cells => touching(masks, cells))
  var all = no_cells, rows = List<PatchRow>(), near = List<Rect>()
  for reach in reaches { all = all.joined(reach) }
  for top in all.top..all.bottom by patch_height {
    band = Rect { ..all, top, bottom: top + patch_height }
    var bounds = no_cells
    near.clear()
    for at, reach in reaches {
      if reach.bottom <= band.top or reach.top >= band.bottom { continue }
      bounds = bounds.joined(reach.within(band))
      near.push(stale[at])
    }

    if not near.is_empty() { rows.push(PatchRow.new(masks, near, bounds)) }
  }

  rows
}

fn PatchRow.new(masks: [Sites], stale: [Rect], bounds: Rect) -> PatchRow {
  var row = PatchRow { bounds: Rect { ..bounds, left: word_start_of(bounds) }, patches: [] }
  row.patches.grow_to(masks.size * row.columns(), no_cells)
  for shape, sites in masks {
    for cells in stale {
      own = sites.touching(cells).within(bounds)
      if own.is_empty() { continue }
      for left in own.left.round_down(64)..own.right by 64 {
        at = shape * row.columns() + (left - row.bounds.left) / 64
        row.patches[at] = row.patches[at].joined(own.within(Rect { ..own, left, right: left + 64 }))
      }
    }
  }

  row
}
