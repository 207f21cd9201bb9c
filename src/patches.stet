// A patch is a rectangle of sites that are screened together, within one column of words.
//
// The sites that touch some rectangles are cut into patches that don't overlap. However many of the
// rectangles a site touches, it's then screened once, as it is in a new survey.
import ./bays { Place }
import ./block { Block, clear_block, lanes, rows_in }
import ./fitting { touching }
import ./geometry { Rect, no_cells }
import ./sites { Sites }

internal const patch_height = 64

// Some of a patch's sites. `rows` has a bit for each row with a site.
internal type PatchMask {
  internal blocks: [Block; patch_height / lanes] = [clear_block(); patch_height / lanes],
  internal rows: u64 = 0,
}

internal inline fn PatchMask.row(self, row: Size) -> u64 { @blocks[row / lanes][row % lanes] }

internal inline fn PatchMask.add(edit self, place: Place) {
  @blocks[place.row / lanes][place.row % lanes] |= u64(1) << place.bit
  @rows |= u64(1) << place.row
}

// Sets a block to those of some sites that fit.
internal inline fn PatchMask.set(edit self, part: Size, sites: Block, fits: Block) {
  var block = clear_block()
  for lane in 0..lanes { block[lane] = sites[lane] & fits[lane] }
  @blocks[part] = block
  @rows |= rows_in(block) << (part * lanes)
}

// The patches that lie side by side in `bounds`, which starts where a word does. For each shape in
// turn, there's one for each word, and it may be empty.
internal type PatchRow { internal readonly bounds: Rect, patches: List<Rect> }

internal inline fn PatchRow.columns(self) -> Size { @bounds.width().ceil_div(64) }

internal inline fn PatchRow.of_shape(self, shape: Size) -> [Rect] {
  @patches[shape * @columns()..][..@columns()]
}

// A patch is the smallest rectangle around its share of the sites. The rows are in order.
internal fn patches_touching(masks: [Sites], stale: [Rect]) -> List<PatchRow> {
  reaches = stale.map(cells => touching(masks, cells))
  var all = no_cells, rows = List<PatchRow>(), near = List<Rect>()
  for reach in reaches { all = all.joined(reach) }
  for top in all.top..all.bottom by patch_height {
    band = Rect { ..all, top, bottom: top + patch_height }
    var bounds = no_cells
    near.clear()
    for at, reach in reaches {
      if reach.bottom <= band.top or reach.top >= band.bottom { continue }
      bounds = bounds.joined(reach.within(band))
      near.push(stale[at])
    }

    if not near.is_empty() { rows.push(PatchRow.new(masks, near, bounds)) }
  }

  rows
}

fn PatchRow.new(masks: [Sites], stale: [Rect], bounds: Rect) -> PatchRow {
  var row = PatchRow { bounds: Rect { ..bounds, left: bounds.left.round_down(64) }, patches: [] }
  row.patches.grow_to(masks.size * row.columns(), no_cells)
  for shape, sites in masks {
    for cells in stale {
      own = sites.touching(cells).within(bounds)
      if own.is_empty() { continue }
      for left in own.left.round_down(64)..own.right by 64 {
        at = shape * row.columns() + (left - row.bounds.left) / 64
        row.patches[at] = row.patches[at].joined(own.within(Rect { ..own, left, right: left + 64 }))
      }
    }
  }

  row
}
