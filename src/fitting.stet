// Keeps the masks of the sites that fit, for each of a design's shapes.
import ./bitboard { Bitboard, band_height }
import ./design { Design }
import ./erosion { Eroder }
import ./footprint { Footprint, box_is_tight }
import ./geometry { Rect, is_in_any, no_cells }
import ./sites { Sites }
import ./town { Layer, Town }

// The map is eroded about this many rows at a time, so that they stay in the cache for all of their
// passes.
const erosion_height = 32

// There are masks of the town's size for each shape.
internal spec fn are_for(masks: [Sites], shapes: [Footprint], town: Town) -> Bool {
  masks.size == shapes.size and every index, sites in masks {
    sites.width == shapes[index].width
      and sites.height == shapes[index].height
      and sites.fitting.width == town.width
      and sites.fitting.height == town.height
  }
}

// They have just the sites where their shapes fit.
internal spec fn are_exact(masks: [Sites], shapes: [Footprint], town: Town) -> Bool {
  are_for(masks, shapes, town) and every index: Int, x: Int, y: Int {
    if 0 <= index < masks.size {
      masks[index].fitting.holds(x, y) == town.fits(shapes[index].tiles, x, y)
    }
  }
}

// Makes new masks, which offer every site that fits.
internal fn fit_everywhere(
  edit masks: List<Sites>,
  design: Design,
  town: Town,
  edit eroder: Eroder,
) {
  claim are_exact(masks, design.shapes, town)

  masks.clear()
  empty = Bitboard.new(town.width, town.height)
  for index, shape in design.shapes {
    invariant are_for(masks, design.shapes[..index], town)
      and every sites in masks { sites.fitting == empty }

    masks.push(Sites.new(shape, empty))
  }

  proof fits_are_on_map(design.shapes, town)
  step = erosion_step(design)
  var top = 0
  while top < town.height {
    invariant top >= 0 and top % band_height == 0 and are_for(masks, design.shapes, town)

    rows = Rect.at(0, top, town.width, step).within(town.rect())
    eroder.erode(design.plan, town, rows)
    for index, edit sites in masks {
      invariant are_for(masks, design.shapes, town)
      invariant every at, each in masks {
        is_exact_above(each, design.shapes[at], town, if at < index { top + step } else { top })
      }

      sites.load(rows, eroder, index)
      prove is_exact_above(sites, design.shapes[index], town, top + step)
    }

    top += step
  }

  for edit sites in masks { sites.offer_all() }
}

spec fn is_exact_above(sites: Sites, shape: Footprint, town: Town, bottom: Int) -> Bool {
  sites.is_clear_from(bottom) and every x: Int, y: Int {
    sites.fitting.holds(x, y) == (y < bottom and town.fits(shape.tiles, x, y))
  }
}

// Catches up with a town that has only changed within some rectangles. It offers all the sites that
// touch one and fit.
internal fn refit(
  edit masks: [Sites],
  design: Design,
  before: ProofOnly<Town>,
  town: Town,
  changes: [Rect],
  edit eroder: Eroder,
) {
  proved require are_exact(masks, design.shapes, before) and differs_within(before, town, changes)
  claim are_exact(masks, design.shapes, town)

  proof others_fit_as_before(masks, design.shapes, before, town, changes)
  for done, cells in changes {
    invariant every index: Int, x: Int, y: Int {
      if 0 <= index < masks.size
          and masks[index].fitting.holds(x, y) != town.fits(design.shapes[index].tiles, x, y) {
        any later in done..changes.size { masks[index].touches(changes[later], x, y) }
      }
    }

    fit(edit masks, design, town, cells, edit eroder)
  }
}

internal spec fn differs_within(before: Town, after: Town, changes: [Rect]) -> Bool {
  before.width == after.width
    and before.height == after.height
    and before.square == after.square
    and every layer: Layer, x: Int, y: Int {
      if before.holds(layer, x, y) != after.holds(layer, x, y) { is_in_any(changes, x, y) }
    }
}

// The same, for one rectangle.
inline fn fit(edit masks: [Sites], design: Design, town: Town, cells: Rect, edit eroder: Eroder) {
  proved require are_for(masks, design.shapes, town)
  claim are_for(masks, design.shapes, town)
  claim every index in 0..masks.size {
    is_refit_above(masks[index], (old masks)[index], design.shapes[index], town, cells, town.height)
  }

  all = touching(masks, cells)
  if all.is_empty() { return }
  step = erosion_step(design)
  var top = all.top
  while top < all.bottom {
    rows = Rect { ..all, top, bottom: min(top + step, all.bottom) }
    eroder.erode(design.plan, town, rows)
    for index, edit sites in masks {
      invariant are_for(masks, design.shapes, town)
      invariant every at, each in masks {
        is_refit_above(
          each,
          (old masks)[at],
          design.shapes[at],
          town,
          cells,
          if at < index { top + step } else { top },
        )
      }

      sites.reload(sites.touching(cells).within(rows), eroder, index)
      prove is_refit_above(sites, (old masks)[index], design.shapes[index], town, cells, top + step)
    }

    top += step
  }
}

spec fn is_refit_above(
  sites: Sites,
  before: Sites,
  shape: Footprint,
  town: Town,
  cells: Rect,
  bottom: Int,
) -> Bool {
  every x: Int, y: Int {
    sites.fitting.holds(x, y)
      == if before.touches(cells, x, y) and y < bottom {
        town.fits(shape.tiles, x, y)
      } else {
        before.fitting.holds(x, y)
      }
  }
}

// The passes also cover the rows that the footprint reaches below, so a tall one takes more rows.
fn erosion_step(design: Design) -> Int {
  claim result > 0 and result % band_height == 0

  max(erosion_height, design.plan.height).round_up(band_height)
}

// Returns a rectangle around the sites that touch this one, in any rotation.
internal fn touching(masks: [Sites], cells: Rect) -> Rect {
  claim every index: Int, x: Int, y: Int {
    if 0 <= index < masks.size and masks[index].touches(cells, x, y) { result.holds(x, y) }
  }

  var all = no_cells
  for sites in masks { all = all.joined(sites.touching(cells)) }
  all
}

// Where a shape fits, all of its box is on the map.
internal proof fn fits_are_on_map(shapes: [Footprint], town: Town) {
  claim every index: Int, x: Int, y: Int {
    if 0 <= index < shapes.size and town.fits(shapes[index].tiles, x, y) {
      0 <= x <= town.width - shapes[index].width and 0 <= y <= town.height - shapes[index].height
    }
  }
}

proof fn others_fit_as_before(
  masks: [Sites],
  shapes: [Footprint],
  before: Town,
  after: Town,
  changes: [Rect],
) {
  require are_for(masks, shapes, before), differs_within(before, after, changes)
  claim every index: Int, x: Int, y: Int {
    if 0 <= index < masks.size
        and before.fits(shapes[index].tiles, x, y) != after.fits(shapes[index].tiles, x, y) {
      any at in 0..changes.size { masks[index].touches(changes[at], x, y) }
    }
  } by {
    fits_are_on_map(shapes, before)
    fits_are_on_map(shapes, after)
    prove every tile in shapes[index].tiles { not is_in_any(changes, x + tile.x, y + tile.y) }
  }
}
