// Why the passes leave just the sites where a shape fits.
part of erosion

// The 64 bits that start `shift` bits after a word does.
spec fn word_from(words: [u64], at: Int, shift: Int) -> u64 {
  (low, high) = (words.get(at + (shift >> 6)) else 0, words.get(at + (shift >> 6) + 1) else 0)
  if shift & 63 == 0 { low } else { (low >> (shift & 63)) | (high <<% (64 - (shift & 63))) }
}

// Each bit of the first `count` words has been ANDed with the one `shift` further on.
spec fn is_shifted(after: [u64], before: [u64], count: Int, shift: Int) -> Bool {
  opaque
  every at in 0..count * 64 {
    bits.holds(after, at) == (bits.holds(before, at) and bits.holds(before, at + shift))
  }
}

spec fn has_merged_words(
  sites: [u64],
  before: [u64],
  words: [u64],
  shift: Int,
  kept: u64,
  count: Int,
) -> Bool {
  sites.size == before.size and every at in 0..sites.size {
    sites[at]
      == if at < count { (before[at] | kept) & word_from(words, at, shift) } else { before[at] }
  }
}

// Where a cell is in the string of bits. No two rows share a position, so nothing wraps around.
proof fn cell_is_bit(words: [u64], stride: Int, x: Int, y: Int, rows: Int) {
  require 0 <= x < stride * 64, 0 <= y < rows
  claim cell_of(words, stride, x, y) == bits.holds(words, y * stride * 64 + x)
  claim 0 <= y * stride * 64 + x < rows * stride * 64
}

proof fn row_is_cleared(before: [u64], after: [u64], stride: Int, row: Int, left: Int, right: Int) {
  require 0 <= left and right <= stride * 64 and row >= 0
  require every at: Int {
    bits.holds(after, at)
      == (bits.holds(before, at)
        and not (row * stride * 64 + left <= at < row * stride * 64 + right))
  }

  require before.size == after.size and before.size <= 1 << 56
  claim every x: Int, y: Int {
    cell_of(after, stride, x, y)
      == (cell_of(before, stride, x, y) and not (y == row and left <= x < right))
  }

  prove every x: Int, y: Int {
    cell_of(after, stride, x, y)
      == (cell_of(before, stride, x, y) and not (y == row and left <= x < right))
  } by {
    if 0 <= x < stride * 64 and y >= 0 { cell_is_bit(before, stride, x, y, y + 1) }
  }
}

// The cells that meet a demand, before any pass.
spec data Sheet { words: [u64], stride: Int, rows: Int }

spec fn Sheet.has_block(self, x: Int, y: Int, width: Int, height: Int) -> Bool {
  opaque
  every a in x..x + width, b in y..y + height { cell_of(@words, @stride, a, b) }
}

spec fn Sheet.has_room(self, x: Int, y: Int, width: Int, height: Int) -> Bool {
  0 <= x <= @stride * 64 - width and 0 <= y <= @rows - height
}

// A cell is set if the block of this size from there is, wherever that's all on the sheet.
spec fn is_eroded(words: [u64], sheet: Sheet, width: Int, height: Int) -> Bool {
  opaque
  every x in 0..sheet.stride * 64 - width + 1, y in 0..sheet.rows - height + 1 {
    cell_of(words, sheet.stride, x, y) == sheet.has_block(x, y, width, height)
  }
}

spec fn Eroder.is_eroded_by(self, sheet: Sheet, width: Int, height: Int) -> Bool {
  width >= 1
    and height >= 1
    and is_eroded(@across, sheet, width, 1)
    and (height == 1 or is_eroded(@down, sheet, width, height))
}

proof fn erodes_across(before: [u64], after: [u64], sheet: Sheet, width: Int, more: Int) {
  require 1 <= more <= width,
    is_eroded(before, sheet, width, 1),
    is_shifted(after, before, sheet.rows * sheet.stride, more)
  claim is_eroded(after, sheet, width + more, 1)

  prove every x in 0..sheet.stride * 64 - width - more + 1, y in 0..sheet.rows {
    cell_of(after, sheet.stride, x, y) == sheet.has_block(x, y, width + more, 1)
  } by {
    cell_is_bit(after, sheet.stride, x, y, sheet.rows)
    cell_is_bit(before, sheet.stride, x, y, sheet.rows)
    blocks_overlap(sheet, x, y, width, 1, more)
  }
}

proof fn erodes_down(
  before: [u64],
  after: [u64],
  sheet: Sheet,
  width: Int,
  height: Int,
  more: Int,
) {
  require 1 <= more <= height, width >= 1, is_eroded(before, sheet, width, height)
  require is_shifted(
    after,
    before,
    (sheet.rows - height - more + 1) * sheet.stride,
    more * sheet.stride * 64,
  )
  claim is_eroded(after, sheet, width, height + more)

  rows = sheet.rows - height - more + 1
  prove every x in 0..sheet.stride * 64 - width + 1, y in 0..rows {
    cell_of(after, sheet.stride, x, y) == sheet.has_block(x, y, width, height + more)
  } by {
    cell_is_bit(after, sheet.stride, x, y, rows)
    cell_is_bit(before, sheet.stride, x, y + more, sheet.rows)
    prove cell_of(after, sheet.stride, x, y)
      == (cell_of(before, sheet.stride, x, y) and cell_of(before, sheet.stride, x, y + more))
  }
}

// Two blocks that overlap or touch make a larger one.
proof fn blocks_overlap(sheet: Sheet, x: Int, y: Int, width: Int, height: Int, more: Int) {
  claim if 0 <= more <= width {
    sheet.has_block(x, y, width + more, height)
      == (sheet.has_block(x, y, width, height) and sheet.has_block(x + more, y, width, height))
  }

  claim if 0 <= more <= height {
    sheet.has_block(x, y, width, height + more)
      == (sheet.has_block(x, y, width, height) and sheet.has_block(x, y + more, width, height))
  }
}

spec fn Sheet.has_room_for(self, area: Area, x: Int, y: Int, site_rows: Int) -> Bool {
  x >= 0 and 0 <= y < site_rows and @has_room(x + area.x, y + area.y, area.width, area.height)
}

spec fn Sheet.has_area(self, area: Area, x: Int, y: Int) -> Bool {
  @has_block(x + area.x, y + area.y, area.width, area.height)
}

proof fn shift_places_term(
  before: [u64],
  after: [u64],
  size: Int,
  eroded: [u64],
  is_first: Bool,
  area: Area,
  sheet: Sheet,
  site_rows: Int,
) {
  spec stride = sheet.stride

  require site_rows * stride <= size,
    area.x >= 0,
    area.y >= 0,
    is_eroded(eroded, sheet, area.width, area.height)
  require every at in 0..size * 64 {
    bits.holds(after, at)
      == ((is_first or bits.holds(before, at))
        and bits.holds(eroded, at + (area.y * stride * 64 + area.x)))
  }

  claim every x: Int, y: Int {
    if sheet.has_room_for(area, x, y, site_rows) {
      cell_of(after, stride, x, y)
        == ((is_first or cell_of(before, stride, x, y)) and sheet.has_area(area, x, y))
    }
  }

  prove every x: Int, y: Int {
    if sheet.has_room_for(area, x, y, site_rows) {
      cell_of(after, stride, x, y)
        == ((is_first or cell_of(before, stride, x, y)) and sheet.has_area(area, x, y))
    }
  } by {
    cell_is_bit(eroded, stride, x + area.x, y + area.y, sheet.rows)
  }
}

// Whether a site is left to a shape so far. It's counted from the eroder's first cell.
spec fn Eroder.allows(self, shape: Int, x: Int, y: Int) -> Bool {
  not @has_started(shape) or (shape < @sites.size and cell_of(@sites[shape], @stride, x, y))
}

spec fn Eroder.has_started(self, shape: Int) -> Bool {
  0 <= shape < @is_started.size and @is_started[shape]
}

spec fn Eroder.is_laid_out_as(self, other: Eroder) -> Bool {
  @left == other.left
    and @top == other.top
    and @stride == other.stride
    and @sites.size == other.sites.size
    and @is_started.size == other.is_started.size
}

// What `merge` does.
spec fn Eroder.has_merged(self, before: Eroder, term: Term, sheet: Sheet, site_rows: Int) -> Bool {
  @is_laid_out_as(before)
    and (every shape: Int {
      @has_started(shape) == (before.has_started(shape) or shape == term.shape)
    })
    and every shape: Int, x: Int, y: Int {
      if shape != term.shape {
        @allows(shape, x, y) == before.allows(shape, x, y)
      } else {
        not sheet.has_room_for(term.area, x, y, site_rows)
          or @allows(shape, x, y)
            == (before.allows(shape, x, y) and sheet.has_area(term.area, x, y))
      }
    }
}

// Each term is within its shape's box.
spec fn are_inside(terms: [Term], shapes: [Footprint]) -> Bool {
  every term in terms {
    term.shape < shapes.size
      and 0 <= term.area.x <= shapes[term.shape].width - term.area.width
      and 0 <= term.area.y <= shapes[term.shape].height - term.area.height
  }
}

proof fn terms_are_inside(plan: Plan, stage: Stage) {
  require plan.stages.has(stage)
  claim are_in_order(stage.terms) and are_inside(stage.terms, plan.shapes)
}

spec fn Sheet.has_terms(self, terms: [Term], shape: Int, x: Int, y: Int) -> Bool {
  every term in terms { term.shape != shape or @has_area(term.area, x, y) }
}

// What `apply` does.
spec fn Eroder.has_applied(
  self,
  before: Eroder,
  terms: [Term],
  shapes: [Footprint],
  sheet: Sheet,
  site_rows: Int,
) -> Bool {
  @is_laid_out_as(before)
    and (every shape: Int {
      if before.has_started(shape) { @has_started(shape) }
    })
    and (every term in terms { @has_started(term.shape) })
    and every shape: Int, x: Int, y: Int {
      if 0 <= shape < shapes.size
          and y < site_rows
          and sheet.has_room(x, y, shapes[shape].width, shapes[shape].height) {
        @allows(shape, x, y) == (before.allows(shape, x, y) and sheet.has_terms(terms, shape, x, y))
      }
    }
}

proof fn term_is_applied(
  first: Eroder,
  before: Eroder,
  after: Eroder,
  terms: [Term],
  done: Int,
  shapes: [Footprint],
  sheet: Sheet,
  site_rows: Int,
) {
  require 0 <= done < terms.size, are_inside(terms, shapes)
  require before.has_applied(first, terms[..done], shapes, sheet, site_rows),
    after.has_merged(before, terms[done], sheet, site_rows)
  claim after.has_applied(first, terms[..done + 1], shapes, sheet, site_rows)
}

// What `load` does.
spec fn is_loaded(words: [u64], stride: Int, demand: Demand, town: Town, cells: Rect) -> Bool {
  every x: Int, y: Int {
    if 0 <= x < cells.right - cells.left and 0 <= y < cells.bottom - cells.top {
      cell_of(words, stride, x, y) == meets(town, demand, cells.left + x, cells.top + y)
    }
  }
}

spec fn meets(town: Town, demand: Demand, x: Int, y: Int) -> Bool {
  (not demand.needs.land or town.holds(:land, x, y))
    and (not demand.needs.water or town.holds(:water, x, y))
    and (not demand.needs.level or town.holds(:level, x, y))
    and (not demand.needs.road or town.holds(:road, x, y))
    and (demand.allows_building or not town.holds(:built, x, y))
    and not (demand.is_barrier and town.holds(:door, x, y))
    and not (demand.is_barrier and town.square.holds(x, y))
}

spec fn Eroder.is_set_up(self, plan: Plan, cells: Rect) -> Bool {
  @left == cells.left
    and @top == cells.top
    and @stride == (cells.right - cells.left + 63) / 64
    and @is_started.size == plan.shape_count
    and plan.shape_count <= @sites.size
}

// The cells are all that any shape lies on at these sites.
spec fn are_under(cells: Rect, sites: Rect, plan: Plan, town: Town) -> Bool {
  plan.map.left == 0
    and plan.map.top == 0
    and plan.map.right == town.width
    and plan.map.bottom == town.height
    and 0 <= cells.left <= sites.left
    and 0 <= cells.top
    and cells.top == sites.top
    and cells.right == min(sites.right + plan.width - 1, town.width)
    and cells.bottom == min(sites.bottom + plan.height - 1, town.height)
}

// Each of the tiles that has this demand has what it needs.
spec fn fits_demand(town: Town, tiles: [Tile], demand: Demand, x: Int, y: Int) -> Bool {
  opaque
  every tile in tiles {
    if demand.is_of(tile) { town.suits(tile, x + tile.x, y + tile.y) }
  }
}

spec fn fits_stages(town: Town, tiles: [Tile], stages: [Stage], x: Int, y: Int) -> Bool {
  every stage in stages { fits_demand(town, tiles, stage.demand, x, y) }
}

spec fn Eroder.has_done(
  self,
  stages: [Stage],
  shapes: [Footprint],
  town: Town,
  sites: Rect,
) -> Bool {
  (every stage in stages, term in stage.terms { @has_started(term.shape) })
    and every shape: Int, x: Int, y: Int {
      if is_on_map(shapes, town, sites, shape, x, y) {
        @allows(shape, x - @left, y - @top) == fits_stages(town, shapes[shape].tiles, stages, x, y)
      }
    }
}

// A shape's terms are on the sheet just if their tiles have what they need.
proof fn terms_match_tiles(
  sheet: Sheet,
  stage: Stage,
  plan: Plan,
  town: Town,
  cells: Rect,
  shape: Int,
  x: Int,
  y: Int,
) {
  require plan.stages.has(stage),
    0 <= shape < plan.shapes.size,
    has_room(plan.map, plan.shapes[shape])
  require is_loaded(sheet.words, sheet.stride, stage.demand, town, cells)
  require 0 <= cells.left <= x, x + plan.shapes[shape].width <= cells.right <= town.width
  require 0 <= cells.top <= y, y + plan.shapes[shape].height <= cells.bottom <= town.height
  claim sheet.has_terms(stage.terms, shape, x - cells.left, y - cells.top)
    == fits_demand(town, plan.shapes[shape].tiles, stage.demand, x, y)

  (footprint, across, down) = (plan.shapes[shape], x - cells.left, y - cells.top)
  unfold stage.is_cut_from(plan.shapes, plan.map)
  prove every tile in footprint.tiles {
    if stage.demand.is_of(tile) {
      cell_of(sheet.words, sheet.stride, across + tile.x, down + tile.y)
        == town.suits(tile, x + tile.x, y + tile.y)
    }
  }

  if fits_demand(town, footprint.tiles, stage.demand, x, y) {
    prove every term in stage.terms {
      if term.shape == shape { sheet.has_area(term.area, across, down) }
    } by {
      part_is_on_sheet(sheet, term.area, footprint, stage.demand, across, down)
    }
  } else {
    prove every term in stage.terms, tile in footprint.tiles {
      if sheet.has_area(term.area, across, down) and term.area.holds(tile.x, tile.y) {
        cell_of(sheet.words, sheet.stride, across + tile.x, down + tile.y)
      }
    }
  }
}

proof fn part_is_on_sheet(
  sheet: Sheet,
  area: Area,
  shape: Footprint,
  demand: Demand,
  x: Int,
  y: Int,
) {
  require is_part(area, shape, demand)
  require every tile in shape.tiles {
    if demand.is_of(tile) { cell_of(sheet.words, sheet.stride, x + tile.x, y + tile.y) }
  }

  claim sheet.has_area(area, x, y)

  prove every a in x + area.x..x + area.x + area.width, b in y + area.y..y + area.y + area.height {
    cell_of(sheet.words, sheet.stride, a, b)
  } by {
    prove area.holds(a - x, b - y)
  }
}

proof fn stage_is_done(
  before: Eroder,
  loaded: Eroder,
  after: Eroder,
  plan: Plan,
  done: Int,
  town: Town,
  sites: Rect,
  cells: Rect,
) {
  spec sheet = Sheet { words: loaded.across, stride: loaded.stride, rows: cells.bottom - cells.top }

  require 0 <= done < plan.stages.size,
    before.is_set_up(plan, cells),
    are_under(cells, sites, plan, town)
  require before.has_done(plan.stages[..done], plan.shapes, town, sites)
  require loaded.is_laid_out_as(before),
    loaded.sites == before.sites,
    loaded.is_started == before.is_started
  require is_loaded(loaded.across, loaded.stride, plan.stages[done].demand, town, cells)
  require after.has_applied(
    loaded,
    plan.stages[done].terms,
    plan.shapes,
    sheet,
    sites.bottom - sites.top,
  )

  claim after.has_done(plan.stages[..done + 1], plan.shapes, town, sites)

  prove every shape: Int, x: Int, y: Int {
    if is_on_map(plan.shapes, town, sites, shape, x, y) {
      after.allows(shape, x - cells.left, y - cells.top)
        == fits_stages(town, plan.shapes[shape].tiles, plan.stages[..done + 1], x, y)
    }
  } by {
    terms_match_tiles(sheet, plan.stages[done], plan, town, cells, shape, x, y)
  }
}

spec fn Eroder.is_empty(self, shape: Int, size: Int) -> Bool {
  @has_started(shape)
    and shape < @sites.size
    and size <= @sites[shape].size
    and every at in 0..size { @sites[shape][at] == 0 }
}

proof fn none_can_fit(
  eroder: Eroder,
  plan: Plan,
  done: Int,
  town: Town,
  sites: Rect,
  cells: Rect,
  size: Int,
) {
  require 0 <= done <= plan.stages.size,
    eroder.is_set_up(plan, cells),
    are_under(cells, sites, plan, town)
  require eroder.has_done(plan.stages[..done], plan.shapes, town, sites),
    (sites.bottom - sites.top) * eroder.stride <= size
  require every shape in 0..plan.shape_count { eroder.is_empty(shape, size) }
  claim eroder.has_fits(plan.shapes, town, sites)

  prove every shape: Int, x: Int, y: Int {
    if is_on_map(plan.shapes, town, sites, shape, x, y) {
      not eroder.holds(shape, x, y) and not town.fits(plan.shapes[shape].tiles, x, y)
    }
  }
}

proof fn all_stages_are_done(eroder: Eroder, plan: Plan, town: Town, sites: Rect, cells: Rect) {
  require eroder.is_set_up(plan, cells),
    are_under(cells, sites, plan, town),
    eroder.has_done(plan.stages, plan.shapes, town, sites)
  claim eroder.has_fits(plan.shapes, town, sites)

  prove every shape: Int, x: Int, y: Int {
    if is_on_map(plan.shapes, town, sites, shape, x, y) {
      eroder.holds(shape, x, y) == town.fits(plan.shapes[shape].tiles, x, y)
    }
  } by {
    footprint = plan.shapes[shape]
    prove every tile in footprint.tiles {
      any stage in plan.stages { stage.demand.is_of(tile) }
    }

    prove every stage in plan.stages {
      if stage.demand.is_of(footprint.tiles[0]) { eroder.has_started(shape) }
    } by {
      unfold stage.is_cut_from(plan.shapes, plan.map)
    }

    prove fits_stages(town, footprint.tiles, plan.stages, x, y) == town.fits(footprint.tiles, x, y)
  }
}
