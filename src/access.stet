// Finds the sites where a building would cut a door off from the square.
//
// Most sites are settled in bulk, a block at a time. One is harmless if people can walk around its
// box (ring.stet), and can get out of the box from any door that's inside it (bays.stet). The rest
// are the suspects, and walls.stet judges each of those exactly.
import cpu/simd512

import ./bays { BayFlood, Bays, Place, bay_bounds }
import ./bitboard { Bitboard }
import ./bits
import ./footprint { Shape }
import ./geometry { Cell, Rect, Strip }
import ./grid { Block, Grid, is_clear, lanes, rows_in }
import ./hazards { Hazards }
import ./ring { broken_rings }
import ./town { Town }
import ./walls { Judge, Outline }

// The most rows of sites that are screened together.
internal const tile_height = 64

// A word for each row of a tile.
type Tile = [Block; tile_height / lanes]

// The solid cells of a turned footprint, in the forms that the tests need. `box` is the smallest
// rectangle around them, and `bay_bounds` that around the box's other cells.
internal type Mass { box: Rect, bay_bounds: Rect?, bays: Bays?, outline: Outline }

// Returns none for a shape with no solid cells, which is in nobody's way.
internal fn Mass.new(shape: Shape) -> Mass? {
  var box = (try shape.solids.first()).bounds()
  for strip in shape.solids { box = box.joined(strip.bounds()) }
  bounds = bay_bounds(shape, box)
  Mass {
    box,
    bay_bounds: bounds,
    bays: if bounds is some(rect) { Bays.new(shape, box, rect) } else { none },
    outline: Outline.new(shape, box),
  }
}

// What's known about a town's paths. It holds for any footprint.
internal type Access { hazards: Hazards, flood: BayFlood, judge: Judge, places: List<Place> }

internal fn Access.new(town: Town) -> Access {
  Access { hazards: Hazards.new(town), flood: BayFlood.new(), judge: Judge.new(), places: [] }
}

// Catches up with a town whose paths and doors have only changed within these rectangles.
internal fn Access.update(edit self, town: Town, changes: [Rect]) {
  if changes.is_empty() { return }
  @hazards.update(town, changes)
  @judge = Judge.new()
}

// Adds to `blocked` those of the fitting sites in a rectangle that would cut a door off. The sites
// have to be in one column of words, and keep the footprint on the map.
internal simd fn Access.screen(
  edit self,
  mass: Mass,
  fitting: Bitboard,
  sites: Rect,
  edit blocked: List<Strip>,
) {
  simd512.enable()
  has_traps = @hazards.open.may_have(mass.box.grown(1).swept_over(sites), false)
  bay_box = mass.bay_bounds else mass.box
  has_endpoints =
    mass.bay_bounds is not none and @hazards.endpoints.may_have(bay_box.swept_over(sites), true)
  if not has_traps and not has_endpoints { return }

  (x, y) = (@hazards.open.word_start(sites.left), sites.top)
  columns = bits.between(sites.left - x, sites.right - x)
  var fits: Tile = [[u64(0); lanes]; tile_height / lanes], suspects = copy fits, shut_in = copy fits
  fitting.each_in_column(x, sites.top, sites.bottom, (row, cells) => {
    fits[row / lanes][row % lanes] = cells & columns
  })

  // `rows` has a bit for each row with a suspect, or a site that shuts a door in.
  var rows: u64 = 0
  @places.clear()
  for part in 0..sites.height().ceil_div(lanes) {
    if is_clear(fits[part]) { continue }
    top = y + part * lanes
    here = Rect { ..sites, top, bottom: min(top + lanes, sites.bottom) }
    if has_traps and @hazards.open.may_have(mass.box.grown(1).swept_over(here), false) {
      broken = broken_rings(@hazards.open, mass.box, x, top)
      for lane in 0..lanes { suspects[part][lane] = broken[lane] & fits[part][lane] }
      rows |= rows_in(suspects[part]) << (part * lanes)
    }

    if not has_endpoints { continue }
    var holding = any_in_box(@hazards.endpoints, @hazards.endpoints.index(x, top), bay_box)
    for lane in 0..lanes { holding[lane] &= fits[part][lane] }
    if mass.bays is none {
      for lane in 0..lanes { suspects[part][lane] |= holding[lane] }
      rows |= rows_in(holding) << (part * lanes)
      continue
    }

    bits.each_set(0, rows_in(holding), lane => {
      row = u8(part * lanes + lane)
      bits.each_set(0, holding[lane], bit => @places.push(Place { row, bit: u8(bit) }))
    })
  }

  if not @places.is_empty() and mass.bays is some(bays) {
    // A door that's shut in with the square may still be reached from it.
    around_square = Rect.at(@hazards.square.x, @hazards.square.y, 1, 1).sites_touching(mass.box)
    @flood.run(bays, @hazards, x, y, @places, (place, stranded) => {
      has_square = around_square.has(Cell { x: x + place.bit, y: y + place.row })
      edit found = if stranded is :shut_in and not has_square { shut_in } else { suspects }
      found[place.row / lanes][place.row % lanes] |= u64(1) << place.bit
      rows |= u64(1) << place.row
    })
  }

  bits.each_set(0, rows, row => {
    var cutting = shut_in[row / lanes][row % lanes]
    bits.each_set(0, suspects[row / lanes][row % lanes] & ~cutting, bit => {
      if @judge.cuts_off_door(@hazards, mass.outline, x + bit, y + row) { cutting |= u64(1) << bit }
    })

    if cutting != 0 { blocked.push(Strip.at(x, y + row, cutting)) }
  })
}

// Returns the sites of the block at `index` whose box has a set cell.
inline fn any_in_box(grid: Grid, index: Int, box: Rect) -> Block {
  var found = [u64(0); lanes]
  for column in (box.left >> 6)..=((box.right - 1) >> 6) {
    // From any site, this part of the box is within two words.
    var low = [u64(0); lanes], high = [u64(0); lanes]
    for y in box.top..box.bottom {
      near = grid.words[index + column * grid.pitch + y..][..lanes]
      far = grid.words[index + (column + 1) * grid.pitch + y..][..lanes]
      for lane in 0..lanes {
        low[lane] |= near[lane]
        high[lane] |= far[lane]
      }
    }

    left = max(box.left - column * 64, 0)
    width = min(box.right - column * 64, 64) - left
    var covered = 1
    while covered < width {
      shift = min(covered, width - covered)
      for lane in 0..lanes {
        low[lane] |= bits.window(low[lane], high[lane], shift)
        high[lane] |= high[lane] >> shift
      }

      covered += shift
    }

    for lane in 0..lanes { found[lane] |= bits.window(low[lane], high[lane], left) }
  }

  found
}
