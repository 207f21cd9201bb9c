// Finds the sites where a building would cut a door off from the square.
//
// Most sites are settled in bulk, a block at a time. One is harmless if people can walk around its
// box (ring.stet), and can get out of the box from any door that's inside it (bays.stet). The rest
// are the suspects, and walls.stet judges each of those exactly.
import cpu/simd512

import ./bays { BayFlood, Bays, Stranded }
import ./bitboard { Bitboard }
import ./bits
import ./footprint { Shape }
import ./geometry { Rect, Strip }
import ./grid { Block, Grid, is_clear, lanes }
import ./hazards { Hazards }
import ./ring { Ring }
import ./town { Town }
import ./walls { Judge, Outline }

// The solid cells of a turned footprint, in the forms that the tests need. `box` is the smallest
// rectangle around them, and `has_bays` says whether it has other cells too.
internal type Mass { box: Rect, has_bays: Bool, bays: Bays?, ring: Ring, outline: Outline }

// What's known about a town's paths. It holds for any footprint.
internal type Access { hazards: Hazards, flood: BayFlood, judge: Judge }

internal fn Access.new(town: Town) -> Access {
  Access { hazards: Hazards.new(town), flood: BayFlood.new(), judge: Judge.new() }
}

// Catches up with a town whose paths and doors have only changed within these rectangles.
internal fn Access.update(edit self, town: Town, changes: [Rect]) {
  if changes.is_empty() { return }
  @hazards.update(town, changes)
  @judge = Judge.new()
}

// Returns none for a shape with no solid cells, which is in nobody's way.
internal fn Access.mass_of(self, shape: Shape) -> Mass? {
  var box = (try shape.solids.first()).bounds()
  for strip in shape.solids { box = box.joined(strip.bounds()) }
  bay_count = box.size() - shape.solids.sum(strip => strip.bits.count_ones())
  Mass {
    box,
    has_bays: bay_count > 0,
    bays: if bay_count > 0 { Bays.new(shape, box, bay_count, @hazards.open.pitch) } else { none },
    ring: Ring.around(box, @hazards.open.pitch),
    outline: Outline.new(shape, box),
  }
}

// Adds to `blocked` those of the fitting sites in a rectangle that would cut a door off. The sites
// have to be in one column of words, and keep the footprint on the map.
internal simd fn Access.screen(
  edit self,
  mass: Mass,
  fitting: Bitboard,
  sites: Rect,
  edit blocked: List<Strip>,
) {
  simd512.enable()
  boxes = mass.boxes(sites)
  has_traps = @hazards.open.has_any(boxes.grown(1), false)
  has_endpoints = mass.has_bays and @hazards.endpoints.has_any(boxes, true)
  if not has_traps and not has_endpoints { return }

  x = @hazards.open.word_start(sites.left)
  columns = bits.between(sites.left - x, sites.right - x)
  for top in sites.top..sites.bottom by lanes {
    rows = Rect { ..sites, top, bottom: min(top + lanes, sites.bottom) }
    is_near_trap = has_traps and @hazards.open.has_any(mass.boxes(rows).grown(1), false)
    if not is_near_trap and not has_endpoints { continue }

    var fits = [u64(0); lanes]
    fitting.each_strip(Rect { ..rows, left: x }, (_, y, cells) => {
      fits[y - top] = cells & columns
    })

    if is_clear(fits) { continue }

    index = @hazards.open.index(x, top)
    var suspects = [u64(0); lanes], shut_in = [u64(0); lanes]
    if is_near_trap { suspects = mass.ring.broken(@hazards.open, index) }
    if has_endpoints {
      stranded = @stranded(mass, x, top, fits)
      shut_in = stranded.shut_in
      for lane in 0..lanes {
        suspects[lane] = (suspects[lane] | stranded.doubtful[lane]) & ~shut_in[lane]
      }
    }

    for lane in 0..lanes { suspects[lane] &= fits[lane] }
    if is_clear(suspects) and is_clear(shut_in) { continue }
    for lane in 0..lanes {
      var cutting = shut_in[lane]
      bits.each_set(0, suspects[lane], bit => {
        if @judge.cuts_off_door(@hazards, mass.outline, x + bit, top + lane) {
          cutting |= u64(1) << bit
        }
      })

      if cutting != 0 { blocked.push(Strip.at(x, top + lane, cutting)) }
    }
  }
}

// Finds the sites of a block that have an endpoint in a bay, with no sure way out of the box.
inline fn Access.stranded(edit self, mass: Mass, x: Int, top: Int, fits: Block) -> Stranded {
  index = @hazards.open.index(x, top)
  var holding = any_in_box(@hazards.endpoints, index, mass.box)
  for lane in 0..lanes { holding[lane] &= fits[lane] }
  var stranded = Stranded { shut_in: [u64(0); lanes], doubtful: holding }
  if is_clear(holding) { return stranded }

  bays = mass.bays else return stranded
  stranded = @flood.run(bays, @hazards, index, holding)

  // A door that's shut in with the square may still be reached from it.
  square = Rect.at(@hazards.square.x, @hazards.square.y, 1, 1)
  around_square = square.sites_touching(mass.box)
  if around_square.within(Rect.at(x, top, 64, lanes)).is_empty() { return stranded }
  for lane in 0..lanes {
    stranded.doubtful[lane] |= stranded.shut_in[lane] & around_square.bits_at(x, top + lane)
    stranded.shut_in[lane] &= ~stranded.doubtful[lane]
  }

  stranded
}

// Returns the cells that its box has at any of these sites.
inline fn Mass.boxes(self, sites: Rect) -> Rect {
  Rect {
    left: sites.left + @box.left,
    top: sites.top + @box.top,
    right: sites.right + @box.right - 1,
    bottom: sites.bottom + @box.bottom - 1,
  }
}

// Returns the sites of the block at `index` whose box has a set cell.
inline fn any_in_box(grid: Grid, index: Int, box: Rect) -> Block {
  var found = [u64(0); lanes]
  for column in (box.left >> 6)..=((box.right - 1) >> 6) {
    // From any site, this part of the box is within two words.
    var low = [u64(0); lanes], high = [u64(0); lanes]
    for y in box.top..box.bottom {
      near = grid.words[index + column * grid.pitch + y..][..lanes]
      far = grid.words[index + (column + 1) * grid.pitch + y..][..lanes]
      for lane in 0..lanes {
        low[lane] |= near[lane]
        high[lane] |= far[lane]
      }
    }

    left = max(box.left - column * 64, 0)
    width = min(box.right - column * 64, 64) - left
    var covered = 1
    while covered < width {
      shift = min(covered, width - covered)
      for lane in 0..lanes {
        low[lane] |= bits.window(low[lane], high[lane], shift)
        high[lane] |= high[lane] >> shift
      }

      covered += shift
    }

    for lane in 0..lanes { found[lane] |= bits.window(low[lane], high[lane], left) }
  }

  found
}
