// Finds the sites where a building would cut a door off from the square.
//
// Most sites are cleared in bulk, a block at a time: people can walk around the building's box, and
// no walk has to start or end inside it. The rest are the suspects, and walls.stet judges each of
// those exactly.
import cpu/simd512

import ./bitboard { Bitboard }
import ./bits
import ./footprint { Shape }
import ./geometry { Cell, Rect, Strip }
import ./grid { Block, Grid, is_clear, lanes }
import ./hazards { Hazards }
import ./ring { Ring }
import ./town { Town }
import ./walls { Outline, Trial, Walls }

// The solid cells of a turned footprint, in the forms that the tests need. `box` is the smallest
// rectangle around them, and `has_gaps` says whether it has other cells too.
internal type Mass { box: Rect, has_gaps: Bool, ring: Ring, outline: Outline }

// What's known about a town's paths. It holds for any footprint.
internal type Access { hazards: Hazards, walls: Walls, trial: Trial, board: Bitboard }

internal fn Access.new(town: Town) -> Access {
  square = Cell { x: town.square.x, y: town.square.y }
  walls = Walls.new(town.reached, town.reachable_doors(), square)
  Access { hazards: Hazards.new(town), trial: Trial.new(walls), walls, board: town.reached }
}

// Returns none for a shape with no solid cells, which is in nobody's way.
internal fn Access.mass_of(self, shape: Shape) -> Mass? {
  var box = (try shape.solids.first()).bounds()
  for strip in shape.solids { box = box.joined(strip.bounds()) }
  Mass {
    box,
    has_gaps: shape.solids.sum(strip => strip.bits.count_ones()) < box.width() * box.height(),
    ring: Ring.around(box, @hazards.open.pitch),
    outline: Outline.new(shape, @board.pitch()),
  }
}

// Adds to `blocked` those of the fitting sites in a rectangle that would cut a door off. The sites
// have to be in one column of words, and keep the footprint on the map.
internal simd fn Access.screen(
  edit self,
  mass: Mass,
  fitting: Bitboard,
  sites: Rect,
  edit blocked: List<Strip>,
) {
  simd512.enable()
  boxes = mass.boxes(sites)
  has_traps = @hazards.open.has_any(boxes.grown(1), false)
  has_endpoints = mass.has_gaps and @hazards.endpoints.has_any(boxes, true)
  if not has_traps and not has_endpoints { return }

  x = @hazards.open.word_start(sites.left)
  columns = bits.between(sites.left - x, sites.right - x)
  for top in sites.top..sites.bottom by lanes {
    rows = Rect { ..sites, top, bottom: min(top + lanes, sites.bottom) }
    is_near_trap = has_traps and @hazards.open.has_any(mass.boxes(rows).grown(1), false)
    if not is_near_trap and not has_endpoints { continue }

    var fits = [u64(0); lanes]
    fitting.each_strip(Rect { ..rows, left: x }, (_, y, cells) => {
      fits[y - top] = cells & columns
    })

    if is_clear(fits) { continue }

    index = @hazards.open.index(x, top)
    var suspects = [u64(0); lanes]
    if is_near_trap { suspects = mass.ring.broken(@hazards.open, index) }
    if has_endpoints {
      holding = any_in_box(@hazards.endpoints, index, mass.box)
      for lane in 0..lanes { suspects[lane] |= holding[lane] }
    }

    for lane in 0..lanes {
      var cutting: u64 = 0
      bits.each_set(0, suspects[lane] & fits[lane], bit => {
        if @trial.cuts_off_door(@walls, mass.outline, @board.position(x + bit, top + lane)) {
          cutting |= u64(1) << bit
        }
      })

      if cutting != 0 { blocked.push(Strip.at(x, top + lane, cutting)) }
    }
  }
}

// Returns the cells that its box has at any of these sites.
inline fn Mass.boxes(self, sites: Rect) -> Rect {
  Rect {
    left: sites.left + @box.left,
    top: sites.top + @box.top,
    right: sites.right + @box.right - 1,
    bottom: sites.bottom + @box.bottom - 1,
  }
}

// Returns the sites of the block at `index` whose box has a set cell.
inline fn any_in_box(grid: Grid, index: Int, box: Rect) -> Block {
  var found = [u64(0); lanes]
  for column in (box.left >> 6)..=((box.right - 1) >> 6) {
    // From any site, this part of the box is within two words.
    var low = [u64(0); lanes], high = [u64(0); lanes]
    for y in box.top..box.bottom {
      near = grid.words[index + column * grid.pitch + y..][..lanes]
      far = grid.words[index + (column + 1) * grid.pitch + y..][..lanes]
      for lane in 0..lanes {
        low[lane] |= near[lane]
        high[lane] |= far[lane]
      }
    }

    left = max(box.left - column * 64, 0)
    width = min(box.right - column * 64, 64) - left
    var covered = 1
    while covered < width {
      shift = min(covered, width - covered)
      for lane in 0..lanes {
        low[lane] |= bits.window(low[lane], high[lane], shift)
        high[lane] |= high[lane] >> shift
      }

      covered += shift
    }

    for lane in 0..lanes { found[lane] |= bits.window(low[lane], high[lane], left) }
  }

  found
}
