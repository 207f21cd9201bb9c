// Finds the sites where a building would cut a door off from the square.
//
// A site is harmless if people can walk around its box (ring.stet), and can get out of the box from
// any door that's inside it (bays.stet). Another is ruled out if a door in its bays is shut in. The
// rest are the suspects, and go to the judges.
import cpu/simd512

import ./basin { Basin, BasinFlood }
import ./bays { BayFlood, Place }
import ./bits
import ./block { Block, both, clear_block, count_in, either, is_clear, lanes, rows_in, without }
import ./geometry { Rect }
import ./grid { Grid }
import ./hazards { Hazards }
import ./judges { Judges }
import ./mass { Mass }
import ./patches { PatchMask, each_block_of, word_start_of }
import ./scene { Scene }

// Returns true if any site of a patch has an endpoint in a bay, and perhaps if none has.
internal inline fn may_hold_door(hazards: Hazards, mass: Mass, patch: Rect) -> Bool {
  mass.bays is some(bays) and hazards.endpoints.may_have(bays.bounds.swept_over(patch), true)
}

// The sites at which an endpoint in a bay may have no way out of the box, and those of them where
// it has none.
internal data Stranding { stranded: PatchMask = PatchMask {}, shut_in: PatchMask = PatchMask {} }

// Scratch space.
internal type DoorSearch { bay_flood: BayFlood = BayFlood.new(), places: List<Place> = [] }

internal fn DoorSearch.new() -> DoorSearch { DoorSearch {} }

// Adds to `found` those of a patch's sites at which an endpoint is stranded.
internal simd fn DoorSearch.find_stranded(
  edit self,
  hazards: Hazards,
  edit basin_flood: BasinFlood,
  mass: Mass,
  patch: Rect,
  sites: PatchMask,
  edit found: Stranding,
) {
  simd512.enable()
  bays = mass.bays else return
  x = word_start_of(patch)

  // These are the sites with an endpoint in a bay, and a bit for each row that has one.
  var holding = PatchMask {}, rows: u64 = 0
  each_block_of(patch, row => {
    own = sites.block(row)
    if is_clear(own) { return }
    held = both(own, any_in_box(hazards.endpoints, x, patch.top + row, bays.bounds))
    holding.set_block(row, held)
    rows |= rows_in(held) << row
  })

  if rows == 0 { return }
  match bays.form {
    :narrow(narrow) => {
      @list_places(holding, rows)
      @bay_flood.run(narrow, hazards, x, patch.top, @places, (place, stranded) => {
        found.stranded.words[place.row] |= u64(1) << place.bit
        if stranded is :shut_in { found.shut_in.words[place.row] |= u64(1) << place.bit }
      })
    }
    :wide(basin) => each_block_of(patch, row => {
      // A few sites are quicker to judge than to flood.
      held = holding.block(row)
      (stranded, shut_in) = if count_in(held) * mass.outline.judging_cost < basin.cost() {
        (held, clear_block())
      } else {
        flood_wide_bays(hazards, edit basin_flood, basin, x, patch.top + row, held)
      }

      found.stranded.set_block(row, stranded)
      found.shut_in.set_block(row, shut_in)
    })
    :vast => found.stranded = holding
  }
}

inline fn DoorSearch.list_places(edit self, sites: PatchMask, rows: u64) {
  @places.clear()
  bits.each_set(0, rows, row => {
    bits.each_set(0, sites.words[row], bit => @places.push(Place { row: u8(row), bit: u8(bit) }))
  })
}

// Returns the two parts of a Stranding, for some sites of the block from (x, y).
inline fn flood_wide_bays(
  hazards: Hazards,
  edit flood: BasinFlood,
  basin: Basin,
  x: Int,
  y: Int,
  sites: Block,
) -> (Block, Block) {
  bays = basin.rect.grown(-1)
  flood.start(basin, hazards, x, y, sites)
  stranded = flood.misses(hazards.endpoints, bays, x, y)
  if is_clear(stranded) { return (stranded, stranded) }
  flood.add_cups(basin, stranded)
  (stranded, flood.misses(hazards.endpoints, bays, x, y))
}

// Returns the sites of a scene that would cut a door off. Its block starts at `row` of the patch.
internal inline fn lost_doors(
  edit judges: Judges,
  scene: Scene,
  stranding: Stranding,
  row: Size,
) -> Block {
  stranded = stranding.stranded.block(row)
  unsafe = either(scene.pinched, stranded)
  if is_clear(unsafe) { return unsafe }

  lost = without(stranding.shut_in.block(row), scene.with_square_in(scene.mass.box))
  suspects = without(unsafe, lost)
  if is_clear(suspects) { return lost }
  either(lost, judges.cut_off(scene, :any_door, suspects, stranded))
}

// Returns the sites of the block from (x, y) at which a part of the footprint has a set cell.
inline fn any_in_box(grid: Grid, x: Int, y: Int, box: Rect) -> Block {
  var found = clear_block()
  for column in (box.left >> 6)..=((box.right - 1) >> 6) {
    // From any site, this part of the box is within two words.
    var low = clear_block(), high = clear_block()
    words = grid.column(x + column * 64, y + box.top, box.height() - 1 + lanes)
    for row in 0..box.height() {
      (near, far) = (words.low[row..row + lanes], words.high[row..row + lanes])
      for lane in 0..lanes {
        low[lane] |= near[lane]
        high[lane] |= far[lane]
      }
    }

    left = max(box.left - column * 64, 0)
    width = min(box.right - column * 64, 64) - left
    var covered = 1
    while covered < width {
      shift = min(covered, width - covered)
      for lane in 0..lanes {
        low[lane] |= bits.window(low[lane], high[lane], shift)
        high[lane] |= high[lane] >> shift
      }

      covered += shift
    }

    for lane in 0..lanes { found[lane] |= bits.window(low[lane], high[lane], left) }
  }

  found
}
