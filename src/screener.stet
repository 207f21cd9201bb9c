// Screens a patch of sites, which is to find those where a building would cut a door off from the
// square (lost_doors.stet), or its own way in (lost_ways_in.stet).
import cpu/simd512

import ./basin { BasinFlood }
import ./bitboard { Bitboard }
import ./bits
import ./block { both, clear_block, either, is_clear, lanes, rows_in, without }
import ./entry { Entry }
import ./geometry { Rect, Strip }
import ./hazards { Hazards }
import ./judges { Judges }
import ./lost_doors { DoorSearch, Stranding, lost_doors, may_hold_door }
import ./lost_ways_in { WayInSearch }
import ./mass { Mass }
import ./patches { PatchMask, each_block_of, word_start_of }
import ./ring { broken_rings, may_be_pinched }
import ./scene { Scene }
import ./town { Town }

// Scratch space. The searches share one basin's flood, since that can take much memory.
internal type Screener {
  doors: DoorSearch = DoorSearch.new(),
  ways_in: WayInSearch = WayInSearch.new(),
  flood: BasinFlood = BasinFlood.new(),
}

internal fn Screener.new() -> Screener { Screener {} }

// Adds those of the offered sites in a patch to `blocked`. They have to keep the footprint on the
// map, and to have been sifted if it has an entry. If the judges give up, it may have added some.
internal simd fn Screener.run(
  edit self,
  town: Town,
  hazards: Hazards,
  edit judges: Judges,
  mass: Mass,
  entry: Entry?,
  offered: Bitboard,
  patch: Rect,
  edit blocked: List<Strip>,
) {
  simd512.enable()
  has_traps = may_be_pinched(hazards.open, mass.box, patch)
  has_doors = may_hold_door(hazards, mass, patch)
  if not has_traps and not has_doors and entry is none { return }

  sites = PatchMask.of(offered, patch)
  var stranding = Stranding {}
  if has_doors {
    @doors.find_stranded(hazards, edit @flood, mass, patch, sites, edit stranding)
  }

  each_block_of(patch, row => {
    (own, x, y) = (sites.block(row), word_start_of(patch), patch.top + row)
    if is_clear(own) { return }
    rows = Rect { ..patch, top: y, bottom: min(y + lanes, patch.bottom) }
    pinched = if has_traps and may_be_pinched(hazards.open, mass.box, rows) {
      both(own, broken_rings(hazards.open, mass.box, x, y))
    } else {
      clear_block()
    }

    scene = Scene { town, hazards, mass, x, y, pinched }
    var lost = lost_doors(edit judges, scene, stranding, row)
    if entry is some(ways_in) {
      lost =
        either(lost, @ways_in.run(edit judges, edit @flood, scene, ways_in, without(own, lost)))
    }

    bits.each_set(0, rows_in(lost), lane => blocked.push(Strip.at(x, y + lane, lost[lane])))
  })
}
