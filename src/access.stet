// Finds the sites where a building would cut a door off from the square, or its own way in.
//
// Most sites are settled in bulk. One is harmless if people can walk around its
// box (ring.stet), and can get out of the box from any door that's inside it (bays.stet). The rest
// are the suspects, and walls.stet judges each of those exactly. In the same way, a doorway is safe
// if people can walk around the box, and can get from the doorway to open ground (approach.stet).
// Wide bays, and many doorways, are settled by a flood of the whole box (basin.stet).
import cpu/simd512

import ./basin { BasinFlood }
import ./bitboard { Bitboard }
import ./bits
import ./block { is_clear, lanes, rows_in }
import ./costs { Budget, OverBudget }
import ./entry { Entry }
import ./geometry { Rect, Strip }
import ./hazards { Hazards }
import ./judges { Judges }
import ./lost_doors { DoorSearch, Stranding, losing_doors, may_hold_door }
import ./lost_ways_in { Scene, WayInSearch }
import ./mass { Mass }
import ./patches { PatchMask, each_block_of, word_start_of }
import ./ring { may_be_pinched, pinched_sites }
import ./town { Town }

// What's known about a town's paths. It holds for any footprint.
internal type Access {
  hazards: Hazards,
  judges: Judges = Judges {},
  // The rest is scratch space.
  door_search: DoorSearch = DoorSearch.new(),
  way_in_search: WayInSearch = WayInSearch.new(),
  basin_flood: BasinFlood = BasinFlood.new(),
}

internal fn Access.new(town: Town) -> Access { Access { hazards: Hazards.new(town) } }

// Catches up with a town whose paths and doors have only changed within these rectangles.
internal fn Access.update(edit self, town: Town, changes: [Rect]) {
  if changes.is_empty() { return }

  @hazards.update(town, changes, Budget.for_hazards(town.rect())) catch OverBudget(_) {
    self = Access.new(town)
    return
  }

  @judges.forget()
  @judges.set_budgets(Budget.for_judge(town.rect()))
}

// An update never takes back a trap or a cup, so all the trees of a bank that was once out of reach
// stay traps, and any number of sites may be suspects for no reason. So the judges give up once
// they've cost about as much as starting again will, and then this does that and the work anew.
inline fn Access.renewing(
  edit self,
  town: Town,
  edit blocked: List<Strip>,
  work: fn(edit Access, edit List<Strip>) fails OverBudget,
) {
  start = blocked.size
  loop {
    work(edit self, edit blocked) catch OverBudget(_) {
      self = Access.new(town)
      blocked.truncate(start)
      continue
    }

    return
  }
}

// Adds to `blocked` those of the fitting sites in a rectangle that would cut a door off. The sites
// have to be within a patch, and keep the footprint on the map. `town` is the one that it last saw.
internal fn Access.screen(
  edit self,
  mass: Mass,
  town: Town,
  fitting: Bitboard,
  sites: Rect,
  edit blocked: List<Strip>,
) {
  @renewing(town, edit blocked, (edit access, edit found) => {
    access.find_lost_doors(mass, fitting, sites, edit found)
  })
}

simd fn Access.find_lost_doors(
  edit self,
  mass: Mass,
  fitting: Bitboard,
  patch: Rect,
  edit blocked: List<Strip>,
) {
  simd512.enable()
  has_traps = may_be_pinched(@hazards.open, mass.box, patch)
  has_doors = may_hold_door(@hazards, mass, patch)
  if not has_traps and not has_doors { return }

  sites = PatchMask.of(fitting, patch)
  pinched = if has_traps {
    pinched_sites(@hazards.open, mass.box, patch, sites)
  } else {
    PatchMask {}
  }

  var stranding = Stranding {}
  if has_doors {
    @door_search.run(@hazards, edit @basin_flood, mass, patch, sites, edit stranding)
  }

  each_block_of(patch, row => {
    lost = losing_doors(@hazards, edit @judges, mass, patch, row, pinched, stranding)
    (x, y) = (word_start_of(patch), patch.top + row)
    bits.each_set(0, rows_in(lost), lane => blocked.push(Strip.at(x, y + lane, lost[lane])))
  })
}

// Adds to `blocked` those of the offered sites in a rectangle at which the building would cut off
// its own way in. The sites have to be within a patch, and to have been sifted.
internal fn Access.screen_entry(
  edit self,
  mass: Mass,
  entry: Entry,
  town: Town,
  offered: Bitboard,
  sites: Rect,
  edit blocked: List<Strip>,
) {
  @renewing(town, edit blocked, (edit access, edit found) => {
    access.find_lost_ways_in(mass, entry, town, offered, sites, edit found)
  })
}

simd fn Access.find_lost_ways_in(
  edit self,
  mass: Mass,
  entry: Entry,
  town: Town,
  offered: Bitboard,
  sites: Rect,
  edit blocked: List<Strip>,
) {
  simd512.enable()
  (x, mask) = (word_start_of(sites), PatchMask.of(offered, sites))
  pinched = if may_be_pinched(@hazards.open, mass.box, sites) {
    pinched_sites(@hazards.open, mass.box, sites, mask)
  } else {
    PatchMask {}
  }

  for part in 0..sites.height().ceil_div(lanes) {
    (all, y) = (mask.block(part * lanes), sites.top + part * lanes)
    if is_clear(all) { continue }
    scene = Scene { town, hazards: @hazards, mass, x, y, pinched: pinched.block(part * lanes) }
    shut = @way_in_search.run(edit @judges, edit @basin_flood, scene, entry, all)
    bits.each_set(0, rows_in(shut), row => blocked.push(Strip.at(x, y + row, shut[row])))
  }
}
