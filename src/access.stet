// Finds the sites where a building would cut a door off from the square, or its own way in.
//
// Most sites are settled in bulk. One is harmless if people can walk around its
// box (ring.stet), and can get out of the box from any door that's inside it (bays.stet). The rest
// are the suspects, and walls.stet judges each of those exactly. In the same way, a doorway is safe
// if people can walk around the box, and can get from the doorway to open ground (approach.stet).
// Wide bays, and many doorways, are settled by a flood of the whole box (basin.stet).
import cpu/simd512

import ./approach { ApproachFlood }
import ./basin { Basin, BasinFlood }
import ./bitboard { Bitboard }
import ./bits
import ./block { Block, both, clear_block, either, is_clear, lanes, rows_in, without }
import ./costs { Budget, Cost, OverBudget }
import ./entry { Doorway, Entry }
import ./geometry { Rect, Strip }
import ./hazards { Hazards }
import ./judges { Judges }
import ./lost_doors { DoorSearch, Stranding, losing_doors, may_hold_door }
import ./mass { Mass }
import ./patches { PatchMask, each_block_of, word_start_of }
import ./ring { may_be_pinched, pinched_sites }
import ./town { Town }

// What's known about a town's paths. It holds for any footprint.
internal type Access {
  hazards: Hazards,
  judges: Judges = Judges {},
  // The rest is scratch space.
  door_search: DoorSearch = DoorSearch.new(),
  approach_flood: ApproachFlood = ApproachFlood.new(),
  basin_flood: BasinFlood = BasinFlood.new(),
  leads: List<Lead> = [],
}

internal fn Access.new(town: Town) -> Access { Access { hazards: Hazards.new(town) } }

// Catches up with a town whose paths and doors have only changed within these rectangles.
internal fn Access.update(edit self, town: Town, changes: [Rect]) {
  if changes.is_empty() { return }

  @hazards.update(town, changes, Budget.for_hazards(town.rect())) catch OverBudget(_) {
    self = Access.new(town)
    return
  }

  @judges.forget()
  @judges.set_budgets(Budget.for_judge(town.rect()))
}

// An update never takes back a trap or a cup, so all the trees of a bank that was once out of reach
// stay traps, and any number of sites may be suspects for no reason. So the judges give up once
// they've cost about as much as starting again will, and then this does that and the work anew.
inline fn Access.renewing(
  edit self,
  town: Town,
  edit blocked: List<Strip>,
  work: fn(edit Access, edit List<Strip>) fails OverBudget,
) {
  start = blocked.size
  loop {
    work(edit self, edit blocked) catch OverBudget(_) {
      self = Access.new(town)
      blocked.truncate(start)
      continue
    }

    return
  }
}

// Adds to `blocked` those of the fitting sites in a rectangle that would cut a door off. The sites
// have to be within a patch, and keep the footprint on the map. `town` is the one that it last saw.
internal fn Access.screen(
  edit self,
  mass: Mass,
  town: Town,
  fitting: Bitboard,
  sites: Rect,
  edit blocked: List<Strip>,
) {
  @renewing(town, edit blocked, (edit access, edit found) => {
    access.find_lost_doors(mass, fitting, sites, edit found)
  })
}

simd fn Access.find_lost_doors(
  edit self,
  mass: Mass,
  fitting: Bitboard,
  patch: Rect,
  edit blocked: List<Strip>,
) {
  simd512.enable()
  has_traps = may_be_pinched(@hazards.open, mass.box, patch)
  has_doors = may_hold_door(@hazards, mass, patch)
  if not has_traps and not has_doors { return }

  sites = PatchMask.of(fitting, patch)
  pinched = if has_traps {
    pinched_sites(@hazards.open, mass.box, patch, sites)
  } else {
    PatchMask {}
  }

  var stranding = Stranding {}
  if has_doors {
    @door_search.run(@hazards, edit @basin_flood, mass, patch, sites, edit stranding)
  }

  each_block_of(patch, row => {
    lost = losing_doors(@hazards, edit @judges, mass, patch, row, pinched, stranding)
    (x, y) = (word_start_of(patch), patch.top + row)
    bits.each_set(0, rows_in(lost), lane => blocked.push(Strip.at(x, y + lane, lost[lane])))
  })
}

// Adds to `blocked` those of the offered sites in a rectangle at which the building would cut off
// its own way in. The sites have to be within a patch, and to have been sifted.
internal fn Access.screen_entry(
  edit self,
  mass: Mass,
  entry: Entry,
  town: Town,
  offered: Bitboard,
  sites: Rect,
  edit blocked: List<Strip>,
) {
  @renewing(town, edit blocked, (edit access, edit found) => {
    access.find_lost_ways_in(mass, entry, town, offered, sites, edit found)
  })
}

simd fn Access.find_lost_ways_in(
  edit self,
  mass: Mass,
  entry: Entry,
  town: Town,
  offered: Bitboard,
  sites: Rect,
  edit blocked: List<Strip>,
) {
  simd512.enable()
  (x, mask) = (word_start_of(sites), PatchMask.of(offered, sites))
  pinched = if may_be_pinched(@hazards.open, mass.box, sites) {
    pinched_sites(@hazards.open, mass.box, sites, mask)
  } else {
    PatchMask {}
  }

  for part in 0..sites.height().ceil_div(lanes) {
    (all, y) = (mask.block(part * lanes), sites.top + part * lanes)
    if is_clear(all) { continue }
    candidates = Candidates { x, y, sites: all, pinched: pinched.block(part * lanes) }
    open = @search(mass, entry, :closed_entrance, town, candidates)
    wanting = if entry.possible_doors.is_empty() {
      clear_block()
    } else {
      @search(mass, entry, :serving_door, town, Candidates { ..candidates, sites: open })
    }

    shut = either(without(all, open), wanting)
    bits.each_set(0, rows_in(shut), row => blocked.push(Strip.at(x, y + row, shut[row])))
  }
}

// Some sites of the block from (x, y). `pinched` has those with a broken ring.
data Candidates { x: Int, y: Int, sites: Block, pinched: Block }

// One doorway of either kind settles a site: an entrance that the building cuts off, or a possible
// door that serves.
type Sought = closed_entrance | serving_door

// Returns the sites at which no doorway is as sought. The first few usually settle them all, so
// they're tried one at a time, until that has cost as much as trying the rest together would.
inline fn Access.search(
  edit self,
  mass: Mass,
  entry: Entry,
  sought: Sought,
  town: Town,
  candidates: Candidates,
) -> Block {
  doorways = if sought is :closed_entrance { entry.entrances[..] } else { entry.possible_doors[..] }
  var rest = candidates, spent = 0
  for at, doorway in doorways {
    if is_clear(rest.sites) { break }
    if entry.basin is some(basin)
        and (doorway.approach is none
          or (at < doorways.size - 1 and spent > basin.cost() + costs.of_doorways(doorways.size))) {
      return @search_together(mass, basin, doorways[at..], sought, town, rest)
    }

    usable = if sought is :closed_entrance {
      rest.sites
    } else {
      usable_at(doorway, town, rest, rest.sites)
    }

    spent += costs.of_doorways(1)
    if is_clear(usable) { continue }
    open = @reaching(mass, doorway, Candidates { ..rest, sites: usable }, edit spent)
    rest.sites = if sought is :closed_entrance { open } else { without(rest.sites, open) }
  }

  rest.sites
}

inline fn usable_at(door: Doorway, town: Town, candidates: Candidates, sites: Block) -> Block {
  var usable = copy sites
  bits.each_set(0, rows_in(sites), row => {
    door.keep_usable(town, candidates.x, candidates.y + row, edit usable[row..row + 1])
  })

  usable
}

// Of some sites at which a doorway can be reached now, returns those where it still could with the
// building there. It adds the cost of finding out to `spent`.
inline fn Access.reaching(
  edit self,
  mass: Mass,
  doorway: Doorway,
  candidates: Candidates,
  edit spent: Cost,
) -> Block {
  Candidates { x, y, sites, pinched } = candidates
  approach = doorway.approach else panic("only a doorway with an approach is tried by itself")
  outcome = @approach_flood.run(approach, @hazards, x, y, sites)

  // The square may be shut in too, with the doorway or without it.
  doubtful =
    either(outcome.doubtful, both(sites, @hazards.sites_with_square(approach.bounds, x, y)))
  judged = either(doubtful, both(outcome.escaped, pinched))
  if is_clear(judged) {
    spent += outcome.cost
    return outcome.escaped
  }

  spent += outcome.cost + judged.sum(row => row.count_ones()) * mass.outline.judging_cost()
  lost = @judges.cut_off(@hazards, mass.outline, :doorway(doorway.cell()), x, y, judged, doubtful)
  without(either(outcome.escaped, judged), lost)
}

// The sites at which a doorway still has to be judged, and those where it leads to open ground.
data Lead { unsettled: Block, escaped: Block }

// The same as `search`, by one flood that comes in from outside the box.
simd fn Access.search_together(
  edit self,
  mass: Mass,
  basin: Basin,
  doorways: [Doorway],
  sought: Sought,
  town: Town,
  candidates: Candidates,
) -> Block {
  simd512.enable()
  Candidates { x, y, sites, pinched } = candidates
  with_square = @hazards.sites_with_square(mass.box, x, y)
  @basin_flood.start(basin, @hazards, x, y, sites)
  @leads.clear()
  var rest = copy sites
  for doorway in doorways {
    escaped = without(@basin_flood.wet_at(doorway.cell()), with_square)
    safe = without(both(rest, escaped), pinched)
    @leads.push(Lead { unsettled: without(rest, safe), escaped })
    if sought is :serving_door {
      rest = without(rest, usable_at(doorway, town, candidates, safe))
    }
  }

  if is_clear(rest) { return rest }

  // A doorway that's still dry is shut in, though the square may be with it.
  @basin_flood.add_cups(basin, rest)
  for at, doorway in doorways {
    possible = both(rest, either(@basin_flood.wet_at(doorway.cell()), with_square))
    if sought is :closed_entrance {
      rest = possible
    } else {
      @leads[at].unsettled = usable_at(doorway, town, candidates, possible)
    }
  }

  @judge_leads(mass, doorways, sought, x, y, rest)
}

// Doorways that are joined within the basin fare alike. So each round judges one at each site, and
// floods from it to pass over the others.
inline fn Access.judge_leads(
  edit self,
  mass: Mass,
  doorways: [Doorway],
  sought: Sought,
  x: Int,
  y: Int,
  sites: Block,
) -> Block {
  if @leads.all(lead => is_clear(both(lead.unsettled, sites))) { return sites }
  @basin_flood.drain()
  var rest = copy sites
  loop {
    var judged = clear_block()
    for at, doorway in doorways {
      Lead { unsettled, escaped } = @leads[at]
      next = without(both(unsettled, rest), either(judged, @basin_flood.wet_at(doorway.cell())))
      if is_clear(next) { continue }
      doubtful = without(next, escaped)
      lost = @judges.cut_off(@hazards, mass.outline, :doorway(doorway.cell()), x, y, next, doubtful)
      rest = without(rest, if sought is :closed_entrance { lost } else { without(next, lost) })
      judged = either(judged, next)
      @basin_flood.pour(doorway.cell(), both(next, rest))
    }

    if is_clear(both(judged, rest)) { return rest }
    @basin_flood.spread()
  }
}
