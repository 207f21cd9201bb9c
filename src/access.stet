// Finds the sites where a building would cut a door off from the square, or its own way in.
//
// Most sites are settled in bulk. One is harmless if people can walk around its
// box (ring.stet), and can get out of the box from any door that's inside it (bays.stet). The rest
// are the suspects, and walls.stet judges each of those exactly. In the same way, a doorway is safe
// if people can walk around the box, and can get from the doorway to open ground (approach.stet).
// Wide bays, and many doorways, are settled by a flood of the whole box (basin.stet).
import cpu/simd512

import ./approach { ApproachFlood }
import ./basin { Basin, BasinFlood }
import ./bays { BayFlood, NarrowBays, Place }
import ./bitboard { Bitboard }
import ./bits
import ./block { Block, both, clear_block, either, is_clear, lanes, rows_in, without }
import ./costs { Budget, Cost, OverBudget }
import ./entry { Doorway, Entry }
import ./geometry { Cell, Rect, Strip }
import ./grid { Grid }
import ./hazards { Hazards }
import ./judges { Judges }
import ./mass { Mass }
import ./patches { PatchMask, patch_height }
import ./ring { broken_rings }
import ./town { Town }

// What's known about a town's paths. It holds for any footprint.
internal type Access {
  hazards: Hazards,
  judges: Judges = Judges {},
  // The rest is scratch space.
  flood: BayFlood = BayFlood.new(),
  places: List<Place> = [],
  approach_flood: ApproachFlood = ApproachFlood.new(),
  basin_flood: BasinFlood = BasinFlood.new(),
  leads: List<Lead> = [],
}

internal fn Access.new(town: Town) -> Access { Access { hazards: Hazards.new(town) } }

// Catches up with a town whose paths and doors have only changed within these rectangles.
internal fn Access.update(edit self, town: Town, changes: [Rect]) {
  if changes.is_empty() { return }

  @hazards.update(town, changes, Budget.for_hazards(town.rect())) catch OverBudget(_) {
    self = Access.new(town)
    return
  }

  @judges.forget()
  @judges.set_budgets(Budget.for_judge(town.rect()))
}

// An update never takes back a trap or a cup, so all the trees of a bank that was once out of reach
// stay traps, and any number of sites may be suspects for no reason. So the judges give up once
// they've cost about as much as starting again will, and then this does that and the work anew.
inline fn Access.renewing(
  edit self,
  town: Town,
  edit blocked: List<Strip>,
  work: fn(edit Access, edit List<Strip>) fails OverBudget,
) {
  start = blocked.size
  loop {
    work(edit self, edit blocked) catch OverBudget(_) {
      self = Access.new(town)
      blocked.truncate(start)
      continue
    }

    return
  }
}

// Adds to `blocked` those of the fitting sites in a rectangle that would cut a door off. The sites
// have to be within a patch, and keep the footprint on the map. `town` is the one that it last saw.
internal fn Access.screen(
  edit self,
  mass: Mass,
  town: Town,
  fitting: Bitboard,
  sites: Rect,
  edit blocked: List<Strip>,
) {
  @renewing(town, edit blocked, (edit access, edit found) => {
    access.find_lost_doors(mass, fitting, sites, edit found)
  })
}

simd fn Access.find_lost_doors(
  edit self,
  mass: Mass,
  fitting: Bitboard,
  sites: Rect,
  edit blocked: List<Strip>,
) {
  simd512.enable()
  has_traps = @has_trap_near(mass, sites)
  has_doors =
    mass.bays is some(bays) and @hazards.endpoints.may_have(bays.bounds.swept_over(sites), true)
  if not has_traps and not has_doors { return }

  (x, y) = (@hazards.open.word_start(sites.left), sites.top)
  fits = blocks_of(fitting, x, sites)

  // These are the sites with a broken ring, and those with an endpoint in a bay.
  var pinched = PatchMask {}, holding = PatchMask {}
  for part in 0..sites.height().ceil_div(lanes) {
    if is_clear(fits[part]) { continue }
    top = y + part * lanes
    block = Rect { ..sites, top, bottom: min(top + lanes, sites.bottom) }
    if has_traps and @has_trap_near(mass, block) {
      pinched.set(part, broken_rings(@hazards.open, mass.box, x, top), fits[part])
    }

    if has_doors and mass.bays is some(bays) {
      holding.set(part, any_in_box(@hazards.endpoints, x, top, bays.bounds), fits[part])
    }
  }

  var shut_in = PatchMask {}, doubtful = PatchMask {}
  if holding.rows != 0 and mass.bays is some(bays) {
    match bays.form {
      :narrow(narrow) => @find_stranded(mass, narrow, x, y, holding, edit shut_in, edit doubtful)
      :wide(basin) => for part, held in holding.blocks {
        if is_clear(held) { continue }
        (stranded, lost) = @stranded_in_wide_bays(mass, basin, x, y + part * lanes, held)
        shut_in.set(part, lost, held)
        doubtful.set(part, without(stranded, lost), held)
      }
      :vast => doubtful = holding
    }
  }

  for part in 0..sites.height().ceil_div(lanes) {
    (top, sure, unsure) = (y + part * lanes, shut_in.blocks[part], doubtful.blocks[part])
    suspects = without(either(pinched.blocks[part], unsure), sure)
    lost =
      either(sure, @judges.cut_off(@hazards, mass.outline, :any_door, x, top, suspects, unsure))
    bits.each_set(0, rows_in(lost), row => blocked.push(Strip.at(x, top + row, lost[row])))
  }
}

// Returns a board's sites within a patch, whose words start at x.
inline fn blocks_of(board: Bitboard, x: Int, sites: Rect) -> [Block; patch_height / lanes] {
  columns = bits.between(sites.left - x, sites.right - x)
  var blocks = [clear_block(); patch_height / lanes]
  board.each_in_column(x, sites.top, sites.bottom, (row, cells) => {
    blocks[row / lanes][row % lanes] = cells & columns
  })

  blocks
}

inline fn Access.has_trap_near(self, mass: Mass, sites: Rect) -> Bool {
  @hazards.open.may_have(mass.box.grown(1).swept_over(sites), false)
}

// Of the sites that have an endpoint in a bay, finds those where it has no way out, and those where
// it may have none.
inline fn Access.find_stranded(
  edit self,
  mass: Mass,
  bays: NarrowBays,
  x: Int,
  y: Int,
  holding: PatchMask,
  edit shut_in: PatchMask,
  edit doubtful: PatchMask,
) {
  @places.clear()
  bits.each_set(0, holding.rows, row => {
    bits.each_set(0, holding.row(row), bit => @places.push(Place { row: u8(row), bit: u8(bit) }))
  })

  // A door that's shut in with the square may still be reached from it.
  around_square = @hazards.square.rect().sites_touching(mass.box)
  @flood.run(bays, @hazards, x, y, @places, (place, stranded) => {
    has_square = around_square.has(Cell { x: x + place.bit, y: y + place.row })
    if stranded is :shut_in and not has_square { shut_in.add(place) } else { doubtful.add(place) }
  })
}

// Of some sites in the block from (x, y), returns those where an endpoint in a bay may have no way
// out, and those of them where it has none. A few sites are quicker to judge than to flood.
inline fn Access.stranded_in_wide_bays(
  edit self,
  mass: Mass,
  basin: Basin,
  x: Int,
  y: Int,
  sites: Block,
) -> (Block, Block) {
  if sites.sum(row => row.count_ones()) * mass.outline.judging_cost() < basin.cost() {
    return (sites, clear_block())
  }

  bays = basin.rect.grown(-1)
  @basin_flood.start(basin, @hazards, x, y, sites)
  stranded = @basin_flood.misses(@hazards.endpoints, bays, x, y)
  if is_clear(stranded) { return (clear_block(), clear_block()) }

  // A door that's shut in with the square may still be reached from it.
  @basin_flood.add_cups(basin, stranded)
  lost = @basin_flood.misses(@hazards.endpoints, bays, x, y)
  (stranded, without(lost, @with_square_in(mass.box, x, y)))
}

// Returns the sites of the block from (x, y) at which a part of the footprint has the square.
inline fn Access.with_square_in(self, part: Rect, x: Int, y: Int) -> Block {
  around = @hazards.square.rect().sites_touching(part)
  var sites = clear_block()
  if around.within(Rect.at(x, y, 64, lanes)).is_empty() { return sites }
  for row in 0..lanes { sites[row] = around.bits_at(x, y + row) }
  sites
}

// Adds to `blocked` those of the offered sites in a rectangle at which the building would cut off
// its own way in. The sites have to be within a patch, and to have been sifted.
internal fn Access.screen_entry(
  edit self,
  mass: Mass,
  entry: Entry,
  town: Town,
  offered: Bitboard,
  sites: Rect,
  edit blocked: List<Strip>,
) {
  @renewing(town, edit blocked, (edit access, edit found) => {
    access.find_lost_ways_in(mass, entry, town, offered, sites, edit found)
  })
}

simd fn Access.find_lost_ways_in(
  edit self,
  mass: Mass,
  entry: Entry,
  town: Town,
  offered: Bitboard,
  sites: Rect,
  edit blocked: List<Strip>,
) {
  simd512.enable()
  x = @hazards.open.word_start(sites.left)
  (blocks, has_traps) = (blocks_of(offered, x, sites), @has_trap_near(mass, sites))
  for part in 0..sites.height().ceil_div(lanes) {
    (all, y) = (blocks[part], sites.top + part * lanes)
    if is_clear(all) { continue }
    block = Rect { ..sites, top: y, bottom: min(y + lanes, sites.bottom) }
    pinched = if has_traps and @has_trap_near(mass, block) {
      broken_rings(@hazards.open, mass.box, x, y)
    } else {
      clear_block()
    }

    candidates = Candidates { x, y, sites: all, pinched }
    open = @search(mass, entry, :closed_entrance, town, candidates)
    wanting = if entry.possible_doors.is_empty() {
      clear_block()
    } else {
      @search(mass, entry, :serving_door, town, Candidates { ..candidates, sites: open })
    }

    shut = either(without(all, open), wanting)
    bits.each_set(0, rows_in(shut), row => blocked.push(Strip.at(x, y + row, shut[row])))
  }
}

// Some sites of the block from (x, y). `pinched` has those with a broken ring.
data Candidates { x: Int, y: Int, sites: Block, pinched: Block }

// One doorway of either kind settles a site: an entrance that the building cuts off, or a possible
// door that serves.
type Sought = closed_entrance | serving_door

// Returns the sites at which no doorway is as sought. The first few usually settle them all, so
// they're tried one at a time, until that has cost as much as trying the rest together would.
inline fn Access.search(
  edit self,
  mass: Mass,
  entry: Entry,
  sought: Sought,
  town: Town,
  candidates: Candidates,
) -> Block {
  doorways = if sought is :closed_entrance { entry.entrances[..] } else { entry.possible_doors[..] }
  var rest = candidates, spent = 0
  for at, doorway in doorways {
    if is_clear(rest.sites) { break }
    if entry.basin is some(basin)
        and (doorway.approach is none
          or (at < doorways.size - 1 and spent > basin.cost() + costs.of_doorways(doorways.size))) {
      return @search_together(mass, basin, doorways[at..], sought, town, rest)
    }

    usable = if sought is :closed_entrance {
      rest.sites
    } else {
      usable_at(doorway, town, rest, rest.sites)
    }

    spent += costs.of_doorways(1)
    if is_clear(usable) { continue }
    open = @reaching(mass, doorway, Candidates { ..rest, sites: usable }, edit spent)
    rest.sites = if sought is :closed_entrance { open } else { without(rest.sites, open) }
  }

  rest.sites
}

inline fn usable_at(door: Doorway, town: Town, candidates: Candidates, sites: Block) -> Block {
  var usable = copy sites
  bits.each_set(0, rows_in(sites), row => {
    door.keep_usable(town, candidates.x, candidates.y + row, edit usable[row..row + 1])
  })

  usable
}

// Of some sites at which a doorway can be reached now, returns those where it still could with the
// building there. It adds the cost of finding out to `spent`.
inline fn Access.reaching(
  edit self,
  mass: Mass,
  doorway: Doorway,
  candidates: Candidates,
  edit spent: Cost,
) -> Block {
  Candidates { x, y, sites, pinched } = candidates
  approach = doorway.approach else panic("only a doorway with an approach is tried by itself")
  outcome = @approach_flood.run(approach, @hazards, x, y, sites)

  // The square may be shut in too, with the doorway or without it.
  doubtful = either(outcome.doubtful, both(sites, @with_square_in(approach.bounds, x, y)))
  judged = either(doubtful, both(outcome.escaped, pinched))
  if is_clear(judged) {
    spent += outcome.cost
    return outcome.escaped
  }

  spent += outcome.cost + judged.sum(row => row.count_ones()) * mass.outline.judging_cost()
  lost = @judges.cut_off(@hazards, mass.outline, :doorway(doorway.cell()), x, y, judged, doubtful)
  without(either(outcome.escaped, judged), lost)
}

// The sites at which a doorway still has to be judged, and those where it leads to open ground.
data Lead { unsettled: Block, escaped: Block }

// The same as `search`, by one flood that comes in from outside the box.
simd fn Access.search_together(
  edit self,
  mass: Mass,
  basin: Basin,
  doorways: [Doorway],
  sought: Sought,
  town: Town,
  candidates: Candidates,
) -> Block {
  simd512.enable()
  Candidates { x, y, sites, pinched } = candidates
  with_square = @with_square_in(mass.box, x, y)
  @basin_flood.start(basin, @hazards, x, y, sites)
  @leads.clear()
  var rest = copy sites
  for doorway in doorways {
    escaped = without(@basin_flood.wet_at(doorway.cell()), with_square)
    safe = without(both(rest, escaped), pinched)
    @leads.push(Lead { unsettled: without(rest, safe), escaped })
    if sought is :serving_door {
      rest = without(rest, usable_at(doorway, town, candidates, safe))
    }
  }

  if is_clear(rest) { return rest }

  // A doorway that's still dry is shut in, though the square may be with it.
  @basin_flood.add_cups(basin, rest)
  for at, doorway in doorways {
    possible = both(rest, either(@basin_flood.wet_at(doorway.cell()), with_square))
    if sought is :closed_entrance {
      rest = possible
    } else {
      @leads[at].unsettled = usable_at(doorway, town, candidates, possible)
    }
  }

  @judge_leads(mass, doorways, sought, x, y, rest)
}

// Doorways that are joined within the basin fare alike. So each round judges one at each site, and
// floods from it to pass over the others.
inline fn Access.judge_leads(
  edit self,
  mass: Mass,
  doorways: [Doorway],
  sought: Sought,
  x: Int,
  y: Int,
  sites: Block,
) -> Block {
  if @leads.all(lead => is_clear(both(lead.unsettled, sites))) { return sites }
  @basin_flood.drain()
  var rest = copy sites
  loop {
    var judged = clear_block()
    for at, doorway in doorways {
      Lead { unsettled, escaped } = @leads[at]
      next = without(both(unsettled, rest), either(judged, @basin_flood.wet_at(doorway.cell())))
      if is_clear(next) { continue }
      doubtful = without(next, escaped)
      lost = @judges.cut_off(@hazards, mass.outline, :doorway(doorway.cell()), x, y, next, doubtful)
      rest = without(rest, if sought is :closed_entrance { lost } else { without(next, lost) })
      judged = either(judged, next)
      @basin_flood.pour(doorway.cell(), both(next, rest))
    }

    if is_clear(both(judged, rest)) { return rest }
    @basin_flood.spread()
  }
}

// Returns the sites of the block from (x, y) at which a part of the footprint has a set cell.
inline fn any_in_box(grid: Grid, x: Int, y: Int, box: Rect) -> Block {
  var found = clear_block()
  for column in (box.left >> 6)..=((box.right - 1) >> 6) {
    // From any site, this part of the box is within two words.
    var low = clear_block(), high = clear_block()
    words = grid.column(x + column * 64, y + box.top, box.height() - 1 + lanes)
    for row in 0..box.height() {
      (near, far) = (words.low[row..row + lanes], words.high[row..row + lanes])
      for lane in 0..lanes {
        low[lane] |= near[lane]
        high[lane] |= far[lane]
      }
    }

    left = max(box.left - column * 64, 0)
    width = min(box.right - column * 64, 64) - left
    var covered = 1
    while covered < width {
      shift = min(covered, width - covered)
      for lane in 0..lanes {
        low[lane] |= bits.window(low[lane], high[lane], shift)
        high[lane] |= high[lane] >> shift
      }

      covered += shift
    }

    for lane in 0..lanes { found[lane] |= bits.window(low[lane], high[lane], left) }
  }

  found
}
