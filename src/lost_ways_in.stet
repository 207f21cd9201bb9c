// Finds the sites where a building would cut off its own way in.
//
// A doorway is safe if people can walk around the building's box (ring.stet), and can get from the
// doorway to open ground. Where it's neither safe nor plainly shut in, it goes to the judges.
//
// There are two searches, since one entrance that's cut off rules a site out, and one possible door
// that serves lets it in. The first few doorways usually settle all the sites. So each search tries
// them singly (approach.stet), until it's cheaper to try the rest together (basin.stet).
import cpu/simd512

import ./approach { Approach, ApproachFlood }
import ./basin { Basin, BasinFlood }
import ./bits
import ./block { Block, both, clear_block, count_in, either, is_clear, rows_in, without }
import ./costs { Cost }
import ./entry { Doorway, Entry }
import ./geometry { Cell }
import ./judges { Judges }
import ./scene { Scene }

// Returns those of some sites at which a possible door would serve, if it weren't cut off.
inline fn usable_at(door: Doorway, scene: Scene, sites: Block) -> Block {
  var usable = copy sites
  bits.each_set(0, rows_in(sites), row => {
    door.keep_usable(scene.town, scene.x, scene.y + row, edit usable[row..row + 1])
  })

  usable
}

// The sites at which a doorway still has to be judged, and those where it leads to open ground.
data Lead { unsettled: Block, escaped: Block }

// Scratch space. There's a lead for each of the doorways that are tried together.
internal type WayInSearch {
  approach_flood: ApproachFlood = ApproachFlood.new(),
  leads: List<Lead> = [],
}

internal fn WayInSearch.new() -> WayInSearch { WayInSearch {} }

// Returns those of some sites at which the building would have no way in. They have to have been
// sifted (entry.stet).
internal inline fn WayInSearch.run(
  edit self,
  edit judges: Judges,
  edit flood: BasinFlood,
  scene: Scene,
  entry: Entry,
  sites: Block,
) -> Block {
  open = @with_every_entrance(edit judges, edit flood, scene, entry, sites)
  shut = without(sites, open)
  if entry.possible_doors.list.is_empty() { return shut }
  either(shut, @with_no_door(edit judges, edit flood, scene, entry, open))
}

// Returns the sites at which people could still walk to every entrance.
inline fn WayInSearch.with_every_entrance(
  edit self,
  edit judges: Judges,
  edit flood: BasinFlood,
  scene: Scene,
  entry: Entry,
  sites: Block,
) -> Block {
  entrances = entry.entrances
  var open = copy sites, cost = 0
  for at, entrance in entrances.list {
    if is_clear(open) { break }
    if entry.basin is some(basin) and entrances.is_time_to_flood(basin, at, cost) {
      return @flood_entrances(edit judges, edit flood, scene, basin, entrances.list[at..], open)
    }

    cost += costs.of_doorways(1)
    open = @reaching(edit judges, scene, entrance.cell, entrances.approaches[at], open, edit cost)
  }

  open
}

// Returns the sites at which no possible door would serve.
inline fn WayInSearch.with_no_door(
  edit self,
  edit judges: Judges,
  edit flood: BasinFlood,
  scene: Scene,
  entry: Entry,
  sites: Block,
) -> Block {
  doors = entry.possible_doors
  var wanting = copy sites, cost = 0
  for at, door in doors.list {
    if is_clear(wanting) { break }
    if entry.basin is some(basin) and doors.is_time_to_flood(basin, at, cost) {
      return @flood_doors(edit judges, edit flood, scene, basin, doors.list[at..], wanting)
    }

    cost += costs.of_doorways(1)
    usable = usable_at(door, scene, wanting)
    if is_clear(usable) { continue }
    served = @reaching(edit judges, scene, door.cell, doors.approaches[at], usable, edit cost)
    wanting = without(wanting, served)
  }

  wanting
}

// Of some sites at which a doorway can be reached now, returns those where it still could with the
// building there. It adds the cost of finding out to `cost`.
inline fn WayInSearch.reaching(
  edit self,
  edit judges: Judges,
  scene: Scene,
  doorway: Cell,
  approach: Approach,
  sites: Block,
  edit cost: Cost,
) -> Block {
  outcome = @approach_flood.run(approach, scene.hazards, scene.x, scene.y, sites)
  cost += outcome.cost

  // The square may be shut in too, with the doorway or without it.
  doubtful = either(outcome.doubtful, both(sites, scene.with_square_in(approach.bounds)))
  suspects = either(doubtful, both(outcome.escaped, scene.pinched))
  if is_clear(suspects) { return outcome.escaped }

  cost += count_in(suspects) * scene.mass.outline.judging_cost
  lost = judges.cut_off(scene, :doorway(doorway), suspects, doubtful)
  without(either(outcome.escaped, suspects), lost)
}

// The same as `with_every_entrance`, by one flood that comes in from outside the box.
simd fn WayInSearch.flood_entrances(
  edit self,
  edit judges: Judges,
  edit flood: BasinFlood,
  scene: Scene,
  basin: Basin,
  entrances: [Doorway],
  sites: Block,
) -> Block {
  simd512.enable()
  with_square = scene.with_square_in(scene.mass.box)
  flood.start(basin, scene.hazards, scene.x, scene.y, sites)
  @leads.clear()
  for entrance in entrances {
    escaped = without(flood.wet_at(entrance.cell), with_square)
    @leads.push(Lead { unsettled: without(sites, without(escaped, scene.pinched)), escaped })
  }

  // An entrance that's still dry is shut in, unless the square is with it.
  flood.add_cups(basin, sites)
  var open = copy sites
  for entrance in entrances {
    open = both(open, either(flood.wet_at(entrance.cell), with_square))
  }

  @judge_leads(edit judges, edit flood, scene, entrances, open, (_, lost) => lost)
}

// The same as `with_no_door`, by one such flood.
simd fn WayInSearch.flood_doors(
  edit self,
  edit judges: Judges,
  edit flood: BasinFlood,
  scene: Scene,
  basin: Basin,
  doors: [Doorway],
  sites: Block,
) -> Block {
  simd512.enable()
  with_square = scene.with_square_in(scene.mass.box)
  flood.start(basin, scene.hazards, scene.x, scene.y, sites)
  @leads.clear()
  var wanting = copy sites
  for door in doors {
    escaped = without(flood.wet_at(door.cell), with_square)
    @leads.push(Lead { unsettled: clear_block(), escaped })
    wanting =
      without(wanting, usable_at(door, scene, without(both(wanting, escaped), scene.pinched)))
  }

  if is_clear(wanting) { return wanting }

  // A door that's still dry is shut in, unless the square is with it.
  flood.add_cups(basin, wanting)
  for at, door in doors {
    possible = both(wanting, either(flood.wet_at(door.cell), with_square))
    @leads[at].unsettled = usable_at(door, scene, possible)
  }

  @judge_leads(
    edit judges,
    edit flood,
    scene,
    doors,
    wanting,
    (tried, lost) => without(tried, lost),
  )
}

// Returns the sites that no lead settles. Given the sites at which a doorway was judged, and those
// where it was cut off, `settled` returns the ones that need no more.
//
// Doorways that are joined within the basin fare alike. So each round judges one at each site, and
// floods from it to pass over the others.
inline fn WayInSearch.judge_leads(
  self,
  edit judges: Judges,
  edit flood: BasinFlood,
  scene: Scene,
  doorways: [Doorway],
  sites: Block,
  settled: fn(Block, Block) -> Block,
) -> Block {
  if @leads.all(lead => is_clear(both(lead.unsettled, sites))) { return sites }
  flood.drain()
  var rest = copy sites
  loop {
    var judged = clear_block()
    for at, doorway in doorways {
      Lead { unsettled, escaped } = @leads[at]
      next = without(both(unsettled, rest), either(judged, flood.wet_at(doorway.cell)))
      if is_clear(next) { continue }
      lost = judges.cut_off(scene, :doorway(doorway.cell), next, without(next, escaped))
      rest = without(rest, settled(next, lost))
      judged = either(judged, next)
      flood.pour(doorway.cell, both(next, rest))
    }

    if is_clear(both(judged, rest)) { return rest }
    flood.spread()
  }
}
