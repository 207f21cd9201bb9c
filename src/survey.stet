// All the sites for one footprint in one town, in every rotation. They're found in three stages:
//
// 1. *Fitting.* The footprint is cut into rectangles (plan.stet), and the layers are eroded by
//    those with doubling shifts (erosion.stet).
// 2. *Sifting* drops the sites whose doorways are of no use already (entry.stet).
// 3. *Screening* withholds those that would cut off a door or their own way in (screener.stet).
//    Bulk tests settle most sites, and the rest are judged by the loops of wall that they would
//    close (walls.stet).
//
// A refresh does that again only in a window around each change (changes.stet), and a choice starts
// from what was withheld last time (shelf.stet). costs.stet says how both keep to their time
// limits.
import ./access { Access }
import ./bitboard { Bitboard }
import ./changes { Change, changed_cells }
import ./costs { Budget, OverBudget }
import ./design { Design }
import ./erosion { Eroder }
import ./fitting { are_exact, fit_everywhere, fits_are_on_map, refit }
import ./footprint { Footprint, Rotation, turns_agree }
import ./geometry { Coordinate, Rect, Strip }
import ./nearest
import ./patches { patches_touching }
import ./shelf { Record, Shelf }
import ./sites { Sites }
import ./town { Site, Town }

// It describes the town as it was when the survey was made or last refreshed.
pub type Survey {
  // Comparing the town with this copy finds every edit, however it was made.
  town: Town,
  pub readonly footprint: Footprint,
  access: Access,
  design: Design,
  // These are in the order of the design's shapes.
  masks: List<Sites>,
  shelf: Shelf,
  eroder: Eroder,
}
  claim @design.shapes[0] == @footprint
  claim are_exact(@masks, @design.shapes, @town)

// The town as it was when the survey was made or last refreshed.
pub spec fn Survey.town_seen(self) -> Town { @town }

// Whether `sites` has a site.
pub spec fn Survey.offers(self, rotation: Rotation, x: Int, y: Int) -> Bool {
  @masks[@design.shape_indexes[Int(rotation)]].offered.holds(x, y)
}

pub fn Survey.new(town: Town, take footprint: Footprint) -> Survey {
  claim identical(result.town_seen(), town) and result.footprint == footprint

  access = Access.new(town)
  design = Design.new(footprint, town.rect())
  shelf = Shelf.new(town.rect())
  var masks = List<Sites>(), eroder = Eroder.new()
  fit_everywhere(edit masks, design, town, edit eroder)
  var survey = Survey { town, footprint, access, design, masks, shelf, eroder }
  survey.screen([town.rect()], [town.rect()])
  survey
}

// Changes to another building. That's quicker than a new survey, since the paths are known, and
// quicker still for a building that was chosen lately.
pub fn Survey.choose(edit self, take footprint: Footprint) {
  claim identical(@town_seen(), (old self).town_seen()) and @footprint == footprint

  if @design.is_of(footprint) { return }

  record = @shelf.remove(footprint) else @new_record(footprint)
  Record { design, withheld, stale } = take record
  @shelf.put(Record {
    design: replace(edit @design, design),
    withheld: @masks.map(sites => sites.withheld()),
  })

  @footprint = footprint
  fit_everywhere(edit @masks, @design, @town, edit @eroder)
  for index, strips in withheld { @masks[index].withhold(strips) }
  @screen([@town.rect()], stale)
}

// Returns a record of a footprint about which nothing is known.
fn Survey.new_record(self, footprint: Footprint) -> Record {
  claim result.design.shapes[0] == footprint

  map = @town.rect()
  Record { design: Design.new(footprint, map), withheld: [], stale: [map] }
}

// Brings the survey up to date. Only the sites that an edit can matter to are worked out again,
// unless it's quicker to do them all.
pub fn Survey.refresh(edit self, town: Town) {
  claim identical(@town_seen(), town) and @footprint == old @footprint

  if town.width != @town.width or town.height != @town.height or town.square != @town.square {
    return @start_again(town)
  }

  changed = changed_cells(@town, town)
  changes = @find_changes(town, changed) catch OverBudget(_) { return @start_again(town) }
  refit(edit @masks, @design, proof_only(@town), town, changed, edit @eroder)
  @town = town
  @access.update(town, changes.filter_map(change => change.window.map(_ => change.cells)))
  stale = changes.map(change => change.stale())
  @screen(changed, stale)
  for cells in stale { @shelf.spoil(cells) }
}

fn Survey.start_again(edit self, town: Town) {
  claim identical(@town_seen(), town) and @footprint == old @footprint

  self = Survey.new(town, copy @footprint)
}

// Finds the window of each changed rectangle, or fails if a new survey would be quicker. Any one
// search may flood the whole map, so it pays for the work ahead as early as it can.
fn Survey.find_changes(self, town: Town, changed: [Rect]) -> List<Change> fails OverBudget {
  var budget = Budget.for_changes(town.rect()), changes = List<Change>()
  budget.spend(changed.sum(cells => costs.of_refitting(cells)))
  for cells in changed {
    change = Change.new(@town, town, cells, edit budget)
    budget.spend(@design.screening_cost(change.stale()))
    changes.push(change)
  }

  changes
}

// Works out again which of the sites that touch a `stale` rectangle would cut a door off, or have
// no way in. Those that touch a `refitted` one haven't been sifted since they were found to fit.
fn Survey.screen(edit self, refitted: [Rect], stale: [Rect]) {
  rows = patches_touching(@masks, stale)
  for row in rows {
    for index, edit sites in @masks { sites.release(row.bounds, row.of_shape(index)) }
  }

  for cells in refitted { @sift(cells) }

  // The rotations take turns at each place, since their suspects are near the same walls.
  var blocked = List<Strip>()
  for row in rows {
    for column in 0..row.columns() {
      for index, edit sites in @masks {
        mass = @design.masses[index] else continue
        patch = row.of_shape(index)[column]
        if patch.is_empty() or sites.offered.count() == 0 { continue }
        @access.screen(@town, mass, @design.entries[index], sites.offered, patch, edit blocked)
        sites.withhold(blocked)
        blocked.clear()
      }
    }
  }
}

// Of the sites that touch a rectangle, rules out those whose way in is of no use in any case.
fn Survey.sift(edit self, cells: Rect) {
  for index, edit sites in @masks {
    if @design.entries[index] is some(entry) { sites.sift(sites.touching(cells), entry, @town) }
  }
}

// Returns the sites where the building can go. Each is the top left cell of the box around the
// turned footprint.
pub fn Survey.sites(self, rotation: Rotation) -> read Bitboard {
  spec turned = @footprint.turned(rotation)

  claim every x: Int, y: Int { result.holds(x, y) == @offers(rotation, x, y) }
  claim every x: Int, y: Int {
    if result.holds(x, y) { @town_seen().fits(turned.tiles, x, y) }
  }

  // No building hangs over an edge, or wraps around one.
  claim every x: Int, y: Int {
    if result.holds(x, y) {
      0 <= x <= @town_seen().width - turned.width and 0 <= y <= @town_seen().height - turned.height
    }
  }

  proof fits_are_on_map(@design.shapes, @town)
  proof shape_is_turned(self, turned, rotation)
  @masks_of(rotation).offered
}

// Returns the sites where the footprint has the ground that it needs and nothing is in its way,
// whether or not it would cut a door off or have its way in.
pub fn Survey.fitting(self, rotation: Rotation) -> read Bitboard {
  spec turned = @footprint.turned(rotation)

  claim every x: Int, y: Int { result.holds(x, y) == @town_seen().fits(turned.tiles, x, y) }

  proof shape_is_turned(self, turned, rotation)
  @masks_of(rotation).fitting
}

// Returns the site that puts the middle of the building's box nearest to the middle of a cell, in a
// straight line. The cell may be off the map. A tie goes to the first site in reading order, and
// then to the first of the rotations.
pub fn Survey.nearest(
  self,
  x: Coordinate,
  y: Coordinate,
  rotations: [Rotation] = Rotation.all,
) -> Site? {
  claim (result is none) == every rotation in rotations { @offers_none(rotation) }
  claim if result is some(site) {
    @offers(site.rotation, site.x, site.y) and any chosen in 0..rotations.size {
      rotations[chosen] == site.rotation
        and every at, rotation in rotations { @is_nearest(site, x, y, rotation, at < chosen) }
    }
  }

  var best = nearest.nothing, site: Site? = none
  spec var chosen = 0
  for done, rotation in rotations {
    invariant if site is some(held) {
      0 <= chosen < done
        and rotations[chosen] == held.rotation
        and @offers(held.rotation, held.x, held.y)
        and best.x == held.x
        and best.y == held.y
        and best.distance == @distance(held.rotation, held.x, held.y, x, y)
        and every at in 0..done { @is_nearest(held, x, y, rotations[at], at < chosen) }
    } else {
      best == nearest.nothing and every at in 0..done { @offers_none(rotations[at]) }
    }

    proof distances_agree(self, rotation, x, y)
    found = @masks_of(rotation).nearest(x, y, best)
    if found < best {
      (best, site) = (found, Site { x: found.x, y: found.y, rotation })
      spec chosen = done
    }
  }

  site
}

pub spec fn Survey.offers_none(self, rotation: Rotation) -> Bool {
  every x: Int, y: Int { not @offers(rotation, x, y) }
}

// No offered site in this rotation is nearer to (x, y), or as near and earlier in reading order. If
// the rotation `wins_ties`, none is as near in the same place either.
pub spec fn Survey.is_nearest(
  self,
  site: Site,
  x: Int,
  y: Int,
  rotation: Rotation,
  wins_ties: Bool,
) -> Bool {
  own = @distance(site.rotation, site.x, site.y, x, y)
  every a: Int, b: Int {
    if @offers(rotation, a, b) {
      other = @distance(rotation, a, b, x, y)
      own < other
        or (own == other
          and (site.y < b or (site.y == b and (site.x < a or (site.x == a and not wins_ties)))))
    }
  }
}

// The squared distance, in half cells, from the middle of the box at (left, top) to that of a cell.
pub spec fn Survey.distance(self, rotation: Rotation, left: Int, top: Int, x: Int, y: Int) -> Int {
  (width, height) = if rotation is :north | :south {
    (@footprint.width, @footprint.height)
  } else {
    (@footprint.height, @footprint.width)
  }

  nearest.square(2 * left + width - (2 * x + 1)) + nearest.square(2 * top + height - (2 * y + 1))
}

fn Survey.masks_of(self, rotation: Rotation) -> read Sites {
  @masks[@design.shape_indexes[Int(rotation)]]
}

proof fn shape_is_turned(survey: Survey, turned: Footprint, rotation: Rotation) {
  spec shape = survey.design.shapes[survey.design.shape_indexes[Int(rotation)]]

  require survey.footprint.turns_into(turned, rotation)

  claim shape.width == turned.width and shape.height == turned.height
  claim every x: Int, y: Int {
    survey.town.fits(shape.tiles, x, y) == survey.town.fits(turned.tiles, x, y)
  }

  turns_agree(survey.footprint, shape, turned, rotation)
}

proof fn distances_agree(survey: Survey, rotation: Rotation, x: Coordinate, y: Coordinate) {
  spec index = survey.design.shape_indexes[Int(rotation)]

  claim every a: Int, b: Int {
    survey.distance(rotation, a, b, x, y) == survey.masks[index].point_for(x, y).distance_to(a, b)
  }

  claim every a: Int, b: Int {
    if survey.offers(rotation, a, b) {
      survey.distance(rotation, a, b, x, y) < nearest.nothing.distance
    }
  }

  prove Rotation.all[Int(rotation)] == rotation
  unfold survey.footprint.turns_into(survey.design.shapes[index], rotation)
  nearest.squares_fit()
}
