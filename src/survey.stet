// All the sites for one footprint in one town, in every rotation.
import ./access { Access, patch_height }
import ./bitboard { Bitboard, band_height }
import ./changes { Change, changed_cells }
import ./design { Design }
import ./erosion { Eroder }
import ./footprint { Footprint, Rotation }
import ./geometry { Coordinate, Rect, Strip }
import ./nearest
import ./shelf { Record, Shelf }
import ./sites { Sites }
import ./town { Site, Town }

// The map is eroded about this many rows at a time, so that they stay in the cache for all of their
// passes.
const erosion_height = 32

// It describes the town as it was when the survey was made or last refreshed.
pub type Survey {
  // Comparing the town with this copy finds every edit, however it was made.
  town: Town,
  pub readonly footprint: Footprint,
  access: Access,
  design: Design,
  // These are in the order of the design's shapes.
  masks: List<Sites>,
  shelf: Shelf,
  eroder: Eroder,
}

pub fn Survey.new(town: Town, take footprint: Footprint) -> Survey {
  access = Access.new(town)
  design = Design.new(footprint, town.rect())
  shelf = Shelf.new(town.rect())
  var survey = Survey { town, footprint, access, design, masks: [], shelf, eroder: Eroder.new() }
  survey.fit_everywhere()
  survey.screen(town.rect())
  survey
}

// Changes to another building. That's quicker than a new survey, since the paths are known, and
// quicker still for a building that was chosen lately.
pub fn Survey.choose(edit self, take footprint: Footprint) {
  if @design.is_of(footprint) { return }

  record = @shelf.remove(footprint) else @new_record(footprint)
  Record { design, withheld, stale, .. } = take record
  @shelf.put(Record {
    design: replace(edit @design, design),
    withheld: @masks.map(sites => sites.withheld()),
  })

  @footprint = footprint
  @fit_everywhere()
  for index, strips in withheld {
    for strip in strips { @masks[index].withhold(strip) }
  }

  for cells in stale { @screen(cells) }
}

// Returns a record of a footprint about which nothing is known.
fn Survey.new_record(self, footprint: Footprint) -> Record {
  map = @town.rect()
  Record { design: Design.new(footprint, map), withheld: [], stale: [map] }
}

// Brings the survey up to date. Only the sites that an edit can matter to are worked out again.
pub fn Survey.refresh(edit self, town: Town) {
  if town.width != @town.width or town.height != @town.height or town.square != @town.square {
    self = Survey.new(town, copy @footprint)
    return
  }

  changes = changed_cells(@town, town).map(cells => Change.new(@town, town, cells))
  @town = town
  @access.update(town, changes.filter_map(change => change.window.map(_ => change.cells)))
  for change in changes { @fit(change.cells) }

  var stale = changes.map(change => change.window else change.cells)
  if stale.sum(cells => @design.screening_cost(cells)) > town.rect().size() {
    stale = [town.rect()]
  }

  for cells in stale {
    @screen(cells)
    @shelf.spoil(cells)
  }
}

// Makes new masks, which offer every site that fits.
fn Survey.fit_everywhere(edit self) {
  @masks.clear()
  empty = Bitboard.new(@town.width, @town.height)
  for shape in @design.shapes { @masks.push(Sites.new(shape, empty)) }

  step = @erosion_step()
  var top = 0
  while top < @town.height {
    invariant top >= 0 and top % band_height == 0
    invariant every sites in @masks { sites.is_clear_from(top) }

    rows = Rect.at(0, top, @town.width, step).within(@town.rect())
    @eroder.erode(@design.plan, @town, rows)
    for index, edit sites in @masks {
      invariant every at, each in @masks {
        each.is_clear_from(if at < index { top + step } else { top })
      }

      sites.load(rows, @eroder, index)
    }

    top += step
  }

  for edit sites in @masks { sites.offer_all() }
}

// Works out again which of the sites that touch a rectangle fit, and offers all of those.
fn Survey.fit(edit self, cells: Rect) {
  all = @touching(cells) else return
  step = @erosion_step()
  for top in all.top..all.bottom by step {
    rows = Rect { ..all, top, bottom: min(top + step, all.bottom) }
    @eroder.erode(@design.plan, @town, rows)
    for index, edit sites in @masks {
      sites.reload(sites.touching(cells).within(rows), @eroder, index)
    }
  }
}

// The passes also cover the rows that the footprint reaches below, so a tall one takes more rows.
fn Survey.erosion_step(self) -> Int {
  claim result > 0 and result % band_height == 0

  max(erosion_height, @design.plan.height).round_up(band_height)
}

// Works out again which of the sites that touch a rectangle would cut a door off.
fn Survey.screen(edit self, cells: Rect) {
  all = @touching(cells) else return
  for edit sites in @masks { sites.release(sites.touching(cells)) }

  // The rotations take turns at each place, since their suspects are near the same walls.
  var blocked = List<Strip>()
  for top in all.top..all.bottom by patch_height {
    for left in all.left.round_down(64)..all.right by 64 {
      for index, edit sites in @masks {
        mass = @design.masses[index] else continue
        patch = Rect.at(left, top, 64, patch_height).within(sites.touching(cells))
        if patch.is_empty() or sites.fitting.count() == 0 { continue }
        @access.screen(mass, sites.fitting, patch, edit blocked)
        while blocked.pop() is some(strip) { sites.withhold(strip) }
      }
    }
  }
}

// Returns a rectangle around the sites that touch this one, in any rotation.
fn Survey.touching(self, cells: Rect) -> Rect? {
  var all: Rect? = none
  for sites in @masks {
    own = sites.touching(cells)
    if not own.is_empty() { all = (all else own).joined(own) }
  }

  all
}

// Returns the sites where the building can go. Each is the top left cell of the box around the
// turned footprint.
pub fn Survey.sites(self, rotation: Rotation) -> read Bitboard { @masks_of(rotation).offered }

// Returns the sites where the footprint has the ground that it needs and nothing is in its way,
// whether or not it would cut a door off.
pub fn Survey.fitting(self, rotation: Rotation) -> read Bitboard { @masks_of(rotation).fitting }

// Returns the site that puts the middle of the building's box nearest to the middle of a cell, in a
// straight line. The cell may be off the map. A tie goes to the first site in reading order, and
// then to the first of the rotations.
pub fn Survey.nearest(
  self,
  x: Coordinate,
  y: Coordinate,
  rotations: [Rotation] = Rotation.all,
) -> Site? {
  var best = nearest.nothing, site: Site? = none
  for rotation in rotations {
    found = @masks_of(rotation).nearest(x, y, best)
    if found < best {
      (best, site) = (found, Site { x: found.x, y: found.y, rotation })
    }
  }

  site
}

fn Survey.masks_of(self, rotation: Rotation) -> read Sites {
  @masks[@design.shape_indexes[Int(rotation)]]
}
