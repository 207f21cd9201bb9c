// All the sites for one footprint in one town, in every rotation.
import ./access { Access, Mass }
import ./bitboard { Bitboard }
import ./bits
import ./erosion { Eroder, Plan }
import ./footprint { Footprint, Rotation, Shape }
import ./geometry { Coordinate, Rect, Side, Strip }
import ./nearest { Found, Point, nearest_set }
import ./town { Site, Town }

// The map is worked through in bands of about this many rows, so that a band stays in the cache
// for all of its passes.
const band_height = 64

// One rotation of the footprint, and its sites.
type Facing { width: Side, height: Side, mass: Mass?, fitting: Bitboard, offered: Bitboard }

// It describes the town as it was when the survey was made or last refreshed.
pub type Survey {
  // Comparing the town with this copy finds every edit, however it was made.
  town: Town,
  pub readonly footprint: Footprint,
  access: Access,
  plan: Plan,
  facings: List<Facing>,
  // Each rotation's place in `facings`. Those that look the same share one.
  facing_indexes: List<Size>,
}

pub fn Survey.new(town: Town, take footprint: Footprint) -> Survey {
  var survey = Survey {
    town,
    footprint,
    access: Access.new(town),
    plan: Plan.new([], town.rect()),
    facings: [],
    facing_indexes: [],
  }

  survey.choose(footprint)
  survey
}

// Changes to another building. That's quicker than a new survey, since the paths are known.
pub fn Survey.choose(edit self, take footprint: Footprint) {
  (shapes, indexes) = distinct_turns(footprint)
  @footprint = footprint
  @facings = shapes.map(shape => Facing.new(shape.shape(:north), @town, @access))
  @plan = Plan.new(shapes.map(shape => shape.shape(:north)), @town.rect())
  @facing_indexes = indexes
  @recalculate(List.filled(@town.height, true), true)
}

// Brings the survey up to date. Only the rows near an edit are eroded again. But closing one bridge
// can make another vital, so an edit to the doors or to where people can walk has every site
// screened again.
pub fn Survey.refresh(edit self, town: Town) {
  if town.width != @town.width or town.height != @town.height or town.square != @town.square {
    self = Survey.new(town, copy @footprint)
    return
  }

  changed_rows = town.changed_rows(@town)
  if not changed_rows.has(true) { return }

  have_paths_changed =
    town.layer(:door) != @town.layer(:door) or town.walkable() != @town.walkable()
  if have_paths_changed { @access = Access.new(town) }
  @town = town
  @recalculate(changed_rows, have_paths_changed)
}

fn Survey.recalculate(edit self, changed_rows: [Bool], have_paths_changed: Bool) {
  var eroder = Eroder.new()

  // A band's passes also cover the rows that the footprint reaches below it, so a tall footprint
  // gets tall bands.
  step = max(band_height, @plan.height)
  for top in 0..@town.height by step {
    band = Rect.at(0, top, @town.width, step).within(@town.rect())
    has_ground_changed = changed_rows[top..].first_items(step + @plan.height - 1).has(true)
    if has_ground_changed { eroder.erode(@plan, @town, band) }
    for index in 0..@facings.size {
      edit facing = @facings[index]
      sites = facing.on_map().within(band)
      if sites.is_empty() { continue }
      if has_ground_changed { facing.fit(sites, eroder, index) }
      if has_ground_changed or have_paths_changed { facing.screen(sites, edit @access) }
    }
  }
}

// Returns the sites where the building can go. Each is the top left cell of the box around the
// turned footprint.
pub fn Survey.sites(self, rotation: Rotation) -> read Bitboard { @facing(rotation).offered }

// Returns the sites where the footprint has the ground that it needs and nothing is in its way,
// whether or not it would cut a door off.
pub fn Survey.fitting(self, rotation: Rotation) -> read Bitboard { @facing(rotation).fitting }

// Returns the site that puts the middle of the building's box nearest to the middle of a cell, in a
// straight line. The cell may be off the map. A tie goes to the first site in reading order, and
// then to the first of the rotations.
pub fn Survey.nearest(
  self,
  x: Coordinate,
  y: Coordinate,
  rotations: [Rotation] = Rotation.all,
) -> Site? {
  var best: (Found, Rotation)? = none
  for rotation in rotations {
    facing = @facing(rotation)
    ideal_site = Point { x: 2 * x + 1 - facing.width, y: 2 * y + 1 - facing.height }
    found = nearest_set(facing.offered, ideal_site) else continue
    if best is none or (best is some((leader, _)) and found < leader) { best = (found, rotation) }
  }

  best.map(((found, rotation)) => Site { x: found.x, y: found.y, rotation })
}

fn Survey.facing(self, rotation: Rotation) -> read Facing {
  @facings[@facing_indexes[Int(rotation)]]
}

// Returns the different shapes that a footprint turns into, and which of them each rotation gives.
fn distinct_turns(footprint: Footprint) -> (List<Footprint>, List<Size>) {
  var shapes = List<Footprint>(), indexes = List<Size>()
  for rotation in Rotation.all {
    shape = footprint.turned(rotation)
    index = shapes.find(shape) else shapes.size
    if index == shapes.size { shapes.push(shape) }
    indexes.push(index)
  }

  (shapes, indexes)
}

fn Facing.new(turned: Shape, town: Town, access: Access) -> Facing {
  empty = Bitboard.new(town.width, town.height)
  Facing {
    width: turned.width,
    height: turned.height,
    mass: access.mass_of(turned),
    fitting: empty,
    offered: empty,
  }
}

// Returns the sites that keep the footprint on the map.
fn Facing.on_map(self) -> Rect {
  Rect.at(0, 0, @fitting.width - @width + 1, @fitting.height - @height + 1)
}

// Takes one band of `fitting` from the eroder.
fn Facing.fit(edit self, sites: Rect, eroder: Eroder, shape: Size) {
  for y in sites.top..sites.bottom {
    for x in 0..sites.right by 64 {
      @fitting.words[@fitting.position(x, y) >> 6] =
        eroder.word(shape, x, y) & bits.between(0, sites.right - x)
    }
  }
}

// Works out one band of `offered` from that of `fitting`.
fn Facing.screen(edit self, sites: Rect, edit access: Access) {
  @offered.band(sites).copy_from(@fitting.band(sites))
  mass = @mass else return
  var blocked = List<Strip>()
  for left in 0..sites.right by 64 {
    access.screen(
      mass,
      @fitting,
      Rect { ..sites, left, right: min(left + 64, sites.right) },
      edit blocked,
    )
  }

  for strip in blocked { @offered.flip(strip) }
}
