// All the sites for one footprint in one town, in every rotation.
import ./access { Access, Mass }
import ./bitboard { Bitboard }
import ./erosion { Eroder, rectangles_of }
import ./footprint { Footprint, Rotation, Shape }
import ./geometry { Area, Coordinate, Rect, Rows, Side, Strip }
import ./nearest { Found, Point, nearest_set }
import ./town { Layer, Site, Town, is_needed }

// The map is worked through in bands of about this many rows, so that a band stays in the cache
// for all of its passes.
const band_height = 64

// One rotation of the footprint, cut into rectangles, and its sites.
type Facing {
  width: Side,
  height: Side,
  // The cells that need each layer, in the order of Layer's cases.
  needs: List<List<Area>>,
  whole: List<Area>,
  solid: List<Area>,
  mass: Mass?,
  fitting: Bitboard,
  offered: Bitboard,
}

// It describes the town as it was when the survey was made or last refreshed.
pub type Survey {
  // Comparing the town with this copy finds every edit, however it was made.
  town: Town,
  pub readonly footprint: Footprint,
  access: Access,
  facings: List<Facing>,
  // Each rotation's place in `facings`. Those that look the same share one.
  facing_indexes: List<Size>,
}

pub fn Survey.new(town: Town, take footprint: Footprint) -> Survey {
  var survey = Survey { town, footprint, access: Access.new(town), facings: [], facing_indexes: [] }
  survey.choose(footprint)
  survey
}

// Changes to another building. That's quicker than a new survey, since the paths are known.
pub fn Survey.choose(edit self, take footprint: Footprint) {
  (shapes, indexes) = distinct_turns(footprint)
  @footprint = footprint
  @facings = shapes.map(shape => Facing.new(shape.shape(:north), @town, @access))
  @facing_indexes = indexes
  @recalculate(List.filled(@town.height, true), true)
}

// Brings the survey up to date. Only the rows near an edit are eroded again. But closing one bridge
// can make another vital, so an edit to the doors or to where people can walk has every site
// screened again.
pub fn Survey.refresh(edit self, town: Town) {
  if town.width != @town.width or town.height != @town.height or town.square != @town.square {
    self = Survey.new(town, copy @footprint)
    return
  }

  changed_rows = town.changed_rows(@town)
  if not changed_rows.has(true) { return }

  have_paths_changed =
    town.layer(:door) != @town.layer(:door) or town.walkable() != @town.walkable()
  if have_paths_changed { @access = Access.new(town) }
  @town = town
  @recalculate(changed_rows, have_paths_changed)
}

fn Survey.recalculate(edit self, changed_rows: [Bool], have_paths_changed: Bool) {
  var eroder = Eroder.new()
  reserved = @town.reserved()
  for edit facing in @facings {
    for rows in facing.bands() {
      // From the band's last row, the footprint reaches down into those below it.
      has_ground_changed = changed_rows[rows.top..rows.end + facing.height - 1].has(true)
      if has_ground_changed { facing.fit(rows, @town, reserved, edit eroder) }
      if has_ground_changed or have_paths_changed { facing.screen(rows, edit @access) }
    }
  }
}

// Returns the sites where the building can go. Each is the top left cell of the box around the
// turned footprint.
pub fn Survey.sites(self, rotation: Rotation) -> read Bitboard { @facing(rotation).offered }

// Returns the sites where the footprint has the ground that it needs and nothing is in its way,
// whether or not it would cut a door off.
pub fn Survey.fitting(self, rotation: Rotation) -> read Bitboard { @facing(rotation).fitting }

// Returns the site that puts the middle of the building's box nearest to the middle of a cell, in a
// straight line. The cell may be off the map. A tie goes to the first site in reading order, and
// then to the first of the rotations.
pub fn Survey.nearest(
  self,
  x: Coordinate,
  y: Coordinate,
  rotations: [Rotation] = Rotation.all,
) -> Site? {
  var best: (Found, Rotation)? = none
  for rotation in rotations {
    facing = @facing(rotation)
    ideal_site = Point { x: 2 * x + 1 - facing.width, y: 2 * y + 1 - facing.height }
    found = nearest_set(facing.offered, ideal_site) else continue
    if best is none or (best is some((leader, _)) and found < leader) { best = (found, rotation) }
  }

  best.map(((found, rotation)) => Site { x: found.x, y: found.y, rotation })
}

fn Survey.facing(self, rotation: Rotation) -> read Facing {
  @facings[@facing_indexes[Int(rotation)]]
}

// Returns the different shapes that a footprint turns into, and which of them each rotation gives.
fn distinct_turns(footprint: Footprint) -> (List<Footprint>, List<Size>) {
  var shapes = List<Footprint>(), indexes = List<Size>()
  for rotation in Rotation.all {
    shape = footprint.turned(rotation)
    index = shapes.find(shape) else shapes.size
    if index == shapes.size { shapes.push(shape) }
    indexes.push(index)
  }

  (shapes, indexes)
}

fn Facing.new(turned: Shape, town: Town, access: Access) -> Facing {
  tiles = turned.tiles
  empty = Bitboard.new(town.width, town.height)
  Facing {
    width: turned.width,
    height: turned.height,
    needs: Layer.all.map(layer => rectangles_of(tiles, tile => is_needed(tile.needs, layer))),
    whole: rectangles_of(tiles, _ => true),
    solid: rectangles_of(tiles, tile => tile.role is :solid),
    mass: access.mass_of(turned),
    fitting: empty,
    offered: empty,
  }
}

// Divides up the rows that have a site which keeps the footprint on the map.
fn Facing.bands(self) -> List<Rows> {
  var bands = List<Rows>()
  if @width > @fitting.width { return bands }

  // A band's passes also cover the rows that the footprint reaches below it, so a tall footprint
  // gets tall bands.
  step = max(band_height, @height)
  end = @fitting.height - @height + 1
  for top in 0..end by step { bands.push(Rows { top, end: min(top + step, end) }) }
  bands
}

// Works out one band of `fitting`.
fn Facing.fit(edit self, rows: Rows, town: Town, reserved: Bitboard, edit eroder: Eroder) {
  on_map = Area { x: 0, y: rows.top, width: town.width - @width + 1, height: rows.end - rows.top }
  @fitting.fill_within(on_map, true)
  edit sites = @fitting.band(rows)
  for layer in Layer.all {
    eroder.erode(edit sites, rows, @needs[Int(layer)], town.layer(layer), :set)
  }

  eroder.erode(edit sites, rows, @whole, town.layer(:built), :clear)
  eroder.erode(edit sites, rows, @solid, reserved, :clear)
}

// Works out one band of `offered` from that of `fitting`.
fn Facing.screen(edit self, rows: Rows, edit access: Access) {
  edit sites = @offered.band(rows)
  sites.copy_from(@fitting.band(rows))
  mass = @mass else return
  var blocked = List<Strip>()
  end = @fitting.width - @width + 1
  for left in 0..end by 64 {
    column = Rect { left, top: rows.top, right: min(left + 64, end), bottom: rows.end }
    access.screen(mass, @fitting, column, edit blocked)
  }

  for strip in blocked { @offered.flip(strip) }
}
