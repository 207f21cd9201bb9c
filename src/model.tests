// The package's rules, worked out a cell at a time. This reads a town's layers and a footprint's
// tiles, and calls nothing else of the package.
import ./footprint { Footprint, Role, Tile }
import ./geometry { Cell }
import ./town { Obstacle, Reason, Site, Town }

pub fn is_square(town: Town, x: Int, y: Int) -> Bool {
  square = town.square
  square.x <= x < square.x + square.width and square.y <= y < square.y + square.height
}

// Returns whether each cell, in reading order, can be walked to from the square once the `covered`
// cells are built on or dug.
pub fn reachable(town: Town, covered: [(Int, Int)]) -> List<Bool> {
  var reached = List.filled(town.width * town.height, false)
  var pending: List<(Int, Int)> = [(town.square.x, town.square.y)]
  while pending.pop() is some((x, y)) {
    if not (0 <= x < town.width and 0 <= y < town.height) or reached[y * town.width + x] {
      continue
    }

    has_ground = town.layer(:land).has(x, y) or town.layer(:road).has(x, y)
    is_built = town.layer(:built).has(x, y) or covered.has((x, y))
    if is_square(town, x, y) or (has_ground and not is_built) {
      reached[y * town.width + x] = true
      pending.extend([(x - 1, y), (x + 1, y), (x, y - 1), (x, y + 1)])
    }
  }

  reached
}

// The same, once a building stands. A dug cell is then neither land nor road.
fn reachable_after(town: Town, cells: [(Int, Int, Tile)]) -> List<Bool> {
  reachable(town, with_role(cells, :solid) + with_role(cells, :dug))
}

// Returns each tile with the cell that it lies on, by making one quarter turn at a time.
pub fn laid_out(footprint: Footprint, site: Site) -> List<(Int, Int, Tile)> {
  var cells: List<(Int, Int, Tile)> = footprint.tiles.map(tile => (Int(tile.x), Int(tile.y), tile))
  for _ in 0..Int(site.rotation) { cells = cells.map(((x, y, tile)) => (-y, x, tile)) }
  left = cells.map(cell => cell.0).min() else panic("a footprint has a tile")
  top = cells.map(cell => cell.1).min() else panic("a footprint has a tile")
  cells.map(((x, y, tile)) => (site.x + x - left, site.y + y - top, tile))
}

pub fn obstacles(town: Town, footprint: Footprint, site: Site) -> List<Obstacle> {
  cells = laid_out(footprint, site)
  obstacles_under(town, cells).sorted_by(found => (found.y, found.x))
    + lost_doors(town, cells)
    + missing_ways_in(town, cells)
}

// Whether the footprint has what it needs at a site, doors elsewhere aside.
pub fn fits(town: Town, footprint: Footprint, site: Site) -> Bool {
  obstacles_under(town, laid_out(footprint, site)).is_empty()
}

pub fn is_offered(town: Town, footprint: Footprint, site: Site) -> Bool {
  cells = laid_out(footprint, site)
  fits(town, footprint, site)
    and lost_doors(town, cells).is_empty()
    and missing_ways_in(town, cells).is_empty()
}

pub fn preview(town: Town, footprint: Footprint, site: Site) -> List<Cell> {
  if not is_offered(town, footprint, site) { return [] }
  cells = laid_out(footprint, site)
  choices = serving(town, cells, reachable_after(town, cells))
  var doors = with_role(cells, :door) + with_role(cells, :entrance)
  if choices.min_by(((x, y)) => (y, x)) is some(first) { doors.push(first) }
  doors.sorted_by(((x, y)) => (y, x)).map(((x, y)) => Cell { x, y })
}

fn obstacles_under(town: Town, cells: [(Int, Int, Tile)]) -> List<Obstacle> {
  var found = List<Obstacle>()
  for (x, y, tile) in cells {
    if x < 0 or y < 0 or x >= town.width or y >= town.height {
      found.push(Obstacle { x, y, reason: :off_map })
      continue
    }

    if tile.role == :possible_door { continue }
    for reason in faults(town, x, y, tile) { found.push(Obstacle { x, y, reason }) }
  }

  found
}

fn faults(town: Town, x: Int, y: Int, tile: Tile) -> List<Reason> {
  (needs, is_barrier) = (tile.needs, tile.role == :solid or tile.role == :dug)
  checks: [(Bool, Reason); 7] = [
    (needs.land and not town.layer(:land).has(x, y), :lacks(:land)),
    (needs.water and not town.layer(:water).has(x, y), :lacks(:water)),
    (needs.level and not town.layer(:level).has(x, y), :lacks(:level)),
    (needs.road and not town.layer(:road).has(x, y), :lacks(:road)),
    (town.layer(:built).has(x, y), :occupied),
    (is_barrier and is_square(town, x, y), :covers_square),
    (is_barrier and town.layer(:door).has(x, y), :covers_door),
  ]

  checks.filter(check => check.0).map(check => check.1)
}

fn lost_doors(town: Town, cells: [(Int, Int, Tile)]) -> List<Obstacle> {
  covered = with_role(cells, :solid) + with_role(cells, :dug)
  (before, after) = (reachable(town, []), reachable_after(town, cells))
  var found = List<Obstacle>()
  for index in 0..before.size {
    (x, y) = (index % town.width, index / town.width)
    is_lost = before[index] and not after[index] and town.layer(:door).has(x, y)
    if is_lost and not covered.has((x, y)) { found.push(Obstacle { x, y, reason: :cuts_off_door }) }
  }

  found
}

fn missing_ways_in(town: Town, cells: [(Int, Int, Tile)]) -> List<Obstacle> {
  if not cells.any(cell => cell.2.role is :entrance | :possible_door) { return [] }
  after = reachable_after(town, cells)
  var blamed = with_role(cells, :entrance)
  blamed.retain(((x, y)) => is_on_map(town, x, y) and not after[y * town.width + x])
  if serving(town, cells, after).is_empty() {
    blamed.extend(with_role(cells, :possible_door).filter(((x, y)) => is_on_map(town, x, y)))
  }

  blamed.sorted_by(((x, y)) => (y, x)).map(((x, y)) => Obstacle { x, y, reason: :no_way_in })
}

// Lists the possible doors that serve. `after` has the cells that could be walked to.
fn serving(town: Town, cells: [(Int, Int, Tile)], after: [Bool]) -> List<(Int, Int)> {
  usable = cells.filter(((x, y, tile)) => {
    is_on_map(town, x, y) and faults(town, x, y, tile).is_empty() and after[y * town.width + x]
  })

  with_role(usable, :possible_door)
}

fn with_role(cells: [(Int, Int, Tile)], role: Role) -> List<(Int, Int)> {
  cells.filter(cell => cell.2.role == role).map(cell => (cell.0, cell.1))
}

fn is_on_map(town: Town, x: Int, y: Int) -> Bool { 0 <= x < town.width and 0 <= y < town.height }

// Returns the squared distance, in half cells, from the middle of a cell to that of a building.
pub fn distance(footprint: Footprint, site: Site, x: Int, y: Int) -> Int {
  cells = laid_out(footprint, site)
  right = cells.map(cell => cell.0).max() else panic("a footprint has a tile")
  bottom = cells.map(cell => cell.1).max() else panic("a footprint has a tile")
  (site.x + right - 2 * x).pow(2) + (site.y + bottom - 2 * y).pow(2)
}
