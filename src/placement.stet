// Judges one site, and builds there. This reads the town as it is now, and nothing that a survey
// has worked out, so a survey that's out of date can't let a bad building in.
part of town

// x and y are the top left cell of the box around the turned footprint.
pub data Site { x: Coordinate, y: Coordinate, rotation: Rotation = :north }

pub type Reason =
  | off_map
  | lacks(Layer)
  | occupied
  | covers_square
  | covers_door
  | cuts_off_door
  | no_way_in

// A cell that prevents a placement. For `cuts_off_door` it's the door, which may be far away.
pub data Obstacle { x: Int, y: Int, reason: Reason }

pub data Refused { obstacles: List<Obstacle> }

Refused is Shown {
  fn text(self) -> Text {
    first = @obstacles.first() else return "can't build there"
    more = if @obstacles.size > 1 { ", and {@obstacles.size - 1} more" } else { "" }
    "can't build there: {first.reason} at ({first.x}, {first.y}){more}"
  }
}

// Lists all that prevents building at a site: first what's wrong under the footprint, then the
// doors that would be cut off, and then the building's own that are no way in, each in reading
// order.
pub fn Town.obstacles(self, footprint: Footprint, site: Site) -> List<Obstacle> {
  claim every found: Obstacle {
    result.has(found) == @prevents(footprint.turned(site.rotation).tiles, site, found)
  }

  claim (every found in result { found.reason is :cuts_off_door | :no_way_in })
    == @fits(footprint.turned(site.rotation).tiles, site.x, site.y)

  turned = footprint.turned(site.rotation)
  var obstacles = List<Obstacle>()
  for index, tile in turned.tiles {
    invariant every found: Obstacle {
      obstacles.has(found) == @is_under(turned.tiles[..index], site, found)
    }

    @object_to(tile, site.x + tile.x, site.y + tile.y, edit obstacles)
  }

  cut_off = @cells_cut_off(turned, site)
  doors = @doors_in(cut_off)
  for at, door in doors {
    invariant every found: Obstacle {
      obstacles.has(found)
        == (@is_under(turned.tiles, site, found)
          or (found.reason is :cuts_off_door and doors[..at].has(Cell { x: found.x, y: found.y })))
    }

    obstacles.push(Obstacle { x: door.x, y: door.y, reason: :cuts_off_door })
  }

  @blame_ways_in(turned, site, cut_off, edit obstacles)
  proof fits_unless_objected_to(self, turned.tiles, site)
  obstacles
}

// Lists the cells that a building would have as its doors at a site, in reading order, including
// those that it would share. It's empty if the site would be refused.
pub fn Town.preview(self, footprint: Footprint, site: Site) -> List<Cell> {
  claim every cell: Cell {
    result.has(cell)
      == (@obstacles(footprint, site).is_empty()
        and @gives_door(footprint.turned(site.rotation).tiles, site, cell.x, cell.y))
  }

  claim are_in_reading_order(result)

  if not @obstacles(footprint, site).is_empty() { return [] }
  @doors_of(footprint.turned(site.rotation), site)
}

// Adds a building's solid cells to the `built` layer and its doors to the `door` layer, and turns
// its dug cells into water that isn't land, level or road.
pub fn Town.build(edit self, footprint: Footprint, site: Site) fails Refused {
  spec tiles = footprint.turned(site.rotation).tiles

  claim fails == not (old self).obstacles(footprint, site).is_empty()
  claim if fails { identical(self, old self) }
  claim if fails refused { refused.obstacles == (old self).obstacles(footprint, site) }
  claim if succeeds {
    adds_to(
      @layers,
      old @layers,
      footprint.turned(site.rotation).tiles,
      site,
      (old self).preview(footprint, site),
    )
  }

  // Nothing of the square or of another building is dug.
  claim every layer: Layer, x: Int, y: Int {
    if layer is not :door and (@square.holds(x, y) or (old self).holds(:built, x, y)) {
      @holds(layer, x, y) == (old self).holds(layer, x, y)
    }
  }

  // No door is dug or built on, even if nobody can reach it for now.
  claim every layer: Layer, x: Int, y: Int {
    if (old self).holds(:door, x, y) { @holds(layer, x, y) == (old self).holds(layer, x, y) }
  }

  // No door that could be reached is lost.
  claim every door: Cell {
    if (old self).holds(:door, door.x, door.y) and (old self).can_reach(door) { @can_reach(door) }
  }

  // The building has a way in: each entrance is a door that people can walk to, and so is the
  // possible door that it took. If it has any possible doors, it took one.
  claim if succeeds {
    every tile in tiles {
      if tile.role is :entrance or (old self).takes(tiles, site, tile) {
        @has_way_in_at(site.x + tile.x, site.y + tile.y)
      }
    }
  }

  claim if succeeds and (any tile in tiles { tile.role is :possible_door }) {
    any tile in tiles { (old self).takes(tiles, site, tile) }
  }

  obstacles = @obstacles(footprint, site)
  if not obstacles.is_empty() { fail Refused { obstacles } }

  turned = footprint.turned(site.rotation)
  doors = @doors_of(turned, site)
  proof nothing_is_blamed(self, turned.tiles, site)
  spec before = self
  for index, tile in turned.tiles {
    invariant @layers.size == 6 and every cells in @layers { cells.is_size_of(@reached) }
    invariant adds_to(@layers, before.layers, turned.tiles[..index], site, doors[..0])

    cell = Area { x: site.x + tile.x, y: site.y + tile.y }
    match tile.role {
      :solid => @layers[Int(Layer.built)].fill_within(cell, true)
      :dug => dig(edit @layers, cell)
      :open | :door | :entrance | :possible_door => {}
    }
  }

  for index, door in doors {
    invariant @layers.size == 6 and every cells in @layers { cells.is_size_of(@reached) }
    invariant adds_to(@layers, before.layers, turned.tiles, site, doors[..index])

    @layers[Int(Layer.door)].fill_within(Area { x: door.x, y: door.y }, true)
  }

  (ground, box) =
    (ground_of(@layers, @square), Rect.at(site.x, site.y, turned.width, turned.height))
  proof ground_changed(@reached, ground_in(before.layers, @square), ground.cells(), @square, box)
  ground.close_off(edit @reached, box)
  proof same_ground(ground.cells(), before.ground_around(turned.tiles, site), @square)
  prove every door: Cell { not before.loses_door(turned.tiles, site, door) } by {
    prove not before.prevents(turned.tiles, site, Obstacle {
      x: door.x,
      y: door.y,
      reason: :cuts_off_door,
    })
  }

  prove every tile in turned.tiles {
    if tile.role is :entrance or before.takes(turned.tiles, site, tile) {
      @has_way_in_at(site.x + tile.x, site.y + tile.y)
    }
  } by {
    prove before.would_reach(turned.tiles, site, site.x + tile.x, site.y + tile.y)
    prove before.gives_door(turned.tiles, site, site.x + tile.x, site.y + tile.y)
    prove doors.has(Cell { x: site.x + tile.x, y: site.y + tile.y })
    prove @holds(:door, site.x + tile.x, site.y + tile.y)
  }
}

// This takes a town's layers, since it's needed in the middle of an edit.
inline fn dig(edit layers: [Bitboard], cell: Area) {
  layers[Int(Layer.water)].fill_within(cell, true)
  layers[Int(Layer.land)].fill_within(cell, false)
  layers[Int(Layer.level)].fill_within(cell, false)
  layers[Int(Layer.road)].fill_within(cell, false)
}

proof fn fits_unless_objected_to(town: Town, tiles: [Tile], site: Site) {
  claim town.fits(tiles, site.x, site.y)
    == every found: Obstacle { not town.is_under(tiles, site, found) }

  if every found: Obstacle { not town.is_under(tiles, site, found) } {
    prove every tile in tiles { town.suits(tile, site.x + tile.x, site.y + tile.y) } by {
      suits_unless_objected_to(town, tile, site.x + tile.x, site.y + tile.y)
    }
  }
}

proof fn suits_unless_objected_to(town: Town, tile: Tile, x: Int, y: Int) {
  require every reason: Reason { not town.objects_to(tile, x, y, reason) }
  claim town.suits(tile, x, y)

  prove not town.objects_to(tile, x, y, :off_map)
  prove not town.objects_to(tile, x, y, :lacks(:land))
  prove not town.objects_to(tile, x, y, :lacks(:water))
  prove not town.objects_to(tile, x, y, :lacks(:level))
  prove not town.objects_to(tile, x, y, :lacks(:road))
  prove not town.objects_to(tile, x, y, :occupied)
  prove not town.objects_to(tile, x, y, :covers_square)
  prove not town.objects_to(tile, x, y, :covers_door)
}

// Where there's no obstacle, people could walk to each entrance, and some possible door serves.
proof fn nothing_is_blamed(town: Town, tiles: [Tile], site: Site) {
  require town.fits(tiles, site.x, site.y),
    every found: Obstacle { not town.prevents(tiles, site, found) }
  claim every tile in tiles { not town.is_blamed(tiles, site, tile) } by {
    prove not town.prevents(tiles, site, Obstacle {
      x: site.x + tile.x,
      y: site.y + tile.y,
      reason: :no_way_in,
    })
  }
}

// Adds an obstacle for each reason that a tile can't go on a cell.
inline fn Town.object_to(self, tile: Tile, x: Int, y: Int, edit obstacles: List<Obstacle>) {
  claim every found: Obstacle {
    obstacles.has(found)
      == ((old obstacles).has(found)
        or (found.x == x and found.y == y and @objects_to(tile, x, y, found.reason)))
  }

  claim obstacles.size >= old obstacles.size
  claim (obstacles.size == old obstacles.size) == @suits(tile, x, y)

  if not (0 <= x < @width and 0 <= y < @height) {
    obstacles.push(Obstacle { x, y, reason: :off_map })
    return
  }

  if tile.role is :possible_door { return }
  if tile.needs.land and not @layer(:land).has(x, y) { obstacles.push(lack(:land, x, y)) }
  if tile.needs.water and not @layer(:water).has(x, y) { obstacles.push(lack(:water, x, y)) }
  if tile.needs.level and not @layer(:level).has(x, y) { obstacles.push(lack(:level, x, y)) }
  if tile.needs.road and not @layer(:road).has(x, y) { obstacles.push(lack(:road, x, y)) }
  if @layer(:built).has(x, y) { obstacles.push(Obstacle { x, y, reason: :occupied }) }
  if not tile.role.is_barrier() { return }
  if @square.has(x, y) { obstacles.push(Obstacle { x, y, reason: :covers_square }) }
  if @layer(:door).has(x, y) { obstacles.push(Obstacle { x, y, reason: :covers_door }) }
}

fn lack(layer: Layer, x: Int, y: Int) -> Obstacle { Obstacle { x, y, reason: :lacks(layer) } }

// Returns the cells that can be reached now, and couldn't with the building there, apart from those
// that it would dig or be built on.
fn Town.cells_cut_off(self, turned: Footprint, site: Site) -> List<Strip> {
  spec before = ground_in(@layers, @square)
  spec after = @ground_around(turned.tiles, site)

  claim every cell: Cell {
    is_listed(result, cell.x, cell.y)
      == (@can_reach(cell)
        and not has_barrier_at(turned.tiles, cell.x - site.x, cell.y - site.y)
        and not is_reached(after, @square, cell))
  }

  claim @are_cut_off(turned.tiles, site, result)

  covered = @reached_under(turned.strips_of(tile => tile.role.is_barrier()), site)
  proof ground_changed(@reached, before, after, @square, largest_map)
  cut_off_by(@reached, @square, covered, proof_only(after))
}

// Adds an obstacle for each entrance that couldn't be reached, and for each possible door if none
// serves.
inline fn Town.blame_ways_in(
  self,
  turned: Footprint,
  site: Site,
  cut_off: [Strip],
  edit obstacles: List<Obstacle>,
) {
  proved require @are_cut_off(turned.tiles, site, cut_off)
  claim every found: Obstacle {
    obstacles.has(found)
      == ((old obstacles).has(found)
        or (found.reason is :no_way_in and @is_no_way_in(turned.tiles, site, found.x, found.y)))
  }

  has_door = @door_to_take(turned, site, cut_off) is not none
  for index, tile in turned.tiles {
    invariant every found: Obstacle {
      obstacles.has(found)
        == ((old obstacles).has(found)
          or (found.reason is :no_way_in
            and 0 <= found.x < @width
            and 0 <= found.y < @height
            and any done in turned.tiles[..index] {
              found.x == site.x + done.x
                and found.y == site.y + done.y
                and @is_blamed(turned.tiles, site, done)
            }))
    }

    if tile.role is not :entrance | :possible_door { continue }
    (x, y) = (site.x + tile.x, site.y + tile.y)
    has_way_in = if tile.role is :entrance { @still_reaches(cut_off, x, y) } else { has_door }
    if @reached.is_on_map(x, y) and not has_way_in {
      obstacles.push(Obstacle { x, y, reason: :no_way_in })
    }
  }
}

// Lists the doors that a building gets at a site.
fn Town.doors_of(self, turned: Footprint, site: Site) -> List<Cell> {
  claim every cell: Cell {
    result.has(cell) == @gives_door(turned.tiles, site, cell.x, cell.y)
  }

  claim are_in_reading_order(result)
  claim if (any tile in turned.tiles { @serves(turned.tiles, site, tile) }) {
    any tile in turned.tiles { @takes(turned.tiles, site, tile) }
  }

  taken = if turned.tiles.any(tile => tile.role is :possible_door) {
    @door_to_take(turned, site, @cells_cut_off(turned, site))
  } else {
    none
  }

  var doors = List<Cell>()
  for index, tile in turned.tiles {
    invariant every cell: Cell {
      doors.has(cell) == any done in turned.tiles[..index] {
        cell.x == site.x + done.x
          and cell.y == site.y + done.y
          and (done.role is :door | :entrance or taken == done)
      }
    }

    invariant every door in doors, later in index..turned.tiles.size {
      door.is_before(site.x + turned.tiles[later].x, site.y + turned.tiles[later].y)
    }

    if tile.role is :door | :entrance or taken == tile {
      doors.push(Cell { x: site.x + tile.x, y: site.y + tile.y })
    }
  }

  doors
}

// Returns the first possible door that serves.
inline fn Town.door_to_take(self, turned: Footprint, site: Site, cut_off: [Strip]) -> Tile? {
  proved require @are_cut_off(turned.tiles, site, cut_off)
  claim if result is some(door) {
    turned.tiles.has(door) and @takes(turned.tiles, site, door)
  } else {
    every tile in turned.tiles { not @serves(turned.tiles, site, tile) }
  }

  proof tiles_are_in_order(turned)
  for tile in turned.tiles {
    if tile.role is not :possible_door { continue }
    (x, y) = (site.x + tile.x, site.y + tile.y)
    if @is_free_with(tile.needs, x, y) and @still_reaches(cut_off, x, y) { return tile }
  }

  none
}

// Whether a cell has some terrain, and isn't on a building.
fn Town.is_free_with(self, needs: Needs, x: Int, y: Int) -> Bool {
  (not needs.land or @layer(:land).has(x, y))
    and (not needs.water or @layer(:water).has(x, y))
    and (not needs.level or @layer(:level).has(x, y))
    and (not needs.road or @layer(:road).has(x, y))
    and not @layer(:built).has(x, y)
}

// Whether people could still walk to a cell that a building isn't built on, if it cuts these off.
fn Town.still_reaches(self, cut_off: [Strip], x: Int, y: Int) -> Bool {
  claim result == (@reached.holds(x, y) and not is_listed(cut_off, x, y))

  @reached.has(x, y) and not cut_off.any(strip => strip.has(x, y))
}

// Returns the reached cells that some of a building's barriers would take out of the ground.
inline fn Town.reached_under(self, barriers: [Strip], site: Site) -> List<Strip> {
  claim every x: Int, y: Int {
    is_listed(result, x, y)
      == (is_listed(barriers, x - site.x, y - site.y)
        and @reached.holds(x, y)
        and not @square.holds(x, y))
  }

  var covered = List<Strip>()
  covered.reserve(barriers.size)
  for at, barrier in barriers {
    invariant every x: Int, y: Int {
      is_listed(covered, x, y)
        == (is_listed(barriers[..at], x - site.x, y - site.y)
          and @reached.holds(x, y)
          and not @square.holds(x, y))
    }

    // What hangs over the left edge is shifted out.
    (left, y) = (site.x + barrier.x, site.y + barrier.y)
    x = max(left, 0)
    if x - left >= 64 or not @reached.is_on_map(x, y) { continue }

    cells = (barrier.bits >> (x - left)) & @reached.bits_at(x, y) & ~@square.rect().bits_at(x, y)
    prove every bit in 0..64 {
      has_bit(cells, bit)
        == (has_bit(barrier.bits, x + bit - left)
          and @reached.holds(x + bit, y)
          and not @square.holds(x + bit, y))
    }

    if cells != 0 { covered.push(Strip.at(x, y, cells)) }
  }

  covered
}

// Lists the doors that some strips have, in reading order.
inline fn Town.doors_in(self, strips: [Strip]) -> List<Cell> {
  claim every cell: Cell {
    result.has(cell) == (is_listed(strips, cell.x, cell.y) and @holds(:door, cell.x, cell.y))
  }

  var doors = List<Cell>()
  for strip in strips {
    Strip { ..strip, bits: strip.bits & @layer(:door).bits_at(strip.x, strip.y) }.list(edit doors)
  }

  doors.sorted_by(door => (door.y, door.x))
}

// Whether this prevents putting some tiles at a site.
pub spec fn Town.prevents(self, tiles: [Tile], site: Site, found: Obstacle) -> Bool {
  match found.reason {
    :cuts_off_door => @loses_door(tiles, site, Cell { x: found.x, y: found.y })
    :no_way_in => @is_no_way_in(tiles, site, found.x, found.y)
    else => @is_under(tiles, site, found)
  }
}

// Whether a cell of the map is an entrance that people couldn't walk to, or a possible door when
// none serves.
pub spec fn Town.is_no_way_in(self, tiles: [Tile], site: Site, x: Int, y: Int) -> Bool {
  0 <= x < @width and 0 <= y < @height and any tile in tiles {
    x == site.x + tile.x and y == site.y + tile.y and @is_blamed(tiles, site, tile)
  }
}

pub spec fn Town.is_blamed(self, tiles: [Tile], site: Site, tile: Tile) -> Bool {
  match tile.role {
    :entrance => not @would_reach(tiles, site, site.x + tile.x, site.y + tile.y)
    :possible_door => not any other in tiles { @serves(tiles, site, other) }
    :solid | :open | :door | :dug => false
  }
}

// Whether one of the tiles is a possible door that has the terrain that it needs, isn't on a
// building, and could be walked to.
pub spec fn Town.serves(self, tiles: [Tile], site: Site, tile: Tile) -> Bool {
  (x, y) = (site.x + tile.x, site.y + tile.y)
  tile.role is :possible_door and @is_clear_for(tile, x, y) and @would_reach(tiles, site, x, y)
}

// Whether people could walk to a cell with the tiles at a site.
pub spec fn Town.would_reach(self, tiles: [Tile], site: Site, x: Int, y: Int) -> Bool {
  0 <= x < @width
    and 0 <= y < @height
    and is_reached(@ground_around(tiles, site), @square, Cell { x, y })
}

// Whether a cell is a door that can be reached, and that the tiles would cut off without digging it
// or being built on it.
pub spec fn Town.loses_door(self, tiles: [Tile], site: Site, cell: Cell) -> Bool {
  ground = @ground_around(tiles, site)
  @holds(:door, cell.x, cell.y)
    and @can_reach(cell)
    and not has_barrier_at(tiles, cell.x - site.x, cell.y - site.y)
    and not is_reached(ground, @square, cell)
}

// The cells that people could stand on with the tiles at a site.
pub spec fn Town.ground_around(self, tiles: [Tile], site: Site) -> Cells {
  opaque

  claim every cell: Cell {
    result.has(cell)
      == (ground_in(@layers, @square).has(cell)
        and (@square.holds(cell.x, cell.y)
          or not has_barrier_at(tiles, cell.x - site.x, cell.y - site.y)))
  }

  ground_in(@layers, @square).filter(cell => {
    @square.holds(cell.x, cell.y) or not has_barrier_at(tiles, cell.x - site.x, cell.y - site.y)
  })
}

pub spec fn has_barrier_at(tiles: [Tile], x: Int, y: Int) -> Bool {
  has_role_at(tiles, :solid, x, y) or has_role_at(tiles, :dug, x, y)
}

// Whether this is a reason that one of the tiles can't go where it would lie.
pub spec fn Town.is_under(self, tiles: [Tile], site: Site, found: Obstacle) -> Bool {
  any tile in tiles {
    found.x == site.x + tile.x
      and found.y == site.y + tile.y
      and @objects_to(tile, found.x, found.y, found.reason)
  }
}

pub spec fn Town.objects_to(self, tile: Tile, x: Int, y: Int, reason: Reason) -> Bool {
  is_on_map = 0 <= x < @width and 0 <= y < @height
  if tile.role is :possible_door { return reason is :off_map and not is_on_map }
  match reason {
    :off_map => not is_on_map
    :lacks(layer) => is_on_map and asks_for(tile, layer) and not @holds(layer, x, y)
    :occupied => @holds(:built, x, y)
    :covers_square => tile.role is :solid | :dug and @square.holds(x, y)
    :covers_door => tile.role is :solid | :dug and @holds(:door, x, y)
    :cuts_off_door | :no_way_in => false
  }
}

pub spec fn asks_for(tile: Tile, layer: Layer) -> Bool {
  match layer {
    :land => tile.needs.land
    :water => tile.needs.water
    :level => tile.needs.level
    :road => tile.needs.road
    :built | :door => false
  }
}

// People could walk to one of the tiles that aren't barriers just if they can now, and it's not
// listed.
spec fn Town.are_cut_off(self, tiles: [Tile], site: Site, cells: [Strip]) -> Bool {
  every tile in tiles {
    (x, y) = (site.x + tile.x, site.y + tile.y)
    tile.role is :solid | :dug
      or @would_reach(tiles, site, x, y) == (@reached.holds(x, y) and not is_listed(cells, x, y))
  }
}

// Whether a cell is a door that people can walk to.
pub spec fn Town.has_way_in_at(self, x: Int, y: Int) -> Bool {
  0 <= x < @width and 0 <= y < @height and @holds(:door, x, y) and @can_reach(Cell { x, y })
}

// So none is listed twice.
pub spec fn are_in_reading_order(cells: [Cell]) -> Bool {
  every later in 0..cells.size, at in 0..later {
    cells[at].is_before(cells[later].x, cells[later].y)
  }
}

// Whether a cell would be one of the doors of the tiles at a site.
pub spec fn Town.gives_door(self, tiles: [Tile], site: Site, x: Int, y: Int) -> Bool {
  any tile in tiles {
    x == site.x + tile.x
      and y == site.y + tile.y
      and (tile.role is :door | :entrance or @takes(tiles, site, tile))
  }
}

// Whether a tile is the first possible door that serves, in reading order.
pub spec fn Town.takes(self, tiles: [Tile], site: Site, tile: Tile) -> Bool {
  @serves(tiles, site, tile) and not any other in tiles {
    @serves(tiles, site, other) and (other.y < tile.y or (other.y == tile.y and other.x < tile.x))
  }
}

// The layers are the earlier ones, with the solid tiles and the doors added, and with water as the
// only terrain of the dug tiles.
pub spec fn adds_to(
  layers: [Bitboard],
  before: [Bitboard],
  tiles: [Tile],
  site: Site,
  doors: [Cell],
) -> Bool {
  layers.size == 6 and before.size == 6 and every layer: Layer, x: Int, y: Int {
    was_set = before[Int(layer)].holds(x, y)
    is_dug = has_role_at(tiles, :dug, x - site.x, y - site.y)
    layers[Int(layer)].holds(x, y) == match layer {
      :land | :level | :road => was_set and not is_dug
      :water => was_set or is_dug
      :built => was_set or has_role_at(tiles, :solid, x - site.x, y - site.y)
      :door => was_set or any door in doors { door.x == x and door.y == y }
    }
  }
}

// Whether each tile has what it needs with the top left of their box at (x, y), doors elsewhere
// aside.
pub spec fn Town.fits(self, tiles: [Tile], x: Int, y: Int) -> Bool {
  every tile in tiles { @suits(tile, x + tile.x, y + tile.y) }
}

// The cell is on the map, and unless the tile is a possible door, it's clear for it.
pub spec fn Town.suits(self, tile: Tile, x: Int, y: Int) -> Bool {
  0 <= x < @width
    and 0 <= y < @height
    and (tile.role is :possible_door or @is_clear_for(tile, x, y))
}

// The cell has all that the tile needs, and has nothing in its way.
pub spec fn Town.is_clear_for(self, tile: Tile, x: Int, y: Int) -> Bool {
  (not tile.needs.land or @holds(:land, x, y))
    and (not tile.needs.water or @holds(:water, x, y))
    and (not tile.needs.level or @holds(:level, x, y))
    and (not tile.needs.road or @holds(:road, x, y))
    and not @holds(:built, x, y)
    and not (tile.role is :solid | :dug and (@holds(:door, x, y) or @square.holds(x, y)))
}
