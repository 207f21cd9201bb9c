// Judges one site, and builds there. This reads the town as it is now, and nothing that a survey
// has worked out, so a survey that's out of date can't let a bad building in.
part of town

// x and y are the top left cell of the box around the turned footprint.
pub data Site { x: Coordinate, y: Coordinate, rotation: Rotation = :north }

pub type Reason = off_map | lacks(Layer) | occupied | covers_square | covers_door | cuts_off_door

// A cell that prevents a placement. For `cuts_off_door` it's the door, which may be far away.
pub data Obstacle { x: Int, y: Int, reason: Reason }

pub data Refused { obstacles: List<Obstacle> }

Refused is Shown {
  fn text(self) -> Text {
    first = @obstacles.first() else return "can't build there"
    more = if @obstacles.size > 1 { ", and {@obstacles.size - 1} more" } else { "" }
    "can't build there: {first.reason} at ({first.x}, {first.y}){more}"
  }
}

// Lists all that prevents building at a site: first what's wrong under the footprint, and then the
// doors that would be cut off, each in reading order.
pub fn Town.obstacles(self, footprint: Footprint, site: Site) -> List<Obstacle> {
  claim if result.is_empty() {
    every tile in footprint.turned(site.rotation).tiles {
      @suits(tile, site.x + tile.x, site.y + tile.y)
    }
  }

  turned = footprint.turned(site.rotation)
  var obstacles = List<Obstacle>()
  for index, tile in turned.tiles {
    invariant if obstacles.is_empty() {
      every done in turned.tiles[..index] { @suits(done, site.x + done.x, site.y + done.y) }
    }

    @object_to(tile, site.x + tile.x, site.y + tile.y, edit obstacles)
  }

  for door in @doors_cut_off(turned, site) {
    obstacles.push(Obstacle { x: door.x, y: door.y, reason: :cuts_off_door })
  }

  obstacles
}

// Adds a building's solid cells to the `built` layer, and its doors to the `door` layer.
pub fn Town.build(edit self, footprint: Footprint, site: Site) fails Refused {
  claim fails == not (old self).obstacles(footprint, site).is_empty()
  claim if fails { identical(self, old self) }

  // No door that could be reached is lost, and the record of what can be reached stays right.
  tested claim if (old self).is_intact() {
    @is_intact()
      and every door in (old self).reachable_doors().cells() { @reachable().has(door.x, door.y) }
  }

  obstacles = @obstacles(footprint, site)
  if not obstacles.is_empty() { fail Refused { obstacles } }

  turned = footprint.turned(site.rotation)
  for tile in turned.tiles {
    cell = Area { x: site.x + tile.x, y: site.y + tile.y }
    match tile.role {
      :solid => @layers[Int(Layer.built)].fill_within(cell, true)
      :door => @layers[Int(Layer.door)].fill_within(cell, true)
      :open => {}
    }
  }

  @close_off(Rect.at(site.x, site.y, turned.width, turned.height))
}

// Adds an obstacle for each reason that a tile can't go on a cell.
inline fn Town.object_to(self, tile: Tile, x: Int, y: Int, edit obstacles: List<Obstacle>) {
  claim obstacles.size >= old obstacles.size
  claim (obstacles.size == old obstacles.size) == @suits(tile, x, y)

  if not (0 <= x < @width and 0 <= y < @height) {
    obstacles.push(Obstacle { x, y, reason: :off_map })
    return
  }

  if tile.needs.land and not @layer(:land).has(x, y) { obstacles.push(lack(:land, x, y)) }
  if tile.needs.water and not @layer(:water).has(x, y) { obstacles.push(lack(:water, x, y)) }
  if tile.needs.level and not @layer(:level).has(x, y) { obstacles.push(lack(:level, x, y)) }
  if tile.needs.road and not @layer(:road).has(x, y) { obstacles.push(lack(:road, x, y)) }
  if @layer(:built).has(x, y) { obstacles.push(Obstacle { x, y, reason: :occupied }) }
  if tile.role is not :solid { return }
  if @square.has(x, y) { obstacles.push(Obstacle { x, y, reason: :covers_square }) }
  if @layer(:door).has(x, y) { obstacles.push(Obstacle { x, y, reason: :covers_door }) }
}

fn lack(layer: Layer, x: Int, y: Int) -> Obstacle { Obstacle { x, y, reason: :lacks(layer) } }

// Lists the doors that can be reached now, and couldn't with the building there. Those right under
// it are left to `object_to`.
fn Town.doors_cut_off(self, turned: Footprint, site: Site) -> List<Cell> {
  solids = turned.solids()
  var covered = List<Strip>(), doors = List<Cell>()
  covered.reserve(solids.size)
  for solid in solids {
    // What hangs over the left edge is shifted out.
    (left, y) = (site.x + solid.x, site.y + solid.y)
    x = max(left, 0)
    if x - left >= 64 or not @reached.is_on_map(x, y) { continue }

    cells = (solid.bits >> (x - left)) & @reached.bits_at(x, y) & ~@square.rect().bits_at(x, y)
    if cells != 0 { covered.push(Strip.at(x, y, cells)) }
  }

  for strip in @cut_off_by(covered) {
    bits.each_set(0, strip.bits & @layer(:door).bits_at(strip.x, strip.y), bit => {
      doors.push(Cell { x: strip.x + bit, y: strip.y })
    })
  }

  doors.sorted_by(door => (door.y, door.x))
}

// The cell is on the map, has all that the tile needs, and has nothing in its way.
spec fn Town.suits(self, tile: Tile, x: Int, y: Int) -> Bool {
  0 <= x < @width
    and 0 <= y < @height
    and (not tile.needs.land or @layer(:land).has(x, y))
    and (not tile.needs.water or @layer(:water).has(x, y))
    and (not tile.needs.level or @layer(:level).has(x, y))
    and (not tile.needs.road or @layer(:road).has(x, y))
    and not @layer(:built).has(x, y)
    and not (tile.role is :solid and (@layer(:door).has(x, y) or @square.has(x, y)))
}
