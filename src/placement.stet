// Judges one site, and builds there. This reads the town as it is now, and nothing that a survey
// has worked out, so a survey that's out of date can't let a bad building in.
part of town

// x and y are the top left cell of the box around the turned footprint.
pub data Site { x: Coordinate, y: Coordinate, rotation: Rotation = :north }

pub type Reason = off_map | lacks(Layer) | occupied | covers_square | covers_door | cuts_off_door

// A cell that prevents a placement. For `cuts_off_door` it's the door, which may be far away.
pub data Obstacle { x: Int, y: Int, reason: Reason }

pub data Refused { obstacles: List<Obstacle> }

Refused is Shown {
  fn text(self) -> Text {
    first = @obstacles.first() else return "can't build there"
    more = if @obstacles.size > 1 { ", and {@obstacles.size - 1} more" } else { "" }
    "can't build there: {first.reason} at ({first.x}, {first.y}){more}"
  }
}

// Lists all that prevents building at a site: first what's wrong under the footprint, and then the
// doors that would be cut off, each in reading order.
pub fn Town.obstacles(self, footprint: Footprint, site: Site) -> List<Obstacle> {
  claim every found: Obstacle {
    if found.reason is not :cuts_off_door {
      result.has(found) == @is_under(footprint.turned(site.rotation).tiles, site, found)
    }
  }

  claim if result.is_empty() {
    every tile in footprint.turned(site.rotation).tiles {
      @suits(tile, site.x + tile.x, site.y + tile.y)
    }
  }

  turned = footprint.turned(site.rotation)
  var obstacles = List<Obstacle>()
  for index, tile in turned.tiles {
    invariant every found: Obstacle {
      obstacles.has(found) == @is_under(turned.tiles[..index], site, found)
    }

    invariant if obstacles.is_empty() {
      every done in turned.tiles[..index] { @suits(done, site.x + done.x, site.y + done.y) }
    }

    @object_to(tile, site.x + tile.x, site.y + tile.y, edit obstacles)
  }

  spec under = obstacles
  for door in @doors_cut_off(turned, site) {
    invariant obstacles.size >= under.size
    invariant every found: Obstacle {
      if found.reason is not :cuts_off_door { obstacles.has(found) == under.has(found) }
    }

    obstacles.push(Obstacle { x: door.x, y: door.y, reason: :cuts_off_door })
  }

  obstacles
}

// Adds a building's solid cells to the `built` layer, and its doors to the `door` layer.
pub fn Town.build(edit self, footprint: Footprint, site: Site) fails Refused {
  claim fails == not (old self).obstacles(footprint, site).is_empty()
  claim if fails { identical(self, old self) }
  claim if fails refused { refused.obstacles == (old self).obstacles(footprint, site) }
  claim if succeeds {
    @adds_to(old self, footprint.turned(site.rotation).tiles, site)
  }

  // No door that could be reached is lost, and the record of what can be reached stays right.
  tested claim if (old self).is_intact() {
    @is_intact()
      and every door in (old self).reachable_doors().cells() { @reachable().has(door.x, door.y) }
  }

  obstacles = @obstacles(footprint, site)
  if not obstacles.is_empty() { fail Refused { obstacles } }

  turned = footprint.turned(site.rotation)
  for index, tile in turned.tiles {
    invariant @adds_to(old self, turned.tiles[..index], site)

    cell = Area { x: site.x + tile.x, y: site.y + tile.y }
    match tile.role {
      :solid => @layers[Int(Layer.built)].fill_within(cell, true)
      :door => @layers[Int(Layer.door)].fill_within(cell, true)
      :open => {}
    }
  }

  @close_off(Rect.at(site.x, site.y, turned.width, turned.height))
}

// Adds an obstacle for each reason that a tile can't go on a cell.
inline fn Town.object_to(self, tile: Tile, x: Int, y: Int, edit obstacles: List<Obstacle>) {
  claim every found: Obstacle {
    obstacles.has(found)
      == ((old obstacles).has(found)
        or (found.x == x and found.y == y and @objects_to(tile, x, y, found.reason)))
  }

  claim obstacles.size >= old obstacles.size
  claim (obstacles.size == old obstacles.size) == @suits(tile, x, y)

  if not (0 <= x < @width and 0 <= y < @height) {
    obstacles.push(Obstacle { x, y, reason: :off_map })
    return
  }

  if tile.needs.land and not @layer(:land).has(x, y) { obstacles.push(lack(:land, x, y)) }
  if tile.needs.water and not @layer(:water).has(x, y) { obstacles.push(lack(:water, x, y)) }
  if tile.needs.level and not @layer(:level).has(x, y) { obstacles.push(lack(:level, x, y)) }
  if tile.needs.road and not @layer(:road).has(x, y) { obstacles.push(lack(:road, x, y)) }
  if @layer(:built).has(x, y) { obstacles.push(Obstacle { x, y, reason: :occupied }) }
  if tile.role is not :solid { return }
  if @square.has(x, y) { obstacles.push(Obstacle { x, y, reason: :covers_square }) }
  if @layer(:door).has(x, y) { obstacles.push(Obstacle { x, y, reason: :covers_door }) }
}

fn lack(layer: Layer, x: Int, y: Int) -> Obstacle { Obstacle { x, y, reason: :lacks(layer) } }

// Lists the doors that can be reached now, and couldn't with the building there. Those right under
// it are left to `object_to`.
fn Town.doors_cut_off(self, turned: Footprint, site: Site) -> List<Cell> {
  solids = turned.solids()
  var covered = List<Strip>(), doors = List<Cell>()
  covered.reserve(solids.size)
  for solid in solids {
    // What hangs over the left edge is shifted out.
    (left, y) = (site.x + solid.x, site.y + solid.y)
    x = max(left, 0)
    if x - left >= 64 or not @reached.is_on_map(x, y) { continue }

    cells = (solid.bits >> (x - left)) & @reached.bits_at(x, y) & ~@square.rect().bits_at(x, y)
    if cells != 0 { covered.push(Strip.at(x, y, cells)) }
  }

  for strip in @cut_off_by(covered) {
    bits.each_set(0, strip.bits & @layer(:door).bits_at(strip.x, strip.y), bit => {
      doors.push(Cell { x: strip.x + bit, y: strip.y })
    })
  }

  doors.sorted_by(door => (door.y, door.x))
}

// Whether this is a reason that one of the tiles can't go where it would lie.
pub spec fn Town.is_under(self, tiles: [Tile], site: Site, found: Obstacle) -> Bool {
  any tile in tiles {
    found.x == site.x + tile.x
      and found.y == site.y + tile.y
      and @objects_to(tile, found.x, found.y, found.reason)
  }
}

pub spec fn Town.objects_to(self, tile: Tile, x: Int, y: Int, reason: Reason) -> Bool {
  is_on_map = 0 <= x < @width and 0 <= y < @height
  match reason {
    :off_map => not is_on_map
    :lacks(layer) => is_on_map and asks_for(tile, layer) and not @holds(layer, x, y)
    :occupied => @holds(:built, x, y)
    :covers_square => tile.role is :solid and @square.holds(x, y)
    :covers_door => tile.role is :solid and @holds(:door, x, y)
    :cuts_off_door => false
  }
}

pub spec fn asks_for(tile: Tile, layer: Layer) -> Bool {
  match layer {
    :land => tile.needs.land
    :water => tile.needs.water
    :level => tile.needs.level
    :road => tile.needs.road
    :built | :door => false
  }
}

// It has the layers of the earlier town, with the solid tiles and the doors added.
pub spec fn Town.adds_to(self, before: Town, tiles: [Tile], site: Site) -> Bool {
  every layer: Layer, x: Int, y: Int {
    @holds(layer, x, y)
      == (before.holds(layer, x, y)
        or (layer is :built and has_role_at(tiles, :solid, x - site.x, y - site.y))
        or (layer is :door and has_role_at(tiles, :door, x - site.x, y - site.y)))
  }
}

// The cell is on the map, has all that the tile needs, and has nothing in its way.
spec fn Town.suits(self, tile: Tile, x: Int, y: Int) -> Bool {
  0 <= x < @width
    and 0 <= y < @height
    and (not tile.needs.land or @layer(:land).has(x, y))
    and (not tile.needs.water or @layer(:water).has(x, y))
    and (not tile.needs.level or @layer(:level).has(x, y))
    and (not tile.needs.road or @layer(:road).has(x, y))
    and not @layer(:built).has(x, y)
    and not (tile.role is :solid and (@layer(:door).has(x, y) or @square.has(x, y)))
}
