// The ways into a turned footprint, and the sites at which they're of use before it's built.
import ./approach { Approach, Yard }
import ./footprint { Footprint, Needs, Role }
import ./geometry { Cell }
import ./town { Town }

// An entrance or a possible door.
internal data Doorway { x: Size, y: Size, needs: Needs, approach: Approach }

internal data Entry { entrances: List<Doorway>, possible_doors: List<Doorway> }

// Returns none for a shape that needs no way in.
internal fn Entry.new(shape: Footprint) -> Entry? {
  if not shape.tiles.any(tile => tile.role is :entrance | :possible_door) { return none }
  yard = Yard.new(shape)
  Entry {
    entrances: doorways(shape, yard, :entrance),
    possible_doors: doorways(shape, yard, :possible_door),
  }
}

fn doorways(shape: Footprint, yard: Yard, role: Role) -> List<Doorway> {
  shape.tiles.filter(tile => tile.role == role).map(tile => {
    approach = Approach.new(yard, Cell { x: tile.x, y: tile.y })
    Doorway { x: tile.x, y: tile.y, needs: tile.needs, approach }
  })
}

// Roughly its size in memory, in strips.
internal fn Entry.weight(self) -> Int {
  @entrances.sum(entrance => entrance.approach.weight())
    + @possible_doors.sum(door => door.approach.weight())
}

// Of some fitting sites among the 64 from (x, y), returns those that would have their way in if the
// building were in nobody's way.
internal inline fn Entry.usable(self, town: Town, x: Size, y: Size, sites: u64) -> u64 {
  var open = sites
  for entrance in @entrances { open &= town.reached.bits_at(x + entrance.x, y + entrance.y) }
  if @possible_doors.is_empty() { return open }

  var wanting = open
  for door in @possible_doors {
    if wanting == 0 { break }
    wanting &= ~door.usable(town, x, y)
  }

  open & ~wanting
}

// Returns those of the 64 sites from (x, y) at which it has the terrain that it needs, isn't on a
// building, and can be reached now. The first site has to keep it on the map.
internal inline fn Doorway.usable(self, town: Town, x: Size, y: Size) -> u64 {
  (left, top) = (x + @x, y + @y)
  var sites = town.reached.bits_at(left, top) & ~town.layer(:built).bits_at(left, top)
  if @needs.land { sites &= town.layer(:land).bits_at(left, top) }
  if @needs.water { sites &= town.layer(:water).bits_at(left, top) }
  if @needs.level { sites &= town.layer(:level).bits_at(left, top) }
  if @needs.road { sites &= town.layer(:road).bits_at(left, top) }
  sites
}
