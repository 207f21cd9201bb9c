// The ways into a turned footprint, and the sites at which they're of use before it's built.
import ./approach { Approach, Yard }
import ./basin { Basin }
import ./bitboard { Bitboard }
import ./bits { Merge }
import ./costs
import ./footprint { Footprint, Needs, Tile }
import ./geometry { Cell }
import ./town { Town }

// An entrance or a possible door. One with no `approach` is left to the flood of the whole basin.
internal data Doorway { x: Size, y: Size, needs: Needs, approach: Approach? }

internal inline fn Doorway.cell(self) -> Cell { Cell { x: @x, y: @y } }

// Those with the shortest way out of the building's box are first. `basin` has them all, and the
// cells around the box.
internal data Entry { entrances: List<Doorway>, possible_doors: List<Doorway>, basin: Basin? }

// Returns none for a shape that needs no way in.
internal fn Entry.new(shape: Footprint) -> Entry? {
  tiles = shape.tiles.filter(tile => tile.role is :entrance | :possible_door)
  if tiles.is_empty() { return none }
  yard = Yard.new(shape)
  var bounds = yard.box.grown(1)
  for tile in tiles { bounds = bounds.joined(tile.cell().rect()) }

  basin = Basin.new(shape, yard.box, bounds)
  Entry {
    entrances: doorways(tiles.filter(tile => tile.role is :entrance), yard, basin),
    possible_doors: doorways(tiles.filter(tile => tile.role is :possible_door), yard, basin),
    basin,
  }
}

// They only get approaches until following those would cost more than a flood of the basin.
fn doorways(tiles: [Tile], yard: Yard, basin: Basin?) -> List<Doorway> {
  var found = List<Doorway>(), steps = 0
  for tile in tiles.sorted_by(tile => yard.distance(tile.cell())) {
    is_far = basin is some(whole) and costs.of_approach(steps) > whole.cost()
    approach = if is_far { none } else { Approach.new(yard, tile.cell()) }
    steps += approach?.way_length() else 0
    found.push(Doorway { x: tile.x, y: tile.y, needs: tile.needs, approach })
  }

  found
}

// Roughly its size in memory, in strips.
internal fn Entry.weight(self) -> Int {
  @entrances.sum(entrance => entrance.approach?.weight() else 0)
    + @possible_doors.sum(door => door.approach?.weight() else 0)
}

// Scratch space for a row of sites.
internal type Sieve { wanting: List<u64> = [], served: List<u64> = [] }

internal fn Sieve.new() -> Sieve { Sieve {} }

// Of some fitting sites in the words from (x, y) on, keeps those that would have their way in if
// the building were in nobody's way. The first site of each word has to keep it on the map.
internal inline fn Sieve.run(
  edit self,
  entry: Entry,
  town: Town,
  x: Size,
  y: Size,
  edit sites: [u64],
) {
  for entrance in entry.entrances {
    merge_row(edit sites, town.reached, x + entrance.x, y + entrance.y, :intersection)
  }

  if entry.possible_doors.is_empty() { return }
  @wanting.clear()
  @wanting.extend(sites)
  for door in entry.possible_doors {
    @served.clear()
    @served.extend(@wanting)
    door.keep_usable(town, x, y, edit @served)
    bits.merge_all(edit @wanting, @served, :difference)
    if @wanting.all(word => word == 0) { return }
  }

  bits.merge_all(edit sites, @wanting, :difference)
}

// The same, for the sites at which one doorway has the terrain that it needs, isn't on a building,
// and can be reached now.
internal inline fn Doorway.keep_usable(self, town: Town, x: Size, y: Size, edit sites: [u64]) {
  (left, top) = (x + @x, y + @y)
  merge_row(edit sites, town.reached, left, top, :intersection)

  // Only on the square can a cell that's built on be reached.
  if town.square.has(town.square.x, top) {
    merge_row(edit sites, town.layer(:built), left, top, :difference)
  }

  if @needs.land {
    merge_row(edit sites, town.layer(:land), left, top, :intersection)
  }

  if @needs.water {
    merge_row(edit sites, town.layer(:water), left, top, :intersection)
  }

  if @needs.level {
    merge_row(edit sites, town.layer(:level), left, top, :intersection)
  }

  if @needs.road {
    merge_row(edit sites, town.layer(:road), left, top, :intersection)
  }
}

// Combines some words with a board's cells from (x, y) to the right.
inline fn merge_row(edit words: [u64], board: Bitboard, x: Size, y: Size, how: Merge) {
  (row, last) = (board.row(y)[x >> 6..][..words.size], words.size - 1)
  for at in 0..last {
    words[at] = how.of_words(words[at], bits.window(row[at], row[at + 1], x & 63))
  }

  words[last] = how.of_words(words[last], board.bits_at(x + 64 * last, y))
}
