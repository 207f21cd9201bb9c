// The ways into a turned footprint, and the sites at which they're of use before it's built.
import ./approach { Approach, Yard }
import ./basin { Basin }
import ./bitboard { Bitboard }
import ./bits { Merge }
import ./costs { Cost }
import ./footprint { Footprint, Needs, Tile }
import ./geometry { Cell }
import ./town { Town }

// An entrance or a possible door.
internal data Doorway { cell: Cell, needs: Needs }

// The doorways of one kind. Those with the shortest way out of the building's box are first, and
// the first few have `approaches`.
internal data Doorways { list: List<Doorway>, approaches: List<Approach> }

// `basin` has all the doorways, and the cells around the box. If that's too large to flood, each
// doorway has an approach.
internal data Entry { entrances: Doorways, possible_doors: Doorways, basin: Basin? }
  where basin is not none or (entrances.have_approaches() and possible_doors.have_approaches())

fn Doorways.have_approaches(self) -> Bool { @approaches.size == @list.size }

// Returns none for a shape that needs no way in.
internal fn Entry.new(shape: Footprint) -> Entry? {
  tiles = shape.tiles.filter(tile => tile.role is :entrance | :possible_door)
  if tiles.is_empty() { return none }
  yard = Yard.new(shape)
  var bounds = yard.box.grown(1)
  for tile in tiles { bounds = bounds.joined(tile.cell().rect()) }

  basin = Basin.new(shape, yard.box, bounds)
  Entry {
    entrances: Doorways.new(tiles.filter(tile => tile.role is :entrance), yard, basin),
    possible_doors: Doorways.new(tiles.filter(tile => tile.role is :possible_door), yard, basin),
    basin,
  }
}

// They only get approaches until following those would cost more than a flood of the basin.
fn Doorways.new(tiles: [Tile], yard: Yard, basin: Basin?) -> Doorways {
  list = tiles
    .sorted_by(tile => yard.distance(tile.cell()))
    .map(tile => Doorway { cell: tile.cell(), needs: tile.needs })
  var approaches = List<Approach>(), cost = 0
  for doorway in list {
    if basin is some(whole) and cost > whole.cost() { break }
    approach = Approach.new(yard, doorway.cell)
    cost += costs.of_approach(approach.way_length())
    approaches.push(approach)
  }

  Doorways { list, approaches }
}

// Whether to flood for the doorways from `at` on, when following those before has cost this much.
// The last one isn't worth a flood by itself, unless it has no approach.
internal inline fn Doorways.is_time_to_flood(self, basin: Basin, at: Size, cost: Cost) -> Bool {
  at >= @approaches.size
    or (at < @list.size - 1 and cost > basin.cost() + costs.of_doorways(@list.size))
}

// Roughly its size in memory, in strips.
internal fn Entry.weight(self) -> Int {
  @entrances.approaches.sum(approach => approach.weight())
    + @possible_doors.approaches.sum(approach => approach.weight())
}

// Scratch space for a row of sites.
internal type Sieve { wanting: List<u64> = [], served: List<u64> = [] }

internal fn Sieve.new() -> Sieve { Sieve {} }

// Of some fitting sites in the words from (x, y) on, keeps those that would have their way in if
// the building were in nobody's way. The first site of each word has to keep it on the map.
internal inline fn Sieve.run(
  edit self,
  entry: Entry,
  town: Town,
  x: Size,
  y: Size,
  edit sites: [u64],
) {
  for entrance in entry.entrances.list {
    merge_row(edit sites, town.reached, x + entrance.cell.x, y + entrance.cell.y, :intersection)
  }

  if entry.possible_doors.list.is_empty() { return }
  @wanting.clear()
  @wanting.extend(sites)
  for door in entry.possible_doors.list {
    @served.clear()
    @served.extend(@wanting)
    door.keep_usable(town, x, y, edit @served)
    bits.merge_all(edit @wanting, @served, :difference)
    if @wanting.all(word => word == 0) { return }
  }

  bits.merge_all(edit sites, @wanting, :difference)
}

// The same, for the sites at which one doorway has the terrain that it needs, isn't on a building,
// and can be reached now.
internal inline fn Doorway.keep_usable(self, town: Town, x: Size, y: Size, edit sites: [u64]) {
  (left, top) = (x + @cell.x, y + @cell.y)
  merge_row(edit sites, town.reached, left, top, :intersection)

  // Only on the square can a cell that's built on be reached.
  if town.square.has(town.square.x, top) {
    merge_row(edit sites, town.layer(:built), left, top, :difference)
  }

  if @needs.land {
    merge_row(edit sites, town.layer(:land), left, top, :intersection)
  }

  if @needs.water {
    merge_row(edit sites, town.layer(:water), left, top, :intersection)
  }

  if @needs.level {
    merge_row(edit sites, town.layer(:level), left, top, :intersection)
  }

  if @needs.road {
    merge_row(edit sites, town.layer(:road), left, top, :intersection)
  }
}

// Combines some words with a board's cells from (x, y) to the right.
inline fn merge_row(edit words: [u64], board: Bitboard, x: Size, y: Size, how: Merge) {
  (row, last) = (board.row(y)[x >> 6..][..words.size], words.size - 1)
  for at in 0..last {
    words[at] = how.of_words(words[at], bits.window(row[at], row[at + 1], x & 63))
  }

  words[last] = how.of_words(words[last], board.bits_at(x + 64 * last, y))
}
