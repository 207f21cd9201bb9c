// Sorts a town's walls by whether they could help a building to cut a door off. It holds for any
// footprint.
//
// Call a cell blocked if it can't be reached from the square. Blocked cells that touch, even at a
// corner, make up a *wall*, and the outside of the map is blocked too. A cell is *cupped* by a wall
// that has cells on both sides of it, in its row or in its column.
//
// A box that cuts a cell off closes a loop around it with a single wall. Of the four straight lines
// from a cell outside the box, three miss the box and so hit the wall, which then cups the cell. So
// a wall that cups no door, and not the square, can't help a box to enclose one. It's an *island*,
// as most trees, ponds and houses are. The other walls are *traps*. It's always safe to call a wall
// a trap, or a cell cupped, since that only sends more sites to the exact check.
import ./bits
import ./costs { Budget, OverBudget }
import ./geometry { Cell, Rect, Strip }
import ./grid { Grid }
import ./town { Town }

// A wall whose bounds have more words than this is called a trap, to save looking for its cups.
const largest_island = 2048

internal type Hazards {
  internal readonly map: Rect,
  // One cell of the town square.
  internal readonly square: Cell,
  internal readonly reached: Grid,
  // That cell of the square, and the doors that can be reached.
  internal readonly endpoints: Grid,
  internal readonly endpoint_count: Int = 0,
  // Every cell that's no part of a trap.
  internal readonly open: Grid,
  // Every cell that an island cups.
  internal readonly cupped: Grid,
}

internal simd fn Hazards.new(town: Town) -> Hazards {
  // The extra cell lets a ring be read around a site at the right edge.
  map = town.rect()
  empty = Grid.new(Rect { ..map, right: map.right + 1 })
  var hazards = Hazards {
    map,
    square: Cell { x: town.square.x, y: town.square.y },
    reached: empty,
    endpoints: empty,
    open: empty,
    cupped: empty,
  }

  hazards.load(town, map)
  hazards.open.fill(map)
  var scan = WallScan { budget: Budget.unlimited() }
  for edge in map.edges() { hazards.extend_traps(edge, edit scan) }

  // A wall that cups anything has an inside corner. One column at a time keeps the scratch small.
  for x in 0..map.right by 64 {
    hazards.examine(Rect.at(x, 0, 64, map.bottom), :cornered, edit scan) catch _ {
      panic("the budget has no limit")
    }

    hazards.put_back(edit scan)
  }

  hazards
}

// Catches up with a town whose paths and doors have only changed within these rectangles. One
// small change can lead to many long walls, so it has a budget. If it fails, it's of no more use.
internal simd fn Hazards.update(edit self, town: Town, changes: [Rect], budget: Budget)
    fails OverBudget {
  for cells in changes {
    words = Rect { ..cells, left: @open.word_start(cells.left), right: cells.right.round_up(64) }
    @load(town, words.within(@map))
  }

  // A cell that's newly blocked is an island's until it's found to be a trap's.
  var scan = WallScan { budget }
  for cells in changes { @extend_traps(cells, edit scan) }
  for cells in changes {
    var around = cells.grown(1)
    @endpoints.each_word(cells, (index, strip) => {
      bits.each_set(0, strip.bits & @endpoints.words[index] & @cupped.words[index], bit => {
        cups = @cups_from(strip.x + bit, strip.y)
        scan.budget.spend(costs.of_following_cups(cups))
        around = around.joined(cups)
      })
    })

    @examine(around, :all, edit scan)
  }

  @put_back(edit scan)
}

// Returns a rectangle with a cell of each island that cups this one. Such an island is to its left
// or above it, and cups all the cells on the way.
fn Hazards.cups_from(self, x: Int, y: Int) -> Rect {
  var left = x, top = y
  while @cupped.has(left, y) { left -= 1 }
  while @cupped.has(x, top) { top -= 1 }
  Rect { left, top, right: x + 1, bottom: y + 1 }
}

// Copies some whole words of the town.
inline fn Hazards.load(edit self, town: Town, rect: Rect) {
  town.reached.each_strip(rect, (x, y, cells) => {
    index = @reached.index(x, y)
    @reached.words[index] = cells
    @open.words[index] |= cells
  })

  square = @square.rect()
  town.layer(:door).each_strip(rect, (x, y, doors) => {
    index = @reached.index(x, y)
    endpoints = (doors & @reached.words[index]) | square.bits_at(x, y)
    @endpoint_count += endpoints.count_ones() - @endpoints.words[index].count_ones()
    @endpoints.words[index] = endpoints
  })
}

inline fn Hazards.islands(self, index: Int) -> u64 { @open.words[index] & ~@reached.words[index] }

// Scratch space for looking at walls.
type WallScan {
  budget: Budget,
  seeds: List<Strip> = [],
  pending: List<Strip> = [],
  // The islands that have been taken out of `open`, and then the wall that's being looked at.
  taken: List<Strip> = [],
  // That wall's words within its bounds, the cells that it cups, and its extent in each row.
  wall: List<u64> = [],
  cups: List<u64> = [],
  extents: List<Extent> = [],
}

data Extent { left: Int, right: Int }

// Makes a trap of each island that touches one within a rectangle.
inline fn Hazards.extend_traps(edit self, rect: Rect, edit scan: WallScan) {
  scan.seeds.clear()
  @open.each_word(rect, (index, cells) => {
    islands = cells.bits & @islands(index)
    if islands == 0 { return }
    touching = islands & ~@open.surrounded(index)
    if touching != 0 { scan.seeds.push(Strip { ..cells, bits: touching }) }
  })

  for seeds in scan.seeds {
    @take_wall(seeds, edit scan.pending, _ => {})
  }
}

// The islands to look at: all of them, or those with two cells on a rising diagonal that have a
// reachable cell beside both.
type Which = all | cornered

// Finds what each island with a cell in the rectangle cups, and makes it a trap if need be. The
// others stay out of `open` until they're put back, so that none is looked at twice.
inline fn Hazards.examine(edit self, rect: Rect, which: Which, edit scan: WallScan) {
  scan.seeds.clear()
  @open.each_word(rect, (index, cells) => {
    var seeds = cells.bits & @islands(index)
    if which is :cornered {
      (words, right) = (@reached.words[..], index + @reached.pitch)
      above_right = bits.window(words[index - 1], words[right - 1], 1)
      seeds &= ~above_right & (words[index - 1] | bits.window(words[index], words[right], 1))
    }

    if seeds != 0 { scan.seeds.push(Strip { ..cells, bits: seeds }) }
  })

  for at in 0..scan.seeds.size {
    seeds = scan.seeds[at]
    index = @open.index(seeds.x, seeds.y)
    while (seeds.bits & @open.words[index]) != 0 {
      start = scan.taken.size
      seed = Strip { ..seeds, bits: bits.lowest(seeds.bits & @open.words[index]) }
      var bounds = seed.bounds()
      @take_wall(seed, edit scan.pending, strip => {
        scan.taken.push(strip)
        bounds = bounds.joined_with([strip])
      })

      scan.budget.spend(costs.of_sorting_wall(scan.taken.size - start))
      if not @admit_island(bounds, start, edit scan) { scan.taken.truncate(start) }
    }
  }
}

inline fn Hazards.put_back(edit self, edit scan: WallScan) {
  for strip in scan.taken { @open.words[@open.index(strip.x, strip.y)] |= strip.bits }
  scan.taken.clear()
}

// Takes the islands that have the seeds out of `open`, and passes their cells to `visit`.
inline fn Hazards.take_wall(edit self, seeds: Strip, edit pending: List<Strip>, visit: fn(Strip)) {
  pending.push(seeds)
  while pending.pop() is some(next) {
    (x, y) = (Int(next.x), Int(next.y))
    index = @open.index(x, y)
    islands = @islands(index)
    if (next.bits & islands) == 0 { continue }

    runs = bits.runs_with(islands, next.bits & islands)
    @open.words[index] ^= runs
    visit(Strip.at(x, y, runs))
    around = runs | (runs <<% 1) | (runs >> 1)
    for step in [-1, 1] {
      if (around & @islands(index + step)) != 0 { pending.push(Strip.at(x, y + step, around)) }
    }

    if (runs & 1) != 0 {
      for step in [-1, 0, 1] { pending.push(Strip.at(x - 64, y + step, u64(1) << 63)) }
    }

    if (runs >> 63) != 0 {
      for step in [-1, 0, 1] { pending.push(Strip.at(x + 64, y + step, 1)) }
    }
  }
}

// Marks what a wall cups, or returns false if it's a trap. It has the taken strips from `start` on.
inline fn Hazards.admit_island(edit self, bounds: Rect, start: Size, edit scan: WallScan) -> Bool {
  // A straight wall, or one that fits in 2 by 2 cells, has no room for a cup.
  if min(bounds.width(), bounds.height()) < 2 or max(bounds.width(), bounds.height()) < 3 {
    return true
  }

  (left, height) = (@open.word_start(bounds.left), bounds.height())
  columns = (bounds.right - left).ceil_div(64)
  if columns * height > largest_island { return false }

  scan.find_cups(Rect { ..bounds, left }, columns, start)
  var doors: u64 = 0
  for column in 0..columns {
    endpoints = @endpoints.words[@open.index(left + column * 64, bounds.top)..][..height]
    for row, cups in scan.cups[column * height..][..height] { doors |= cups & endpoints[row] }
  }

  if doors != 0 { return false }
  for column in 0..columns {
    edit cupped = @cupped.words[@open.index(left + column * 64, bounds.top)..][..height]
    for row, cups in scan.cups[column * height..][..height] { cupped[row] |= cups }
  }

  true
}

// Fills in `cups`, by columns. The bounds start where a word does.
inline fn WallScan.find_cups(edit self, bounds: Rect, columns: Int, start: Size) {
  height = bounds.height()
  @wall.clear()
  @wall.grow_to(columns * height, 0)
  @cups.grow_to(columns * height, 0)
  @extents.clear()
  @extents.grow_to(height, Extent { left: bounds.right, right: bounds.left })
  for strip in @taken[start..] {
    (row, cells) = (strip.y - bounds.top, strip.bounds())
    @wall[((strip.x - bounds.left) >> 6) * height + row] |= strip.bits
    extent = @extents[row]
    @extents[row] = Extent {
      left: min(extent.left, cells.left),
      right: max(extent.right, cells.right),
    }
  }

  for column in 0..columns {
    (x, wall) = (bounds.left + column * 64, @wall[column * height..][..height])
    edit cups = @cups[column * height..][..height]
    var above: u64 = 0, below: u64 = 0
    for row in 0..height {
      cups[row] = above
      above |= wall[row]
    }

    for row in reverse 0..height {
      across = bits.between(@extents[row].left - x, @extents[row].right - x)
      cups[row] = ((cups[row] & below) | across) & ~wall[row]
      below |= wall[row]
    }
  }
}
