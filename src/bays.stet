// A bay is a cell of a building's box that isn't a barrier, as in a notch or a courtyard. This
// finds out whether the doors in the bays can be walked to from outside the box.
//
// Narrow bays are flooded for a batch of sites side by side, a row at a time. Wide ones are flooded
// as a basin (basin.stet).
import ./basin { Basin }
import ./bits
import ./block { lanes }
import ./footprint { Footprint }
import ./geometry { Rect, Strip, no_cells }
import ./hazards { Hazards }

// `bounds` is the smallest rectangle around a footprint's bays.
internal data Bays { bounds: Rect, form: BayForm }

// Vast bays are too large to flood at all.
internal type BayForm = narrow(NarrowBays) | wide(Basin) | vast

// `box` is the smallest rectangle around the shape's barriers. Returns none if they fill it.
internal fn Bays.new(shape: Footprint, box: Rect) -> Bays? {
  bounds = bay_bounds(shape, box)
  if bounds.is_empty() { return none }
  form: BayForm = if NarrowBays.new(shape, box, bounds) is some(narrow) {
    :narrow(narrow)
  } else if Basin.new(shape, box, bounds.grown(1)) is some(basin) {
    :wide(basin)
  } else {
    :vast
  }

  Bays { bounds, form }
}

fn bay_bounds(shape: Footprint, box: Rect) -> Rect {
  barriers = shape.strips_of(tile => tile.role.is_barrier())
  var bounds = no_cells, next = 0
  for y in box.top..box.bottom {
    for x in box.left.round_down(64)..box.right by 64 {
      var cells = box.bits_at(x, y)
      if barriers.get(next) is some(strip) and strip.x == x and strip.y == y {
        cells &= ~strip.bits
        next += 1
      }

      if cells != 0 { bounds = bounds.joined(Strip.at(x, y, cells).bounds()) }
    }
  }

  bounds
}

const batch_size = 16

// The same row of the bays' rectangle, at each site of a batch.
type Rows = [u32; batch_size]

// A mouth is a cell outside the box that's next to a bay. `cells` has both the bays and the mouths.
data Row { cells: u32, mouths: u32 }

// `rect` is the smallest rectangle around the bays and the mouths.
internal type NarrowBays { rect: Rect, rows: List<Row> }

// Returns none if they're too wide for a batch.
fn NarrowBays.new(shape: Footprint, box: Rect, bounds: Rect) -> NarrowBays? {
  rect = Rect {
    left: bounds.left - Int(bounds.left == box.left),
    top: bounds.top - Int(bounds.top == box.top),
    right: bounds.right + Int(bounds.right == box.right),
    bottom: bounds.bottom + Int(bounds.bottom == box.bottom),
  }

  if rect.width() > 32 { return none }

  var bays = List.filled_by(rect.height(), row => bounds.bits_at(rect.left, rect.top + row))
  for tile in shape.tiles {
    if tile.role.is_barrier() and bounds.has(tile.cell()) {
      bays[tile.y - rect.top] &= ~(u64(1) << (tile.x - rect.left))
    }
  }

  rows = List.filled_by(bays.size, row => {
    here = bays[row]
    beside = (here << 1) | (here >> 1) | (bays.get(row - 1) else 0) | (bays.get(row + 1) else 0)
    mouths = beside & ~box.bits_at(rect.left, rect.top + row)
    Row { cells: u32(here | mouths), mouths: u32(mouths) }
  })

  NarrowBays { rect, rows }
}

// What's known about the endpoints in a site's bays, if one of them has no sure way out of the box.
internal type Stranded = shut_in | doubtful

// A site, by its row and its bit in a column of words.
internal data Place { row: u8, bit: u8 }

// Scratch space.
internal type BayFlood {
  // The bays of a column of sites cover 96 cells in each row. These have the first 64 of every
  // row, and then from `half` on the last 64, so that any one site's row is within one word.
  ground: List<u64> = [],
  doors: List<u64> = [],
  half: u16 = 0,
  // Where the flood may go and where it has gone, with a clear row at each end.
  walkable: List<Rows> = [],
  wet: List<Rows> = [],
}

internal fn BayFlood.new() -> BayFlood { BayFlood {} }

// Calls `report` for each of the places at which an endpoint is stranded. There has to be at least
// one place. They're counted from (x, y), and in order of their rows.
internal inline fn BayFlood.run(
  edit self,
  bays: NarrowBays,
  hazards: Hazards,
  x: Int,
  y: Int,
  places: [Place],
  report: fn(Place, Stranded),
) {
  (rect, height) = (bays.rect.moved(x, y), bays.rows.size)
  @read_ground(hazards, rect, places[0].row, places[places.size - 1].row + height)
  @walkable.grow_to(height + 2, [u32(0); batch_size])
  @wet.grow_to(height + 2, [u32(0); batch_size])
  for start in 0..places.size by batch_size {
    batch = places[start..min(start + batch_size, places.size)]
    @flood(bays, batch)

    // Few sites have a dry cell at all, so only those are searched for doors.
    var dry = [u32(0); batch_size]
    for row, open in @walkable[..=height] {
      wet = @wet[row]
      for site in 0..batch_size { dry[site] |= open[site] & ~wet[site] }
    }

    bits.each_set(0, sites_in(dry), site => {
      place = batch[site]
      if not @has_dry_door(place, site, height) { return }
      is_doubtful = bays.has_cupped_cell(hazards, rect.left + place.bit, rect.top + place.row)
      report(place, if is_doubtful { :doubtful } else { :shut_in })
    })
  }
}

// A mouth that's cupped may be cut off along with the bay, so the flood keeps off cupped cells. It
// needn't for a door, which no island really cups.
inline fn BayFlood.read_ground(edit self, hazards: Hazards, rect: Rect, top: Size, bottom: Size) {
  size = (bottom - top).round_up(lanes)
  @half = u16(top + size)
  @ground.grow_to(2 * Int(@half), 0)
  @doors.grow_to(2 * Int(@half), 0)
  for side in 0..2 {
    // The last column's second half may be off the map.
    x = min(rect.left + side * 32, hazards.map.right)
    reached = hazards.reached.column(x, rect.top + top, size)
    cupped = hazards.cupped.column(x, rect.top + top, size)
    endpoints = hazards.endpoints.column(x, rect.top + top, size)
    edit ground = @ground[side * @half + top..][..size]
    edit doors = @doors[side * @half + top..][..size]
    for row in 0..size - lanes + 1 by lanes {
      (open, unsure, ends) = (reached.block(row), cupped.block(row), endpoints.block(row))
      for lane in 0..lanes {
        ground[row + lane] = (open[lane] & ~unsure[lane]) | ends[lane]
      }

      for lane in 0..lanes { doors[row + lane] = ends[lane] }
    }
  }
}

// Returns where a place's bays start in `ground` and `doors`.
inline fn BayFlood.start_of(self, place: Place) -> Size { Int(place.bit >> 5) * @half + place.row }

inline fn BayFlood.flood(edit self, bays: NarrowBays, batch: [Place]) {
  require batch.size <= batch_size

  height = bays.rows.size
  for site, place in batch {
    ground = @ground[@start_of(place)..][..height]
    edit rows = @walkable[1..][..height]
    for row in 0..height { rows[row][site] = u32.wrap(ground[row] >> (place.bit & 31)) }
  }

  edit walkable = @walkable[..height + 2]
  edit wet = @wet[..height + 2]
  var is_used = [u32(0); batch_size]
  for site in 0..batch_size {
    is_used[site] = if u32(site) < u32(batch.size) { u32.max_value() } else { 0 }
  }

  for at, row in bays.rows {
    var open = walkable[at + 1], start = [u32(0); batch_size]
    for site in 0..batch_size {
      open[site] &= row.cells & is_used[site]
      start[site] = open[site] & row.mouths
    }

    walkable[at + 1] = open
    wet[at + 1] = start
  }

  wet[height + 1] = [u32(0); batch_size]
  var step = 1
  while sweep(edit wet, walkable, step) { step = -step }
}

inline fn BayFlood.has_dry_door(self, place: Place, site: Size, height: Size) -> Bool {
  require site < batch_size

  doors = @doors[@start_of(place)..][..height]
  (walkable, wet) = (@walkable[1..][..height], @wet[1..][..height])
  var found: u32 = 0
  for row in 0..height {
    found |= u32.wrap(doors[row] >> (place.bit & 31)) & walkable[row][site] & ~wet[row][site]
  }

  found != 0
}

// `left` and `top` say where its rectangle is.
inline fn NarrowBays.has_cupped_cell(self, hazards: Hazards, left: Int, top: Int) -> Bool {
  reached = hazards.reached.column(left, top, @rows.size)
  cupped = hazards.cupped.column(left, top, @rows.size)
  var found: u64 = 0
  for at, row in @rows { found |= reached.word(at) & cupped.word(at) & u64(row.cells) }
  found != 0
}

// Returns a bit for each site that has a set cell.
inline fn sites_in(rows: Rows) -> u16 {
  var sites: u16 = 0
  for site in 0..batch_size {
    sites |= if rows[site] != 0 { u16(1) << site } else { 0 }
  }

  sites
}

// Spreads into each row in turn, downward if the step is 1 and upward if it's -1. Returns whether
// the flood can then go further the other way.
inline fn sweep(edit wet: [Rows], walkable: [Rows], step: Int) -> Bool {
  var row = if step > 0 { 1 } else { wet.size - 2 }
  var last = [u32(0); batch_size], left_dry = [u32(0); batch_size], leaks = [u32(0); batch_size]
  for _ in 2..wet.size {
    (open, before, ahead) = (walkable[row], wet[row], wet[row + step])
    for site in 0..batch_size {
      runs = runs_with(open[site], (before[site] | last[site] | ahead[site]) & open[site])
      leaks[site] |= runs & left_dry[site]
      (last[site], left_dry[site]) = (runs, open[site] & ~runs)
    }

    wet[row] = last
    row += step
  }

  sites_in(leaks) != 0
}

// The same as `bits.runs_with`, but with no branch, so that it can be vectorized.
inline fn runs_with(word: u32, seeds: u32) -> u32 {
  var runs = (((word +% seeds) ^ word) & word) | seeds, unbroken = word
  for doubling in 0..5 {
    runs |= (runs >> (1 << doubling)) & unbroken
    unbroken &= unbroken >> (1 << doubling)
  }

  runs
}
