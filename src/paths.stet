// Keeps track of the cells that people can walk to from the square.
//
// An edit seldom matters far from where it's made. So each search looks at a window around the
// edit, and only tries a larger one if the answer depends on what's outside.
part proofs/reach

import ./bitboard { Bitboard }
import ./bits
import ./geometry { Area, Cell, Rect, Strip, is_listed }
import ./grid { Grid, extends }
import ./walks {
  Cells, are_beside, area_is_one_piece, cells_of, cells_where, is_reached, largest_map, walks_go_on,
  walks_keep,
}

const first_margin = 3
const margin_growth = 4

// The parts of a town that decide where people can walk.
internal type Ground {
  land: read Bitboard,
  road: read Bitboard,
  built: read Bitboard,
  square: Area,
}
  claim @road.is_size_of(@land) and @built.is_size_of(@land) and is_on(@square, @land)

internal inline fn Ground.new(
  land: Bitboard,
  road: Bitboard,
  built: Bitboard,
  square: Area,
) -> Ground {
  proved require road.is_size_of(land) and built.is_size_of(land) and is_on(square, land)
  claim result.cells() == walkable_cells(land, road, built, square)

  Ground { land, road, built, square }
}

// People walk on land and roads that aren't built on, and on the square whatever its layers say.
pub spec fn walkable_cells(land: Bitboard, road: Bitboard, built: Bitboard, square: Area) -> Cells {
  opaque

  claim every cell: Cell {
    result.has(cell)
      == (largest_map.holds(cell.x, cell.y)
        and is_walkable(land, road, built, square, cell.x, cell.y))
  }

  cells_where(largest_map, cell => is_walkable(land, road, built, square, cell.x, cell.y))
}

pub spec fn is_walkable(
  land: Bitboard,
  road: Bitboard,
  built: Bitboard,
  square: Area,
  x: Int,
  y: Int,
) -> Bool {
  square.holds(x, y) or ((land.holds(x, y) or road.holds(x, y)) and not built.holds(x, y))
}

internal spec fn Ground.cells(self) -> Cells { walkable_cells(@land, @road, @built, @square) }

// The board has just the cells that people can walk to.
internal spec fn is_exact(reached: Bitboard, ground: Cells, square: Area) -> Bool {
  opaque
  every cell: Cell {
    reached.holds(cell.x, cell.y) == is_reached(ground, square, cell)
  }
}

// Works out the cells that can be reached from nothing but the ground.
internal simd fn Ground.flood_from_square(self) -> Bitboard {
  claim result.is_size_of(@land) and is_exact(result, @cells(), @square)

  walkable = @walkable_in(@land.rect())
  var unseen = copy walkable, pending = List<Strip>(), unlisted = List<Strip>()
  proof reach_is_sealed(walkable, @cells(), @square)
  region = reach_of(proof_only(@cells()), @square)
  unseen.flood_from(@square.x, @square.y, edit pending, edit unlisted, false, region)
  proof flood_finds_all(walkable, unseen, @cells(), @square)
  reached =
    Bitboard.of_words(@land.width, @land.height, (x, y) => walkable.word(x, y) & ~unseen.word(x, y))
  prove every x: Int, y: Int {
    reached.holds(x, y) == (walkable.holds(x, y) and not unseen.holds(x, y))
  }

  reached
}

// Brings `reached` up to date after an edit that may have let people onto some of these cells.
internal fn Ground.open_up(self, edit reached: Bitboard, edited: Rect) {
  proved require reached.is_size_of(@land) and is_within(edited, reached)
  proved require falls_short_at(reached, @cells(), @square, edited)
    and is_entered_at(reached, @cells(), edited)
  claim reached.is_size_of(@land) and is_exact(reached, @cells(), @square)

  if edited.size() > 1 { return @flood_around(edit reached, edited) }

  // A map may be painted a cell at a time, so one cell is settled by its neighbors if it can be.
  (x, y) = (edited.left, edited.top)
  proof one_cell_opens(reached, @cells(), @square, edited)
  if not @is_out_of_reach(reached, x, y) { return }
  if not (reached.has(x, y - 1)
      or reached.has(x - 1, y)
      or reached.has(x + 1, y)
      or reached.has(x, y + 1)) {
    return
  }

  has_way_on = @is_out_of_reach(reached, x, y - 1)
    or @is_out_of_reach(reached, x - 1, y)
    or @is_out_of_reach(reached, x + 1, y)
    or @is_out_of_reach(reached, x, y + 1)
  if has_way_on { return @flood_around(edit reached, edited) }

  reached.fill_strip(Strip.at(x, y, 1), true)
  prove every a: Int, b: Int {
    reached.holds(a, b) == ((old reached).holds(a, b) or (a == x and b == y))
  }

  proof dead_end_is_added(old reached, reached, @cells(), @square, edited)
}

// Whether people could walk on a cell, but can't get to it.
inline fn Ground.is_out_of_reach(self, reached: Bitboard, x: Int, y: Int) -> Bool {
  claim if has_square(reached, @square) {
    result == (@cells().has(Cell { x, y }) and not reached.holds(x, y))
  }

  (@land.has(x, y) or @road.has(x, y)) and not @built.has(x, y) and not reached.has(x, y)
}

// Adds what can be walked to from the reached cells in and around a rectangle.
simd fn Ground.flood_around(self, edit reached: Bitboard, edited: Rect) {
  proved require reached.is_size_of(@land) and falls_short_at(reached, @cells(), @square, edited)
  claim reached.is_size_of(@land) and is_exact(reached, @cells(), @square)

  map = @land.rect()
  var search = edited, margin = 1
  while reached.has_any(search.grown(1).within(map)) {
    // Whatever is still missing lies beyond a step into or out of `search`.
    invariant falls_short_at(reached, @cells(), @square, search)

    spec before = reached
    window = search.grown(margin).within(map)
    opened = @ways_on(reached, window)
    reached.fill_strips(opened, true)
    found = search.joined_with(opened)
    proof window_is_flooded(before, reached, @cells(), @square, search, window, opened, found)
    if not may_leave(found, window, map) { return }
    (search, margin) = (found, margin * margin_growth)
  }

  proof nothing_to_go_on_from(reached, @cells(), @square, search)
}

// Returns the other cells that can be walked to from the reached ones without leaving a window.
inline fn Ground.ways_on(self, reached: Bitboard, window: Rect) -> List<Strip> {
  proved require is_sound(reached, @cells(), @square)
  claim completes_window(reached, @cells(), @square, window, result)

  known = Grid.of(reached, window)
  var fresh = @walkable_in(window)
  fresh.subtract(known)
  var unseen = copy fresh, pending = List<Strip>(), unlisted = List<Strip>()
  region = reach_of(proof_only(@cells()), @square)
  for column in 0..window.width().ceil_div(64) {
    invariant has_flooded(fresh, unseen, region)

    x = window.left + column * 64
    for y in window.top..window.bottom {
      invariant has_tried(unseen, known, x, y)

      seeds = known.neighbors(x, y) & unseen.word(x, y)
      prove every bit in 0..64 {
        has_bit(seeds, bit) == (known.has_neighbor(x + bit, y) and unseen.holds(x + bit, y))
      }

      if seeds == 0 { continue }
      proof reach_is_sealed(unseen, @cells(), @square)
      proof neighbors_are_reached(known, reached, @cells(), @square)
      unseen.flood(Strip.at(x, y, seeds), edit pending, edit unlisted, false, region)
    }
  }

  spec start = fresh
  fresh.subtract(unseen)
  opened = fresh.strips()
  proof floods_complete_window(reached, @cells(), @square, known, start, unseen, region, opened)
  opened
}

// Brings `reached` up to date after an edit that may have shut people out of some of these cells.
internal fn Ground.close_off(self, edit reached: Bitboard, edited: Rect) {
  proved require reached.is_size_of(@land) and goes_too_far(reached, @cells(), @square)
  proved require every cell: Cell {
    if reached.holds(cell.x, cell.y) and not @cells().has(cell) { edited.holds(cell.x, cell.y) }
  }

  claim reached.is_size_of(@land) and is_exact(reached, @cells(), @square)

  if not reached.has_any(edited) {
    proof nothing_is_closed(reached, @cells(), @square)
    return
  }

  var lost = @walkable_in(edited)
  lost.combine(reached, :remainder)
  closed = lost.strips()
  cut_off = cut_off_by(reached, @square, closed, proof_only(@cells()))
  reached.fill_strips(cut_off, false)
  reached.fill_strips(closed, false)
}

// Returns the other cells that people can no longer reach once these are closed, and `ground` is
// what's left to walk on.
internal simd fn cut_off_by(
  reached: Bitboard,
  square: Area,
  closed: [Strip],
  ground: ProofOnly<Cells>,
) -> List<Strip> {
  proved require is_closing(reached, ground, square, closed)
  claim are_cut_off(reached, ground, square, result)

  first = closed.first() else {
    proof nothing_is_closed(reached, ground, square)
    return []
  }

  bounds = first.bounds().joined_with(closed)
  if bounds.width() == 1
      and bounds.height() == 1
      and has_way_around(reached, bounds.left, bounds.top) {
    proof way_around_is_enough(reached, ground, square, closed, bounds.left, bounds.top)
    return []
  }

  var margin = first_margin
  loop {
    invariant margin >= 1

    window = window_around(bounds, margin, reached.rect())
    if cut_off_within(reached, square, closed, bounds, window, ground) is some(lost) { return lost }
    margin *= margin_growth
  }
}

// Whether those of a cell's eight neighbors that can be reached form one unbroken stretch.
inline fn has_way_around(reached: Bitboard, x: Int, y: Int) -> Bool {
  claim result == (stretches_around(reached, x, y) <= 1)

  var ring: u8 = 0
  for (across, down) in [(-1, -1), (0, -1), (1, -1), (1, 0), (1, 1), (0, 1), (-1, 1), (-1, 0)] {
    ring = (ring <<% 1) | u8(Int(reached.has(x + across, y + down)))
  }

  (ring & ~ring.rotate_left(1)).count_ones() <= 1
}

// Floods each region beside the closed cells. Returns none if the window doesn't show which of them
// lead to the square.
inline fn cut_off_within(
  reached: Bitboard,
  square: Area,
  closed: [Strip],
  bounds: Rect,
  window: Rect,
  ground: ProofOnly<Cells>,
) -> List<Strip>? {
  proved require is_closing(reached, ground, square, closed)
    and has_surroundings(window, bounds, reached)
  proved require every x: Int, y: Int {
    if is_listed(closed, x, y) { bounds.holds(x, y) }
  }

  claim if result is some(lost) { are_cut_off(reached, ground, square, lost) }

  removed = Grid.of_strips(closed, window)
  var unseen = Grid.of(reached, window)
  unseen.subtract(removed)
  spec start = unseen
  prove is_window_of(start, reached, ground)

  // Some region still leads to the square: the one that has it, or else one that leaves the window.
  var lost = List<Strip>(), pending = List<Strip>(), has_candidate = false
  spec var is_kept = false
  near = bounds.grown(1).within(window)
  prove every x: Int, y: Int {
    if start.holds(x, y) and removed.has_neighbor(x, y) { near.holds(x, y) }
  }

  for column in (near.left - window.left) >> 6..(near.right - window.left).ceil_div(64) {
    // Each loop keeps the cells sorted, and has tried every word before the one that it's at.
    invariant is_sorting(start, unseen, reached, ground, square, lost, has_candidate, is_kept)
    invariant has_tried(unseen, removed, window.left + column * 64, near.top)

    x = window.left + column * 64
    for y in near.top..near.bottom {
      invariant is_sorting(start, unseen, reached, ground, square, lost, has_candidate, is_kept)
      invariant has_tried(unseen, removed, x, y)

      beside = removed.neighbors(x, y)
      while (beside & unseen.word(x, y)) != 0 {
        invariant is_sorting(start, unseen, reached, ground, square, lost, has_candidate, is_kept)
        invariant has_tried(unseen, removed, x, y)

        seed = Cell { x: x + (beside & unseen.word(x, y)).trailing_zeros(), y }
        is_candidate =
          take_region(edit unseen, seed, square, reached.rect(), edit lost, edit pending, ground)
        if is_candidate and has_candidate { return none }
        spec is_kept = if is_candidate { is_reached(ground, square, seed) } else { is_kept }
        has_candidate = has_candidate or is_candidate
      }
    }
  }

  proof all_are_sorted(
    start, unseen, removed, reached, ground, square, closed, bounds, lost, has_candidate, is_kept,
  )
  lost
}

// Floods the region that has a cell, and returns whether it may lead to the square. If not, it's
// added to `lost`.
inline fn take_region(
  edit unseen: Grid,
  seed: Cell,
  square: Area,
  map: Rect,
  edit lost: List<Strip>,
  edit pending: List<Strip>,
  ground: ProofOnly<Cells>,
) -> Bool {
  proved require unseen.is_tidy() and every cell: Cell {
    if unseen.holds(cell.x, cell.y) { ground.has(cell) and largest_map.holds(cell.x, cell.y) }
  }

  claim unseen.is_flood_of(old unseen)
  claim is_region(old unseen, unseen, ground, square, map, old lost, lost, seed, result)

  start = lost.size
  proof alike_are_sealed(unseen, ground, square, seed)
  unseen.flood_from(
    seed.x,
    seed.y,
    edit pending,
    edit lost,
    true,
    proof_only(cells_like(seed, ground, square)),
  )

  proof unfold extends(lost, old lost, old unseen, unseen)
  region = Rect.at(seed.x, seed.y, 1, 1).joined_with(lost[start..])
  has_square = lost[start..].any(strip => strip.has(square.x, square.y))
  is_candidate = has_square or may_leave(region, unseen.rect, map)

  if is_candidate { lost.truncate(start) }
  is_candidate
}

// The window is widened to a whole number of words, which costs nothing.
inline fn window_around(cells: Rect, margin: Int, map: Rect) -> Rect {
  window = cells.grown(margin)
  spare = window.width().round_up(64) - window.width()
  window.widened(spare).within(map)
}

// Whether a region has a neighbor that's on the map, and outside the window.
inline fn may_leave(region: Rect, window: Rect, map: Rect) -> Bool {
  not window.covers(region.grown(1).within(map))
}

inline fn Ground.walkable_in(self, rect: Rect) -> Grid {
  claim result.is_of(rect)
  claim every cell: Cell {
    result.holds(cell.x, cell.y) == (rect.holds(cell.x, cell.y) and @cells().has(cell))
  }

  var cells = Grid.of(@land, rect)
  cells.combine(@road, :union)
  cells.combine(@built, :difference)
  cells.fill(@square.rect())
  cells
}
