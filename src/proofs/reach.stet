// Why the record of the cells that can be reached stays exact.
part of paths

internal spec fn is_on(area: Area, board: Bitboard) -> Bool {
  0 <= area.x <= board.width - area.width and 0 <= area.y <= board.height - area.height
}

// The rectangle has a cell, and is all on the map.
internal spec fn is_within(rect: Rect, board: Bitboard) -> Bool {
  0 <= rect.left < rect.right <= board.width and 0 <= rect.top < rect.bottom <= board.height
}

// The window has the cells of the map that are in a rectangle or touch it.
spec fn has_surroundings(window: Rect, rect: Rect, board: Bitboard) -> Bool {
  window.left <= max(rect.left - 1, 0)
    and min(rect.right + 1, board.width) <= window.right
    and window.top <= max(rect.top - 1, 0)
    and min(rect.bottom + 1, board.height) <= window.bottom
}

// The ground has the square, and is all on the board's map.
internal spec fn is_ground_of(ground: Cells, square: Area, board: Bitboard) -> Bool {
  is_on(square, board)
    and (every cell: Cell {
      if square.holds(cell.x, cell.y) { ground.has(cell) }
    })
    and every cell: Cell {
      if ground.has(cell) { 0 <= cell.x < board.width and 0 <= cell.y < board.height }
    }
}

spec fn has_square(reached: Bitboard, square: Area) -> Bool {
  every cell: Cell {
    if square.holds(cell.x, cell.y) { reached.holds(cell.x, cell.y) }
  }
}

spec fn reachable_cells(ground: Cells, square: Area) -> Cells {
  opaque

  claim every cell: Cell {
    result.has(cell) == (largest_map.holds(cell.x, cell.y) and is_reached(ground, square, cell))
  }

  cells_where(largest_map, cell => is_reached(ground, square, cell))
}

inline fn reach_of(ground: ProofOnly<Cells>, square: Area) -> ProofOnly<Cells> {
  claim identical(result, reachable_cells(ground, square))

  proof_only(reachable_cells(ground, square))
}

proof fn reach_is_sealed(grid: Grid, ground: Cells, square: Area) {
  require every cell: Cell {
    if grid.holds(cell.x, cell.y) { ground.has(cell) and largest_map.holds(cell.x, cell.y) }
  }

  claim grid.seals(reachable_cells(ground, square))
  claim every cell: Cell {
    if square.holds(cell.x, cell.y) and grid.holds(cell.x, cell.y) {
      reachable_cells(ground, square).has(cell)
    }
  }

  walks_go_on(ground, cells_of(square))
}

proof fn flood_finds_all(walkable: Grid, unseen: Grid, ground: Cells, square: Area) {
  require every cell: Cell { walkable.holds(cell.x, cell.y) == ground.has(cell) }
  require largest_map.holds(square.x, square.y)
  require every cell: Cell {
    if square.holds(cell.x, cell.y) { ground.has(cell) }
  }

  require unseen.is_flood_of(walkable), not unseen.holds(square.x, square.y)
  claim every cell: Cell {
    if is_reached(ground, square, cell) { not unseen.holds(cell.x, cell.y) }
  }

  area_is_one_piece(square, cell => unseen.holds(cell.x, cell.y))
  walks_keep(ground, cells_of(square), cell => not unseen.holds(cell.x, cell.y))
}

// When the ground has grown, the record has the square and nothing that can't be reached.
spec fn is_sound(reached: Bitboard, ground: Cells, square: Area) -> Bool {
  is_ground_of(ground, square, reached) and has_square(reached, square) and every cell: Cell {
    if reached.holds(cell.x, cell.y) { is_reached(ground, square, cell) }
  }
}

// Whether a step leads from a cell of the record to ground that it lacks.
spec fn is_way_on(reached: Bitboard, ground: Cells, from: Cell, to: Cell) -> Bool {
  reached.holds(from.x, from.y)
    and are_beside(from, to)
    and ground.has(to)
    and not reached.holds(to.x, to.y)
}

// Each such step starts or ends in the rectangle.
internal spec fn falls_short_at(
  reached: Bitboard,
  ground: Cells,
  square: Area,
  rect: Rect,
) -> Bool {
  is_sound(reached, ground, square) and every a: Cell, b: Cell {
    if is_way_on(reached, ground, a, b) { rect.holds(a.x, a.y) or rect.holds(b.x, b.y) }
  }
}

// Each one ends there.
internal spec fn is_entered_at(reached: Bitboard, ground: Cells, rect: Rect) -> Bool {
  every a: Cell, b: Cell {
    if is_way_on(reached, ground, a, b) { rect.holds(b.x, b.y) }
  }
}

proof fn ground_grew(reached: Bitboard, before: Cells, after: Cells, square: Area, edited: Rect) {
  require is_exact(reached, before, square),
    is_ground_of(before, square, reached),
    is_ground_of(after, square, reached)
  require every cell: Cell {
    if before.has(cell) { after.has(cell) }
  }

  require every cell: Cell {
    if after.has(cell) and not before.has(cell) { edited.holds(cell.x, cell.y) }
  }

  claim falls_short_at(reached, after, square, edited) and is_entered_at(reached, after, edited)

  walks_go_on(before, cells_of(square))
  walks_go_on(after, cells_of(square))
  walks_keep(before, cells_of(square), cell => is_reached(after, square, cell))
}

// A record with no way on is complete.
proof fn is_complete(reached: Bitboard, ground: Cells, square: Area) {
  require is_sound(reached, ground, square)
  claim if every a: Cell, b: Cell { not is_way_on(reached, ground, a, b) } {
    is_exact(reached, ground, square)
  }

  if every a: Cell, b: Cell { not is_way_on(reached, ground, a, b) } {
    walks_keep(ground, cells_of(square), cell => reached.holds(cell.x, cell.y))
  }
}

// If one cell has opened, there's nothing to do unless it's out of reach and beside a reached one.
proof fn one_cell_opens(reached: Bitboard, ground: Cells, square: Area, edited: Rect) {
  spec (x, y) = (edited.left, edited.top)

  require is_sound(reached, ground, square), is_entered_at(reached, ground, edited)
  require edited.right == x + 1, edited.bottom == y + 1

  claim is_exact(reached, ground, square)
    or (ground.has(Cell { x, y }) and not reached.holds(x, y) and is_beside_reached(reached, x, y))

  is_complete(reached, ground, square)
}

spec fn is_beside_reached(reached: Bitboard, x: Int, y: Int) -> Bool {
  reached.holds(x, y - 1)
    or reached.holds(x - 1, y)
    or reached.holds(x + 1, y)
    or reached.holds(x, y + 1)
}

proof fn reach_spreads(reached: Bitboard, ground: Cells, square: Area, cell: Cell) {
  require is_sound(reached, ground, square),
    ground.has(cell),
    is_beside_reached(reached, cell.x, cell.y)
  claim is_reached(ground, square, cell)

  walks_go_on(ground, cells_of(square))
}

proof fn dead_end_is_added(
  before: Bitboard,
  after: Bitboard,
  ground: Cells,
  square: Area,
  edited: Rect,
) {
  spec cell = Cell { x: edited.left, y: edited.top }

  require is_sound(before, ground, square),
    is_entered_at(before, ground, edited),
    after.is_size_of(before)
  require edited.right == cell.x + 1, edited.bottom == cell.y + 1
  require ground.has(cell), is_beside_reached(before, cell.x, cell.y)
  require every next: Cell {
    if are_beside(cell, next) and ground.has(next) { before.holds(next.x, next.y) }
  }

  require every x: Int, y: Int {
    after.holds(x, y) == (before.holds(x, y) or (x == cell.x and y == cell.y))
  }

  claim is_exact(after, ground, square)

  reach_spreads(before, ground, square, cell)
  is_complete(after, ground, square)
}

proof fn nothing_to_go_on_from(reached: Bitboard, ground: Cells, square: Area, search: Rect) {
  require falls_short_at(reached, ground, square, search)
  require every x: Int, y: Int {
    not (reached.holds(x, y)
      and search.left - 1 <= x <= search.right
      and search.top - 1 <= y <= search.bottom)
  }

  claim is_exact(reached, ground, square)

  is_complete(reached, ground, square)
}

// The opened cells can be reached, and with them there's no way on within the window.
spec fn completes_window(
  reached: Bitboard,
  ground: Cells,
  square: Area,
  window: Rect,
  opened: [Strip],
) -> Bool {
  opaque
  (every cell: Cell {
    if is_listed(opened, cell.x, cell.y) { is_reached(ground, square, cell) }
  })
    and every a: Cell, b: Cell {
      if window.holds(a.x, a.y)
          and window.holds(b.x, b.y)
          and are_beside(a, b)
          and ground.has(b)
          and (reached.holds(a.x, a.y) or is_listed(opened, a.x, a.y)) {
        reached.holds(b.x, b.y) or is_listed(opened, b.x, b.y)
      }
    }
}

proof fn window_is_flooded(
  before: Bitboard,
  after: Bitboard,
  ground: Cells,
  square: Area,
  search: Rect,
  window: Rect,
  opened: [Strip],
  found: Rect,
) {
  require falls_short_at(before, ground, square, search), has_surroundings(window, search, before)
  require completes_window(before, ground, square, window, opened), after.is_size_of(before)
  require every x: Int, y: Int {
    after.holds(x, y) == (before.holds(x, y) or is_listed(opened, x, y))
  }

  require every x: Int, y: Int {
    if is_listed(opened, x, y) { found.holds(x, y) }
  }

  claim falls_short_at(after, ground, square, found)
  claim if has_surroundings(window, found, after) { is_exact(after, ground, square) }

  // Any way on that's left starts at an opened cell, and has an end outside the window.
  prove every a: Cell, b: Cell {
    if is_way_on(after, ground, a, b) {
      found.holds(a.x, a.y) and not (window.holds(a.x, a.y) and window.holds(b.x, b.y))
    }
  }

  is_complete(after, ground, square)
}

// Some whole regions have been cleared, all within `region`.
spec fn has_flooded(start: Grid, now: Grid, region: Cells) -> Bool {
  now.is_flood_of(start) and every cell: Cell {
    if start.holds(cell.x, cell.y) and not now.holds(cell.x, cell.y) { region.has(cell) }
  }
}

// Before the word at (x, y), no cell is left that's beside one of the other grid's. Words are taken
// a column at a time.
spec fn has_tried(unseen: Grid, other: Grid, x: Int, y: Int) -> Bool {
  every a: Int, b: Int {
    if unseen.holds(a, b) and (a < x or (a < x + 64 and b < y)) { not other.has_neighbor(a, b) }
  }
}

proof fn neighbors_are_reached(known: Grid, reached: Bitboard, ground: Cells, square: Area) {
  require is_sound(reached, ground, square),
    every x: Int, y: Int {
      if known.holds(x, y) { reached.holds(x, y) }
    }

  claim every cell: Cell {
    if ground.has(cell) and known.has_neighbor(cell.x, cell.y) {
      reachable_cells(ground, square).has(cell)
    }
  }

  prove every cell: Cell {
    if ground.has(cell) and known.has_neighbor(cell.x, cell.y) { is_reached(ground, square, cell) }
  } by {
    reach_spreads(reached, ground, square, cell)
  }
}

proof fn floods_complete_window(
  reached: Bitboard,
  ground: Cells,
  square: Area,
  known: Grid,
  start: Grid,
  unseen: Grid,
  region: Cells,
  opened: [Strip],
) {
  spec window = known.rect

  require identical(region, reachable_cells(ground, square)), has_flooded(start, unseen, region)
  require every x: Int, y: Int {
    known.holds(x, y) == (window.holds(x, y) and reached.holds(x, y))
  }

  require every cell: Cell {
    start.holds(cell.x, cell.y)
      == (window.holds(cell.x, cell.y) and ground.has(cell) and not reached.holds(cell.x, cell.y))
  }

  require every x: Int, y: Int {
    if unseen.holds(x, y) { not known.has_neighbor(x, y) }
  }

  require every x: Int, y: Int {
    is_listed(opened, x, y) == (start.holds(x, y) and not unseen.holds(x, y))
  }

  claim completes_window(reached, ground, square, window, opened)
}

spec fn cells_in(board: Bitboard) -> Cells {
  opaque

  claim every cell: Cell { result.has(cell) == board.holds(cell.x, cell.y) }

  cells_where(largest_map, cell => board.holds(cell.x, cell.y))
}

// When the ground has shrunk, the record has all that can be reached, and is still in one piece.
internal spec fn goes_too_far(reached: Bitboard, ground: Cells, square: Area) -> Bool {
  opaque
  is_ground_of(ground, square, reached)
    and has_square(reached, square)
    and (every cell: Cell {
      if is_reached(ground, square, cell) { reached.holds(cell.x, cell.y) }
    })
    and every cell: Cell {
      if reached.holds(cell.x, cell.y) { is_reached(cells_in(reached), square, cell) }
    }
}

internal proof fn ground_shrank(reached: Bitboard, before: Cells, after: Cells, square: Area) {
  require is_exact(reached, before, square),
    is_ground_of(before, square, reached),
    is_ground_of(after, square, reached)
  require every cell: Cell {
    if after.has(cell) { before.has(cell) }
  }

  claim goes_too_far(reached, after, square)
  claim every cell: Cell {
    if reached.holds(cell.x, cell.y) { before.has(cell) }
  }

  walks_go_on(before, cells_of(square))
  walks_go_on(cells_in(reached), cells_of(square))
  walks_keep(after, cells_of(square), cell => is_reached(before, square, cell))
  walks_keep(before, cells_of(square), cell => is_reached(cells_in(reached), square, cell))
}

// The closed cells are those of the record that are no longer ground.
internal spec fn is_closing(
  reached: Bitboard,
  ground: Cells,
  square: Area,
  closed: [Strip],
) -> Bool {
  goes_too_far(reached, ground, square) and every cell: Cell {
    is_listed(closed, cell.x, cell.y) == (reached.holds(cell.x, cell.y) and not ground.has(cell))
  }
}

// The strips have just the cells of the record that are still ground, but can't be walked to.
internal spec fn are_cut_off(
  reached: Bitboard,
  ground: Cells,
  square: Area,
  strips: [Strip],
) -> Bool {
  (every cell: Cell {
    if is_reached(ground, square, cell) { reached.holds(cell.x, cell.y) }
  })
    and every cell: Cell {
      is_listed(strips, cell.x, cell.y)
        == (is_left(reached, ground, cell) and not is_reached(ground, square, cell))
    }
}

internal spec fn is_left(reached: Bitboard, ground: Cells, cell: Cell) -> Bool {
  reached.holds(cell.x, cell.y) and ground.has(cell)
}

// The strips are whole regions of what's left, and don't have the square's first cell.
spec fn are_shut_in(reached: Bitboard, ground: Cells, square: Area, lost: [Strip]) -> Bool {
  not is_listed(lost, square.x, square.y)
    and (every cell: Cell {
      if is_listed(lost, cell.x, cell.y) { is_left(reached, ground, cell) }
    })
    and every a: Cell, b: Cell {
      if is_listed(lost, a.x, a.y) and are_beside(a, b) and is_left(reached, ground, b) {
        is_listed(lost, b.x, b.y)
      }
    }
}

// Suppose that some regions are shut in, and that the other cells beside the closed ones can either
// all be reached or not, as `is_kept` says. Then nothing else is cut off. For the old walk to any
// other cell first meets a closed cell from one of those, and last leaves one by another.
proof fn only_these_are_lost(
  reached: Bitboard,
  ground: Cells,
  square: Area,
  lost: [Strip],
  is_kept: Bool,
) {
  require goes_too_far(reached, ground, square), are_shut_in(reached, ground, square, lost)
  require every a: Cell, b: Cell {
    if reached.holds(a.x, a.y)
        and not ground.has(a)
        and are_beside(a, b)
        and is_left(reached, ground, b)
        and not is_listed(lost, b.x, b.y) {
      is_reached(ground, square, b) == is_kept
    }
  }

  claim are_cut_off(reached, ground, square, lost)

  walks_go_on(ground, cells_of(square))
  area_is_one_piece(square, cell => is_listed(lost, cell.x, cell.y))
  walks_keep(ground, cells_of(square), cell => not is_listed(lost, cell.x, cell.y))
  walks_keep(cells_in(reached), cells_of(square), cell => {
    if ground.has(cell) and not is_listed(lost, cell.x, cell.y) {
      is_reached(ground, square, cell)
    } else {
      is_kept
    }
  })
}

proof fn nothing_is_closed(reached: Bitboard, ground: Cells, square: Area) {
  require goes_too_far(reached, ground, square)
  require every cell: Cell {
    if reached.holds(cell.x, cell.y) { ground.has(cell) }
  }

  claim is_exact(reached, ground, square) and are_cut_off(reached, ground, square, [])

  only_these_are_lost(reached, ground, square, [], true)
}

// The number of unbroken stretches of reached cells around one, or 0 if all eight are reached.
spec fn stretches_around(reached: Bitboard, x: Int, y: Int) -> Int {
  Int(reached.holds(x - 1, y - 1) and not reached.holds(x, y - 1))
    + Int(reached.holds(x, y - 1) and not reached.holds(x + 1, y - 1))
    + Int(reached.holds(x + 1, y - 1) and not reached.holds(x + 1, y))
    + Int(reached.holds(x + 1, y) and not reached.holds(x + 1, y + 1))
    + Int(reached.holds(x + 1, y + 1) and not reached.holds(x, y + 1))
    + Int(reached.holds(x, y + 1) and not reached.holds(x - 1, y + 1))
    + Int(reached.holds(x - 1, y + 1) and not reached.holds(x - 1, y))
    + Int(reached.holds(x - 1, y) and not reached.holds(x - 1, y - 1))
}

proof fn way_around_is_enough(
  reached: Bitboard,
  ground: Cells,
  square: Area,
  closed: [Strip],
  x: Int,
  y: Int,
) {
  require is_closing(reached, ground, square, closed), stretches_around(reached, x, y) <= 1
  require every a: Int, b: Int {
    if is_listed(closed, a, b) { a == x and b == y }
  }

  claim are_cut_off(reached, ground, square, [])

  if not reached.holds(x, y) {
    nothing_is_closed(reached, ground, square)
    return
  }

  (north, east, south, west) =
    (Cell { x, y: y - 1 }, Cell { x: x + 1, y }, Cell { x, y: y + 1 }, Cell { x: x - 1, y })
  corner_joins(reached, ground, square, north, Cell { x: x + 1, y: y - 1 }, east)
  corner_joins(reached, ground, square, east, Cell { x: x + 1, y: y + 1 }, south)
  corner_joins(reached, ground, square, south, Cell { x: x - 1, y: y + 1 }, west)
  corner_joins(reached, ground, square, west, Cell { x: x - 1, y: y - 1 }, north)
  is_kept = is_reached(ground, square, north)
    or is_reached(ground, square, east)
    or is_reached(ground, square, south)
    or is_reached(ground, square, west)

  only_these_are_lost(reached, ground, square, [], is_kept)
}

proof fn corner_joins(
  reached: Bitboard,
  ground: Cells,
  square: Area,
  a: Cell,
  corner: Cell,
  b: Cell,
) {
  require are_beside(a, corner), are_beside(corner, b)
  require every cell in [a, corner, b] {
    if reached.holds(cell.x, cell.y) { ground.has(cell) }
  }

  claim if reached.holds(a.x, a.y)
      and reached.holds(corner.x, corner.y)
      and reached.holds(b.x, b.y) {
    is_reached(ground, square, a) == is_reached(ground, square, b)
  }

  walks_go_on(ground, cells_of(square))
}

// The grid has what's left in its rectangle.
spec fn is_window_of(grid: Grid, reached: Bitboard, ground: Cells) -> Bool {
  every cell: Cell {
    grid.holds(cell.x, cell.y)
      == (grid.rect.holds(cell.x, cell.y) and is_left(reached, ground, cell))
  }
}

// Each region that has been flooded is lost, but for the candidate, which can be reached or not as
// `is_kept` says.
spec fn is_sorting(
  start: Grid,
  unseen: Grid,
  reached: Bitboard,
  ground: Cells,
  square: Area,
  lost: [Strip],
  has_candidate: Bool,
  is_kept: Bool,
) -> Bool {
  unseen.is_flood_of(start) and are_shut_in(reached, ground, square, lost) and every cell: Cell {
    if start.holds(cell.x, cell.y)
        and not unseen.holds(cell.x, cell.y)
        and not is_listed(lost, cell.x, cell.y) {
      has_candidate and is_reached(ground, square, cell) == is_kept
    }
  }
}

// The cells that can be reached if this one can, or else those that can't.
spec fn cells_like(seed: Cell, ground: Cells, square: Area) -> Cells {
  opaque

  claim every cell: Cell {
    result.has(cell)
      == (largest_map.holds(cell.x, cell.y)
        and is_reached(ground, square, cell) == is_reached(ground, square, seed))
  }

  cells_where(
    largest_map,
    cell => is_reached(ground, square, cell) == is_reached(ground, square, seed),
  )
}

proof fn alike_are_sealed(grid: Grid, ground: Cells, square: Area, seed: Cell) {
  require every cell: Cell {
    if grid.holds(cell.x, cell.y) { ground.has(cell) and largest_map.holds(cell.x, cell.y) }
  }

  claim grid.seals(cells_like(seed, ground, square))

  walks_go_on(ground, cells_of(square))
}

// What `take_region` does.
spec fn is_region(
  before: Grid,
  after: Grid,
  ground: Cells,
  square: Area,
  map: Rect,
  earlier: [Strip],
  lost: [Strip],
  seed: Cell,
  is_candidate: Bool,
) -> Bool {
  if is_candidate {
    lost == earlier and every cell: Cell {
      if before.holds(cell.x, cell.y) and not after.holds(cell.x, cell.y) {
        is_reached(ground, square, cell) == is_reached(ground, square, seed)
      }
    }
  } else {
    (every x: Int, y: Int {
      is_listed(lost, x, y)
        == (is_listed(earlier, x, y) or (before.holds(x, y) and not after.holds(x, y)))
    })
      and before.holds(square.x, square.y) == after.holds(square.x, square.y)
      and every a: Cell, b: Cell {
        if before.holds(a.x, a.y)
            and not after.holds(a.x, a.y)
            and are_beside(a, b)
            and map.holds(b.x, b.y) {
          before.rect.holds(b.x, b.y)
        }
      }
  }
}

proof fn all_are_sorted(
  start: Grid,
  unseen: Grid,
  removed: Grid,
  reached: Bitboard,
  ground: Cells,
  square: Area,
  closed: [Strip],
  bounds: Rect,
  lost: [Strip],
  has_candidate: Bool,
  is_kept: Bool,
) {
  require is_closing(reached, ground, square, closed),
    is_window_of(start, reached, ground),
    has_surroundings(start.rect, bounds, reached)
  require is_sorting(start, unseen, reached, ground, square, lost, has_candidate, is_kept)
  require every x: Int, y: Int { removed.holds(x, y) == is_listed(closed, x, y) }
  require every x: Int, y: Int {
    if is_listed(closed, x, y) { bounds.holds(x, y) }
  }

  require every x: Int, y: Int {
    if unseen.holds(x, y) { not removed.has_neighbor(x, y) }
  }

  claim are_cut_off(reached, ground, square, lost)

  prove every a: Cell, b: Cell {
    if are_beside(a, b) and removed.holds(a.x, a.y) { not unseen.holds(b.x, b.y) }
  }

  only_these_are_lost(reached, ground, square, lost, is_kept)
}

// What an exact record is worth once cells have been added to the ground, or taken from it.
internal proof fn ground_changed(
  reached: Bitboard,
  before: Cells,
  after: Cells,
  square: Area,
  edited: Rect,
) {
  spec has_grown = every cell: Cell {
    if before.has(cell) { after.has(cell) }
  }

  spec has_shrunk = every cell: Cell {
    if after.has(cell) { before.has(cell) }
  }

  require is_exact(reached, before, square),
    is_ground_of(before, square, reached),
    is_ground_of(after, square, reached)
  require every cell: Cell {
    if after.has(cell) != before.has(cell) { edited.holds(cell.x, cell.y) }
  }

  claim if has_grown {
    falls_short_at(reached, after, square, edited) and is_entered_at(reached, after, edited)
  }

  claim if has_shrunk { goes_too_far(reached, after, square) }
  claim every cell: Cell {
    if reached.holds(cell.x, cell.y) { before.has(cell) }
  }

  if has_grown { ground_grew(reached, before, after, square, edited) }
  if has_shrunk { ground_shrank(reached, before, after, square) }
}

internal proof fn only_the_square(reached: Bitboard, ground: Cells, square: Area) {
  require is_on(square, reached)
  require every cell: Cell { ground.has(cell) == square.holds(cell.x, cell.y) }
  require every x: Int, y: Int { reached.holds(x, y) == square.holds(x, y) }
  claim is_exact(reached, ground, square)

  walks_go_on(ground, cells_of(square))
}
