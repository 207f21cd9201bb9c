// Why a flood misses nothing. Each cell above or below a cleared one is *due*: it's clear, or the
// flood has yet to try it. A cell to the side may only be *promised*: some cell of its unbroken
// column is due, and the flood will get to it from there.
part of grid

// What the flood has yet to try: the pending strips, and the entries to the word at (x, y).
spec data Front { pending: [Strip], x: Int = 0, y: Int = 0, entries: u64 = 0 }

spec fn Front.holds(self, x: Int, y: Int) -> Bool {
  is_listed(@pending, x, y) or (y == @y and has_bit(@entries, x - @x))
}

spec fn is_due(now: Grid, front: Front, x: Int, y: Int) -> Bool {
  opaque
  not now.holds(x, y) or front.holds(x, y)
}

// The top of the unbroken column of set cells that has this one.
spec fn Grid.top_of(self, x: Int, y: Int) -> Int {
  opaque

  decreases max(y - @rect.top, 0)

  if y > @rect.top and @holds(x, y - 1) { @top_of(x, y - 1) } else { y }
}

spec fn is_promised(start: Grid, now: Grid, front: Front, x: Int, y: Int) -> Bool {
  opaque
  any row: Int {
    start.holds(x, row)
      and start.top_of(x, row) == start.top_of(x, y)
      and is_due(now, front, x, row)
  }
}

spec fn is_under_way(start: Grid, now: Grid, seeds: Strip, region: Cells, front: Front) -> Bool {
  opaque
  start.is_tidy()
    and start.seals(region)
    and (every x: Int, y: Int {
      if now.holds(x, y) { start.holds(x, y) }
    })
    and (every x: Int, y: Int {
      if seeds.holds(x, y) { is_due(now, front, x, y) }
    })
    and stays_in(start, now, region, front)
    and misses_nothing(start, now, front)
}

spec fn stays_in(start: Grid, now: Grid, region: Cells, front: Front) -> Bool {
  every cell: Cell {
    if start.holds(cell.x, cell.y) and is_due(now, front, cell.x, cell.y) { region.has(cell) }
  }
}

spec fn misses_nothing(start: Grid, now: Grid, front: Front) -> Bool {
  every a: Cell, b: Cell {
    if start.holds(a.x, a.y)
        and not now.holds(a.x, a.y)
        and are_beside(a, b)
        and start.holds(b.x, b.y) {
      if a.x == b.x {
        is_due(now, front, b.x, b.y)
      } else {
        is_promised(start, now, front, b.x, b.y)
      }
    }
  }
}

// The cells that the ends of the front's word led to in row y are promised.
spec fn sides_are_promised(start: Grid, now: Grid, front: Front, y: Int, sides: u64) -> Bool {
  (not has_bit(sides, 0)
      or (start.holds(front.x - 1, y) and is_promised(start, now, front, front.x - 1, y)))
    and (not has_bit(sides, 63)
      or (start.holds(front.x + 64, y) and is_promised(start, now, front, front.x + 64, y)))
}

// What `clear_runs` does.
spec fn takes_runs(
  before: Grid,
  after: Grid,
  region: Cells,
  x: Int,
  y: Int,
  entries: u64,
  runs: u64,
) -> Bool {
  (every a: Int, b: Int {
    after.holds(a, b) == (before.holds(a, b) and not (b == y and has_bit(runs, a - x)))
  })
    and (every a: Int {
      if has_bit(runs, a - x) { before.holds(a, y) and region.has(Cell { x: a, y }) }
    })
    and (every a: Int {
      if has_bit(entries, a - x) { not after.holds(a, y) }
    })
    and every a: Int {
      if x <= a < x + 63 and before.holds(a, y) and before.holds(a + 1, y) {
        after.holds(a, y) == after.holds(a + 1, y)
      }
    }
}

// What `note_ways` does.
spec fn notes_ways(
  now: Grid,
  before: [Strip],
  after: [Strip],
  x: Int,
  y: Int,
  step: Int,
  runs: u64,
  previous: u64,
  sides: u64,
) -> Bool {
  has_bit(sides, 0) == (has_bit(runs, 0) and now.holds(x - 1, y))
    and has_bit(sides, 63) == (has_bit(runs, 63) and now.holds(x + 64, y))
    and (not has_bit(sides, 0) or has_bit(previous, 0) or is_listed(after, x - 1, y))
    and (not has_bit(sides, 63) or has_bit(previous, 63) or is_listed(after, x + 64, y))
    and (every a: Int {
      if has_bit(runs, a - x) and now.holds(a, y - step) { is_listed(after, a, y - step) }
    })
    and (every a: Int, b: Int {
      if is_listed(before, a, b) { is_listed(after, a, b) }
    })
    and every a: Int, b: Int {
      if is_listed(after, a, b) and not is_listed(before, a, b) {
        (b == y - step and has_bit(runs, a - x))
          or (b == y and ((a == x - 1 and has_bit(runs, 0)) or (a == x + 64 and has_bit(runs, 63))))
      }
    }
}

proof fn flood_begins(start: Grid, seeds: Strip, region: Cells) {
  require start.is_tidy(), start.seals(region)
  require every cell: Cell {
    if seeds.holds(cell.x, cell.y) and start.holds(cell.x, cell.y) { region.has(cell) }
  }

  claim is_under_way(start, start, seeds, region, Front { pending: [seeds] })
}

proof fn promises_last(start: Grid, before: Grid, after: Grid, was: Front, front: Front) {
  require every x: Int, y: Int {
    if is_due(before, was, x, y) { is_due(after, front, x, y) }
  }

  claim every x: Int, y: Int {
    if is_promised(start, before, was, x, y) { is_promised(start, after, front, x, y) }
  }

  claim every x: Int, y: Int {
    if start.holds(x, y) and is_due(after, front, x, y) { is_promised(start, after, front, x, y) }
  }
}

// The front can change in any way that leaves the same set cells in it.
proof fn front_moves(
  start: Grid,
  now: Grid,
  seeds: Strip,
  region: Cells,
  was: Front,
  front: Front,
) {
  require is_under_way(start, now, seeds, region, was)
  require every x: Int, y: Int {
    if now.holds(x, y) { front.holds(x, y) == was.holds(x, y) }
  }

  claim is_under_way(start, now, seeds, region, front)

  promises_last(start, now, now, was, front)
}

proof fn entries_are_in_region(start: Grid, now: Grid, seeds: Strip, region: Cells, front: Front) {
  require is_under_way(start, now, seeds, region, front)
  claim now.seals(region)
  claim every x: Int, y: Int {
    if now.holds(x, y) { start.holds(x, y) }
  }

  claim every cell: Cell {
    if front.holds(cell.x, cell.y) and now.holds(cell.x, cell.y) { region.has(cell) }
  }
}

proof fn list_grows(
  list: [Strip],
  was: [Strip],
  earlier: [Strip],
  start: Grid,
  before: Grid,
  after: Grid,
) {
  require extends(was, earlier, start, before), list.size == was.size + 1, list[..was.size] == was
  require every x: Int, y: Int {
    if before.holds(x, y) { start.holds(x, y) }
  }

  require every x: Int, y: Int {
    if after.holds(x, y) { before.holds(x, y) }
  }

  require every x: Int, y: Int {
    list[was.size].holds(x, y) == (before.holds(x, y) and not after.holds(x, y))
  }

  claim extends(list, earlier, start, after)

  prove list[earlier.size..] == was[earlier.size..] + [list[was.size]]
}

// A cell that's above or below a promised one is promised too.
proof fn promise_spreads(start: Grid, now: Grid, front: Front, x: Int, y: Int, other: Int) {
  require start.is_tidy(), other == y - 1 or other == y + 1
  claim if start.holds(x, y)
      and start.holds(x, other)
      and is_promised(start, now, front, x, other) {
    is_promised(start, now, front, x, y)
  }
}

proof fn flood_goes_on(
  start: Grid,
  before: Grid,
  after: Grid,
  seeds: Strip,
  region: Cells,
  was: Front,
  pending: [Strip],
  step: Int,
  runs: u64,
  previous: u64,
  sides: u64,
) {
  spec (x, y) = (was.x, was.y)
  spec front = Front { pending, x, y: y + step, entries: runs }

  require step == 1 or step == -1, 0 <= x <= max_side, 0 <= y <= max_side
  require is_under_way(start, before, seeds, region, was)
  require sides_are_promised(start, before, was, y - step, previous)
  require takes_runs(before, after, region, x, y, was.entries, runs)
  require notes_ways(after, was.pending, pending, x, y, step, runs, previous, sides)

  claim is_under_way(start, after, seeds, region, front)
  claim sides_are_promised(start, after, front, y, sides)

  unfold is_under_way(start, before, seeds, region, was)

  promises_last(start, before, after, was, front)
  promise_spreads(start, after, front, x - 1, y, y - step)
  promise_spreads(start, after, front, x + 64, y, y - step)
  prove every cell: Cell {
    if start.holds(cell.x, cell.y) and is_due(after, front, cell.x, cell.y) { region.has(cell) }
  } by {
    if not is_due(before, was, cell.x, cell.y) and after.holds(cell.x, cell.y) {
      from = Cell { x: if cell.y == y { cell.x.clamp(x, x + 63) } else { cell.x }, y }
      prove has_bit(runs, from.x - x) and are_beside(from, cell)
    }
  }
}

proof fn column_is_cleared(start: Grid, now: Grid, x: Int, y: Int) {
  require start.is_tidy(), start.holds(x, y)
  require every a: Cell, b: Cell {
    if a.x == b.x and are_beside(a, b) and start.holds(a.x, a.y) and now.holds(b.x, b.y) {
      now.holds(a.x, a.y)
    }
  }

  require -1 <= x <= max_side + 1 and -1 <= y <= max_side
  decreases y + 1
  claim now.holds(x, y) == now.holds(x, start.top_of(x, y))

  if y > start.rect.top and start.holds(x, y - 1) { column_is_cleared(start, now, x, y - 1) }
}

proof fn flood_ends(start: Grid, now: Grid, seeds: Strip, region: Cells, front: Front) {
  require is_under_way(start, now, seeds, region, front), now.is_of(start.rect)
  require front.pending.size == 0 and front.entries == 0
  claim now.is_flood_of(start)
  claim every x: Int, y: Int {
    if seeds.holds(x, y) { not now.holds(x, y) }
  }

  claim every cell: Cell {
    if start.holds(cell.x, cell.y) and not now.holds(cell.x, cell.y) { region.has(cell) }
  }

  prove every x: Int, y: Int { is_due(now, front, x, y) == not now.holds(x, y) }
  prove every x: Int, y: Int {
    if start.holds(x, y) { now.holds(x, y) == now.holds(x, start.top_of(x, y)) }
  } by {
    column_is_cleared(start, now, x, y)
  }

  prove every x: Int, y: Int {
    if start.holds(x, y) and is_promised(start, now, front, x, y) { not now.holds(x, y) }
  }
}
