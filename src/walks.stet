// What it means to walk from one place to another. This is only for claims, and none of it runs.
import ./geometry { Area, Cell, Rect, max_side }

pub type Cells = SpecSet<Cell>

internal spec fn has_cell(cells: Cells, x: Int, y: Int) -> Bool {
  Int.of(x) is some(left) and Int.of(y) is some(top) and cells.has(Cell { x: left, y: top })
}

// Whether two cells share a side.
pub spec fn are_beside(a: Cell, b: Cell) -> Bool {
  (a.y == b.y and (a.x == b.x - 1 or a.x == b.x + 1))
    or (a.x == b.x and (a.y == b.y - 1 or a.y == b.y + 1))
}

pub spec data Steps { count: Int }

// Whether there's a walk to a cell from one of the starts, which stays on the ground.
pub spec fn leads_to(ground: Cells, starts: Cells, end: Cell) -> Bool {
  opaque

  claim if result { ground.has(end) }

  any steps: Steps { leads_within(ground, starts, end, steps.count) }
}

pub spec fn leads_within(ground: Cells, starts: Cells, end: Cell, steps: Int) -> Bool {
  opaque

  decreases max(steps, 0)
  claim if result { ground.has(end) }

  ground.has(end)
    and (starts.has(end)
      or (steps > 0 and any last: Cell {
        are_beside(last, end) and leads_within(ground, starts, last, steps - 1)
      }))
}

// Whether there's a walk to a cell from the town square.
pub spec fn is_reached(ground: Cells, square: Area, cell: Cell) -> Bool {
  leads_to(ground, cells_of(square), cell)
}

// It has the cells of any map.
pub const largest_map = Rect { left: 0, top: 0, right: max_side, bottom: max_side }

pub spec fn cells_of(area: Area) -> Cells {
  opaque

  claim every cell: Cell {
    result.has(cell) == (largest_map.holds(cell.x, cell.y) and area.holds(cell.x, cell.y))
  }

  cells_where(largest_map, cell => area.holds(cell.x, cell.y))
}

// The cells of a rectangle that pass a test.
pub spec fn cells_where(rect: Rect, test: fn(Cell) -> Bool) -> Cells {
  opaque

  claim every cell: Cell {
    result.has(cell) == (rect.holds(cell.x, cell.y) and test(cell))
  }

  cells_above(rect, rect.bottom).filter(test)
}

spec fn cells_above(rect: Rect, bottom: Int) -> Cells {
  opaque

  require bottom <= rect.bottom
  decreases max(bottom - rect.top, 0)
  claim every cell: Cell {
    result.has(cell) == (rect.holds(cell.x, cell.y) and cell.y < bottom)
  }

  if bottom <= rect.top { return SpecSet<Cell>() }
  cells_above(rect, bottom - 1).union(cells_in_row(rect, bottom - 1, rect.right))
}

spec fn cells_in_row(rect: Rect, y: Int, right: Int) -> Cells {
  opaque

  require rect.top <= y < rect.bottom, right <= rect.right
  decreases max(right - rect.left, 0)
  claim every cell: Cell {
    result.has(cell) == (cell.y == y and rect.left <= cell.x < right)
  }

  if right <= rect.left { return SpecSet<Cell>() }
  cells_in_row(rect, y, right - 1).with_key(Cell { x: right - 1, y })
}

// A walk can begin at any start, and go on to any ground beside it.
internal proof fn walks_go_on(ground: Cells, starts: Cells) {
  claim every cell: Cell {
    if starts.has(cell) and ground.has(cell) { leads_to(ground, starts, cell) }
  }

  claim every a: Cell, b: Cell {
    if leads_to(ground, starts, a) and are_beside(a, b) and ground.has(b) {
      leads_to(ground, starts, b)
    }
  }

  prove every cell: Cell {
    if starts.has(cell) and ground.has(cell) { leads_to(ground, starts, cell) }
  } by {
    prove leads_within(ground, starts, cell, 0)
    found_walk(ground, starts, cell, Steps { count: 0 })
  }

  prove every a: Cell, b: Cell, steps: Steps {
    if leads_within(ground, starts, a, steps.count) and are_beside(a, b) and ground.has(b) {
      leads_to(ground, starts, b)
    }
  } by {
    prove leads_within(ground, starts, a, max(steps.count, 0))
    unfold leads_within(ground, starts, b, max(steps.count, 0) + 1)
    found_walk(ground, starts, b, Steps { count: max(steps.count, 0) + 1 })
  }
}

proof fn found_walk(ground: Cells, starts: Cells, end: Cell, steps: Steps) {
  require leads_within(ground, starts, end, steps.count)
  claim leads_to(ground, starts, end)
}

// What's true at the starts, and is kept by each step, is true wherever a walk ends.
internal proof fn walks_keep(ground: Cells, starts: Cells, fact: fn(Cell) -> Bool) {
  require every cell: Cell {
    if starts.has(cell) and ground.has(cell) { fact(cell) }
  }

  require every a: Cell, b: Cell {
    if leads_to(ground, starts, a) and fact(a) and are_beside(a, b) and ground.has(b) { fact(b) }
  }

  claim every cell: Cell {
    if leads_to(ground, starts, cell) { fact(cell) }
  }

  prove every cell: Cell, steps: Steps {
    if leads_within(ground, starts, cell, steps.count) { fact(cell) }
  } by {
    steps_keep(ground, starts, fact, steps.count)
  }
}

proof fn steps_keep(ground: Cells, starts: Cells, fact: fn(Cell) -> Bool, steps: Int) {
  require every cell: Cell {
    if starts.has(cell) and ground.has(cell) { fact(cell) }
  }

  require every a: Cell, b: Cell {
    if leads_to(ground, starts, a) and fact(a) and are_beside(a, b) and ground.has(b) { fact(b) }
  }

  decreases max(steps, 0)
  claim every cell: Cell {
    if leads_within(ground, starts, cell, steps) { fact(cell) }
  }

  if steps > 0 {
    steps_keep(ground, starts, fact, steps - 1)
    prove every cell: Cell {
      if leads_within(ground, starts, cell, steps - 1) { leads_to(ground, starts, cell) }
    }
  }
}

// What's the same for any two cells of an area that are side by side is the same all over it.
internal proof fn area_is_one_piece(area: Area, fact: fn(Cell) -> Bool) {
  require 0 <= area.x <= max_side and 0 <= area.y <= max_side
  require every a: Cell, b: Cell {
    if area.holds(a.x, a.y) and area.holds(b.x, b.y) and are_beside(a, b) { fact(a) == fact(b) }
  }

  claim every cell: Cell {
    if area.holds(cell.x, cell.y) { fact(cell) == fact(Cell { x: area.x, y: area.y }) }
  }

  prove every cell: Cell {
    if area.holds(cell.x, cell.y) { fact(cell) == fact(Cell { x: area.x, y: area.y }) }
  } by {
    leads_to_corner(area, fact, cell)
  }
}

proof fn leads_to_corner(area: Area, fact: fn(Cell) -> Bool, cell: Cell) {
  require area.holds(cell.x, cell.y)
  require every a: Cell, b: Cell {
    if area.holds(a.x, a.y) and area.holds(b.x, b.y) and are_beside(a, b) { fact(a) == fact(b) }
  }

  decreases cell.x - area.x + cell.y - area.y
  claim fact(cell) == fact(Cell { x: area.x, y: area.y })

  if cell.x > area.x or cell.y > area.y {
    nearer = if cell.x > area.x {
      Cell { x: cell.x - 1, y: cell.y }
    } else {
      Cell { x: cell.x, y: cell.y - 1 }
    }

    leads_to_corner(area, fact, nearer)
  }
}

internal proof fn same_ground(ground: Cells, other: Cells, square: Area) {
  require every cell: Cell { ground.has(cell) == other.has(cell) }
  claim every cell: Cell {
    is_reached(ground, square, cell) == is_reached(other, square, cell)
  }

  walks_go_on(ground, cells_of(square))
  walks_go_on(other, cells_of(square))
  walks_keep(ground, cells_of(square), cell => is_reached(other, square, cell))
  walks_keep(other, cells_of(square), cell => is_reached(ground, square, cell))
}
