import ./geometry { Area, Cell }

fn meadow() -> Town {
  var town = Town.new(200, 200, Area { x: 0, y: 0 })
  town.paint(:land, Area { x: 0, y: 0, width: 200, height: 200 })
  town
}

fn changes_to(before: Town, after: Town) -> List<Change> {
  var budget = Budget.unlimited()
  changed_cells(before, after).map(cells => Change.new(before, after, cells, edit budget))
}

test "an edit that's in nobody's way stays close by" {
  var town = meadow()
  town.paint(:level, Area { x: 60, y: 10, width: 8, height: 8 })
  town.paint(:built, Area { x: 100, y: 100, width: 3 })
  expect changes_to(meadow(), town) == [
    Change { cells: Rect.at(60, 10, 8, 8), window: none },
    Change { cells: Rect.at(100, 100, 3, 1), window: Rect.at(99, 99, 5, 3) },
  ]
}

test "a window has the way around the wall that an edit joins" {
  var before = meadow()
  before.paint(:built, Area { x: 100, y: 50, height: 50 })
  before.paint(:built, Area { x: 100, y: 101, height: 99 })
  var after = copy before
  after.paint(:built, Area { x: 100, y: 100 })
  window = changes_to(before, after)[0].window else panic("the paths changed")
  expect window.has(Cell { x: 100, y: 49 }) and window != after.rect()
}

test "a new door's window has another door" {
  var before = meadow()
  before.paint(:door, Area { x: 120, y: 100 })
  var after = copy before
  after.paint(:door, Area { x: 100, y: 100 })
  window = changes_to(before, after)[0].window else panic("a door came")
  expect window.has(Cell { x: 120, y: 100 }) and window.width() < 64
}

test "the same window costs more to find among walls, and may be more than the budget" {
  has_walls = each(false, true)
  var before = meadow()
  before.paint(:door, Area { x: 150, y: 100 })
  if has_walls {
    for x in 1..199 by 2 {
      for y in 1..199 by 4 { before.paint(:built, Area { x, y, height: 3 }) }
    }
  }

  var after = copy before, budget = Budget { left: 20_000 }
  after.paint(:door, Area { x: 100, y: 100 })
  if has_walls {
    expect Change.new(before, after, Rect.at(100, 100, 1, 1), edit budget) fails OverBudget {}
  } else {
    expect Change.new(before, after, Rect.at(100, 100, 1, 1), edit budget) succeeds
  }
}
