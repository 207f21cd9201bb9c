import ./geometry { Area, Cell }
import /test/support/ground { meadow }

fn changes_to(before: Town, after: Town) -> List<Change> {
  var budget = Budget.unlimited()
  changed_cells(before, after).map(cells => Change.new(before, after, cells, edit budget))
}

test "an edit that's in nobody's way stays close by" {
  var town = meadow(200, 200)
  town.erase(:level, Area { x: 60, y: 10, width: 8, height: 8 })
  town.paint(:built, Area { x: 100, y: 100, width: 3 })
  expect changes_to(meadow(200, 200), town) == [
    Change { cells: Rect.at(60, 10, 8, 8), window: none },
    Change { cells: Rect.at(100, 100, 3, 1), window: Rect.at(99, 99, 5, 3) },
  ]
}

test "a window has the way around the wall that an edit joins" {
  var before = meadow(200, 200)
  before.paint(:built, Area { x: 100, y: 50, height: 50 })
  before.paint(:built, Area { x: 100, y: 101, height: 99 })
  var after = copy before
  after.paint(:built, Area { x: 100, y: 100 })
  window = changes_to(before, after)[0].window else panic("the paths changed")
  expect window.has(Cell { x: 100, y: 49 }) and window != after.rect()
}

test "a new door's window has another door" {
  var before = meadow(200, 200)
  before.paint(:door, Area { x: 120, y: 100 })
  var after = copy before
  after.paint(:door, Area { x: 100, y: 100 })
  window = changes_to(before, after)[0].window else panic("a door came")
  expect window.has(Cell { x: 120, y: 100 }) and window.width() < 64
}

test "the same window costs more to find among walls, and may be more than the budget" {
  has_walls = each(false, true)
  var before = meadow(200, 200)
  before.paint(:door, Area { x: 150, y: 100 })
  if has_walls {
    for x in 1..199 by 2 {
      for y in 1..199 by 4 { before.paint(:built, Area { x, y, height: 3 }) }
    }
  }

  var after = copy before, budget = Budget { left: 20_000 }
  after.paint(:door, Area { x: 100, y: 100 })
  if has_walls {
    expect Change.new(before, after, Rect.at(100, 100, 1, 1), edit budget) fails OverBudget {}
  } else {
    expect Change.new(before, after, Rect.at(100, 100, 1, 1), edit budget) succeeds
  }
}
