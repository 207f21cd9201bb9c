import random

import ./changes { changed_cells }
import ./geometry { Area }
import ./samples { random_town_of, town_of }
import ./town { Layer }
import /test/support/ground { meadow, random_area }

// Draws a trap as T, an island as o, and a reachable cell that's cupped as u.
fn drawn(picture: Str) -> Text {
  hazards = Hazards.new(town_of(picture))
  rows = List.filled_by(hazards.map.bottom, y => {
    List
      .filled_by(hazards.map.right, x => {
        if not hazards.open.has(x, y) { return "T" }
        if not hazards.reached.has(x, y) { return "o" }
        if hazards.cupped.has(x, y) { "u" } else { "." }
      })
      .join("")
  })

  rows.join("\n")
}

test "a wall is a trap if it touches the edge, or cups a door or the square" {
  expect drawn("^..............\n..^..^^^..^^^..\n.^^..^D^..^S^..\n...............")
    == "T..............\n..o..TTT..TTT..\n.oo..T.T..T.T..\n..............."
}

test "a door in the crook of a wall isn't cupped by it" {
  expect drawn("S....\n.^^^.\n.^D..\n.....") == ".....\n.ooo.\n.o...\n....."
}

test "an island's cups are marked, whichever way they open" {
  expect drawn(
    "S..............\n..^..^.^.^...^.\n.^.^..^...^.^..\n.........^...^.\n..............."
  ) == "...............\n..o..ouo.o...o.\n.ouo..o..uo.ou.\n.........o...o.\n..............."
}

// Lists the cells of the wall that has this one, a step at a time.
fn wall_from(hazards: Hazards, x: Int, y: Int) -> List<Cell> {
  var wall = Set.of([Cell { x, y }]), pending: List<Cell> = [Cell { x, y }]
  while pending.pop() is some(cell) {
    for step in 0..9 {
      next = Cell { x: cell.x + step % 3 - 1, y: cell.y + step / 3 - 1 }
      if hazards.map.grown(1).has(next)
          and not hazards.reached.has(next.x, next.y)
          and not wall.has(next) {
        wall.add(next)
        pending.push(next)
      }
    }
  }

  wall.keys()
}

// Whether each island is a whole wall, whose cups are marked and have no endpoint.
fn is_sound(hazards: Hazards) -> Bool {
  var seen = Set<Cell>()
  for y in 0..hazards.map.bottom {
    for x in 0..hazards.map.right {
      if hazards.reached.has(x, y) and not hazards.open.has(x, y) { return false }
      if hazards.reached.has(x, y) or not hazards.open.has(x, y) or seen.has(Cell { x, y }) {
        continue
      }

      wall = wall_from(hazards, x, y)
      seen.extend(wall)
      if not wall.all(cell => hazards.open.has(cell.x, cell.y)) { return false }
      if not wall.all(cell => are_cups_safe(hazards, wall, cell)) { return false }
    }
  }

  true
}

// Checks the cells between one of a wall's, and those others that are to its right or below it.
fn are_cups_safe(hazards: Hazards, wall: [Cell], from: Cell) -> Bool {
  for to in wall {
    if to.x != from.x and to.y != from.y { continue }
    for y in from.y..=to.y {
      for x in from.x..=to.x {
        is_cupped = hazards.reached.has(x, y)
        if is_cupped and (hazards.endpoints.has(x, y) or not hazards.cupped.has(x, y)) {
          return false
        }
      }
    }
  }

  true
}

test "no island cups an endpoint, or a cell that isn't marked" (seed: u64) {
  var rng = random.new(seed)
  expect is_sound(Hazards.new(random_town_of(edit rng, 1 + rng.below(80), 1 + rng.below(16))))
}

test "after edits, no island cups an endpoint, or a cell that isn't marked" (seed: u64) {
  var rng = random.new(seed)
  var town = random_town_of(edit rng, [12, 70][rng.below(2)], 1 + rng.below(12))
  var hazards = Hazards.new(town)
  for _ in 0..4 {
    before = copy town
    for _ in 0..=rng.below(3) {
      area = random_area(edit rng, town.width, town.height, 1 + rng.below(3))
      layer = [Layer.built, Layer.door][rng.below(2)]
      if rng.chance(0.6) { town.paint(layer, area) } else { town.erase(layer, area) }
    }

    expect hazards.update(town, changed_cells(before, town), Budget.unlimited()) succeeds
    fresh = Hazards.new(town)
    expect hazards.reached.words == fresh.reached.words
    expect hazards.endpoints.words == fresh.endpoints.words
    expect hazards.endpoint_count == fresh.endpoint_count and is_sound(hazards)
  }
}

test "a new door makes a trap of every island that cups it, however far off" {
  var town = town_of("S..........\n.^^^^^^^^^.\n.^.......^.\n.^..^^^..^.\n.^..^.^..^.\n...........")
  var hazards = Hazards.new(town)
  town.paint(:door, Area { x: 5, y: 4 })
  expect hazards.update(town, [Rect.at(5, 4, 1, 1)], Budget.unlimited()) succeeds
  expect not hazards.open.has(1, 1) and not hazards.open.has(4, 4)
}

test "an update gives up if the walls beside a change are too long for its budget" {
  var town = meadow(9, 200)
  town.paint(:built, Area { x: 4, y: 2, height: 190 })
  var thrifty = Hazards.new(town), generous = copy thrifty
  town.paint(:door, Area { x: 5, y: 100 })
  changes = [Rect.at(5, 100, 1, 1)]
  expect thrifty.update(town, changes, Budget { left: 400 }) fails OverBudget {}
  expect generous.update(town, changes, Budget { left: 4000 }) succeeds
}
