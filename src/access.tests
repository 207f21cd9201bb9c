import random

import ./footprint { Footprint, Needs, Role, Rotation, Tile }
import ./geometry { Area }
import ./model
import ./samples { random_footprint, random_town_of, town_of }
import ./survey { Survey }
import ./town { Site }
import /test/support/ground { meadow }

// Lists the sites that are refused only for the sake of a door.
fn blocking(picture: Str, footprint: Str) -> List<(Int, Int)> {
  survey = Survey.new(town_of(picture), Footprint.parse(footprint))
  cells = survey.fitting(:north).cells().map(cell => (cell.x, cell.y))
  cells.filter(((x, y)) => not survey.sites(:north).has(x, y))
}

test "a lone bridge stays open, but either of two can be built on" {
  expect blocking("S.=..\n..~..\n..~.D", "R") == [(2, 0)]
  expect blocking("S.=..\n..~..\n..=.D", "R") == []
}

test "a dead end can be closed if it has no door" { expect blocking("D.S..", "L") == [(1, 0)] }

test "a gap at a corner is no way through" {
  expect blocking("S^.\n...\n..D", "L.\n.L") == [(0, 1)]
  expect blocking("S...\n....\n...D", "..L\n.L.\nL..") == [(0, 0), (1, 0)]
}

test "a courtyard can't close around a door or the square, unless it holds both" {
  expect blocking(".......\n.S...D.\n.......", "LLL\nL.L\nLLL") == [(0, 0), (2, 0), (4, 0)]
  expect blocking("......\n......\n..SD..\n......\n......", "LLLL\nL..L\nLLLL") == []
}

test "separate parts can't close two bridges at once" {
  expect blocking("S=.\n.~.\n.=D", "R\n.\nR") == [(1, 0)]
  expect blocking("S=.\n.=.\n.=D", "R\n.\nR") == []
}

test "a gatehouse can stand over the only road" {
  expect blocking("^.^\nS+D\n^.^", "L\nr\nL") == []
  expect blocking("^.^\nS+D\n^.^", "L\nR\nL") == [(1, 0)]
}

test "a door that's cut off already protects nothing" { expect blocking("S..~..D", "L") == [] }

test "every way to put cliffs on nine cells agrees with the model" {
  footprint = Footprint.parse(each("#", "##", "#.\n.#", "#.#", "##\n#."))
  door = each(Area { x: 2, y: 2 }, Area { x: 0, y: 1 })
  for cliffs in 0..512 {
    var town = Town.new(3, 3, Area { x: 1, y: 0 })
    town.set_layer(:land, Bitboard.of(3, 3, (x, y) => ((cliffs >> (y * 3 + x)) & 1) == 0))
    town.paint(:door, door)
    expected = Bitboard.of(3, 3, (x, y) => model.is_offered(town, footprint, Site { x, y }))
    expect Survey.new(town, footprint).sites(:north) == expected
  }
}

fn agrees_with_obstacles(town: Town, footprint: Footprint, rotation: Rotation) -> Bool {
  survey = Survey.new(town, footprint)
  survey.fitting(rotation).cells().all(cell => {
    obstacles = town.obstacles(footprint, Site { x: cell.x, y: cell.y, rotation })
    survey.sites(rotation).has(cell.x, cell.y) == obstacles.is_empty()
  })
}

// These maps have room for islands, and for sites that the shortcuts clear.
test "on a larger map, a site is offered just when it has no obstacles" (seed: u64) {
  var rng = random.new(seed)
  town = random_town_of(edit rng, 20 + rng.below(10), 20 + rng.below(10))
  footprint = random_footprint(edit rng)
  expect agrees_with_obstacles(town, footprint, Rotation.all[rng.below(4)])
}

// Returns a wall with a few gaps, around a courtyard that has a few posts.
fn random_courtyard(edit rng: random.Rng, width: Int) -> Footprint {
  height = 3 + rng.below(8)
  rows = List.filled_by(height, y => {
    List
      .filled_by(width, x => {
        is_wall = x == 0 or y == 0 or x == width - 1 or y == height - 1
        if x + y == 0 or rng.chance(if is_wall { 0.95 } else { 0.08 }) { "#" } else { "." }
      })
      .join("")
  })

  Footprint.parse(rows.join("\n"))
}

// Nothing is built in it, so a footprint that needs nothing fits at most sites.
fn random_wood(edit rng: random.Rng, width: Int, height: Int) -> Town {
  var town = random_town_of(edit rng, width, height)
  town.erase(:built, Area { x: 0, y: 0, width, height })
  town
}

test "a large courtyard is offered just where it has no obstacles" (seed: u64) {
  var rng = random.new(seed)
  town = random_wood(edit rng, 60 + rng.below(45), 12)
  expect agrees_with_obstacles(town, random_courtyard(edit rng, 3 + rng.below(32)), :north)
}

test "a courtyard with wide bays is offered just where it has no obstacles" (seed: u64) {
  var rng = random.new(seed)
  town = random_wood(edit rng, 70 + rng.below(70), 14)
  expect agrees_with_obstacles(town, random_courtyard(edit rng, 31 + rng.below(36)), :north)
}

// They may be in the wall, inside it or outside.
test "a courtyard with a few ways in is offered just where it has no obstacles" (seed: u64) {
  var rng = random.new(seed)
  town = random_wood(edit rng, 40 + rng.below(35), 16)
  courtyard = random_courtyard(edit rng, 3 + rng.below(32))
  var tiles = courtyard.tiles.map(tile => Tile { ..tile, x: tile.x + 1, y: tile.y + 1 })
  for _ in 0..=rng.below(3) {
    (x, y) = (rng.below(courtyard.width + 2), rng.below(courtyard.height + 2))
    tiles.retain(tile => tile.x != x or tile.y != y)
    tiles.push(Tile { x, y, role: [Role.entrance, Role.possible_door][rng.below(2)] })
  }

  expect agrees_with_obstacles(town, Footprint.new(tiles), :north)
}

test "a courtyard with dozens of ways in is offered just where it has no obstacles" (seed: u64) {
  var rng = random.new(seed)
  town = random_wood(edit rng, 30 + rng.below(50), 16)
  courtyard = random_courtyard(edit rng, 4 + rng.below(12))
  (inside, outside) = (rng.float(), rng.float() * [0.0, 0.5][rng.below(2)])
  entrances = [0.0, 0.05, 1.0][rng.below(3)]
  var tiles = courtyard.tiles.map(tile => Tile { ..tile, x: tile.x + 1, y: tile.y + 1 })
  for y in 0..courtyard.height + 2 {
    for x in 0..courtyard.width + 2 {
      is_inside = 1 <= x <= courtyard.width and 1 <= y <= courtyard.height
      if tiles.any(tile => tile.x == x and tile.y == y) { continue }
      if not rng.chance(if is_inside { inside } else { outside }) { continue }
      role: Role = if rng.chance(entrances) { :entrance } else { :possible_door }
      tiles.push(Tile {
        x,
        y,
        needs: Needs { road: role is :possible_door and rng.chance(0.5) },
        role,
      })
    }
  }

  expect agrees_with_obstacles(town, Footprint.new(tiles), :north)
}

test "the last of many possible doors can be the only one that serves, around the square too" {
  // The others need a road. With no gap in the wall, the square has to be in the yard.
  (has_gap, last) = (each(false, true), each("*", "+"))
  yard = "#".repeat(22) + "\n#" + "+".repeat(19) + last + "#\n#" + "+".repeat(20) + "#\n"
  footprint = Footprint.parse(yard + (if has_gap { "#_" } else { "##" }) + "#".repeat(20))
  var town = meadow(60, 12, square: Area { x: 30, y: 5 })
  expect (Survey.new(town, footprint).sites(:north).count() > 0) == (last == "*")
  expect agrees_with_obstacles(town, footprint, :north)
}

test "an entrance can be deep in an island's cup, which the building closes" {
  (depth, is_open) = (each(1, 5, 20), each(false, true))
  var town = meadow(30, 30)
  town.erase(:land, Area { x: 4, y: 5, width: 3, height: depth + 2 })
  town.paint(:land, Area { x: 5, y: 5, height: depth + 1 + Int(is_open) })
  house = Footprint.parse("L\n!")
  expect Survey.new(town, house).sites(:north).has(5, 5) == is_open
  expect agrees_with_obstacles(town, house, :north)
}

test "a box that's too large to search still has its way in judged" {
  house = Footprint.new([
    Tile { x: 0, y: 0 },
    Tile { x: 1, y: 1, role: :entrance },
    Tile { x: 1, y: 2 },
    Tile { x: 1025, y: 1025 },
  ])

  var town = meadow(1028, 1028)
  for (x, y) in [(1, 2), (2, 1), (3, 2)] { town.erase(:land, Area { x, y }) }
  expect not Survey.new(town, house).sites(:north).has(1, 1)
  expect agrees_with_obstacles(town, house, :north)
}

test "a gate can be stopped up from either side, or by a cup in front of it" {
  keep = "LLLLL\nL...L\nL...L\nLL.LL"
  rest = each(
    "...^...\n.......\n.......\n.......\n.......",
    ".......\n...^...\n.......\n.......\n.......",
    ".......\n.......\n...^...\n.......\n.......",
    ".......\n.......\n..^.^..\n...^...\n.......",
  )

  expect blocking("S......\n.......\n..D....\n" + rest, keep).has((1, 1))
}

test "a door is followed out of a bay that winds to and fro" {
  (turns, is_stopped) = (each(2, 12), each(false, true))
  coil = "#######\n" + "#.....#\n#####.#\n#.....#\n#.#####\n".repeat(turns)
  var town = meadow(12, 4 * turns + 6)
  town.paint(:door, Area { x: 3, y: 3 })
  if is_stopped { town.erase(:land, Area { x: 3, y: 4 * turns + 3 }) }
  expect Survey.new(town, Footprint.parse(coil)).sites(:north).has(2, 2) == not is_stopped
  expect agrees_with_obstacles(town, Footprint.parse(coil), :north)
}

test "a courtyard that's wider than a word still shuts doors in" {
  (width, height) = each((70, 4), (131, 3), (68, 68))
  side = "#" + ".".repeat(width - 2) + "#\n"
  yard = Footprint.parse("#".repeat(width) + "\n" + side.repeat(height - 2) + "#".repeat(width))
  var town = meadow(width + 70, height + 3, square: Area { x: width + 69, y: 0 })
  town.paint(:door, Area { x: 67, y: 2 })
  survey = Survey.new(town, yard)
  for x in 0..69 {
    expect survey.sites(:north).has(x, 1) == not (x <= 67 < x + width)
  }
}

test "an island can be half of a loop around a door or the square" {
  expect blocking("S....\n.^^^.\n.^D^.\n.^.^.\n.....\n.....", "L") == [(2, 3), (2, 4)]
  expect blocking("D....\n.^^^.\n.^S^.\n.^.^.\n.....\n.....", "L") == [(2, 3), (2, 4)]
}

test "an island that widens toward either side still counts" {
  top = each(".^...", "...^.")
  expect blocking("S....\n{top}\n.^^^.\n.^D^.\n.^.^.\n.....\n.....", "L") == [(2, 4), (2, 5)]
}

test "a bridge is vital or not by what's far outside the first window" {
  (has_ford, square_x) = (each(false, true), each(5, 250))
  var town = meadow(300, 300, square: Area { x: square_x, y: 150 })
  town.erase(:land, Area { x: 140, y: Int(has_ford), height: 300 - Int(has_ford) })
  town.paint(:road, Area { x: 140, y: 200 })
  town.paint(:door, Area { x: 280 - square_x, y: 20 })
  expect Survey.new(town, Footprint.parse("R")).sites(:north).count() == Int(has_ford)
}

test "the gate stays open in a wall that's too large to search for cups" {
  var town = meadow(200, 720)
  town.paint(:built, Area { x: 5, y: 5, width: 190, height: 710 })
  town.erase(:built, Area { x: 6, y: 6, width: 188, height: 708 })
  town.erase(:built, Area { x: 100, y: 5 })
  town.paint(:door, Area { x: 50, y: 300 })
  survey = Survey.new(town, Footprint.parse("L"))
  expect survey.fitting(:north).count() - survey.sites(:north).count() == 3
  expect not survey.sites(:north).has(100, each(4, 5, 6))
}

test "a door is followed out of a long bay, from either end" {
  (bay, gate) = ("#" + ".".repeat(30) + "#", "#".repeat(30) + ".#")
  footprint = Footprint.parse("{"#".repeat(32)}\n{bay}\n{gate}")
  (rotation, door_x) = each((Rotation.north, 2), (Rotation.south, 31))
  var town = meadow(40, 6)
  town.paint(:door, Area { x: door_x, y: 2 })
  expect Survey.new(town, footprint).sites(rotation).has(1, 1)
}

test "a survey forgets the traps of a bank that was once out of reach, and keeps the real ones" {
  var town = Town.new(200, 100, Area { x: 0, y: 0 })
  town.set_layer(:land, Bitboard.of(200, 100, (x, y) => x != 20 and (x % 3 != 1 or y % 3 != 1)))
  town.paint(:door, Area { x: 150, y: 50 })
  var access = Access.new(town)
  town.paint(:road, Area { x: 20, y: 50 })
  access.update(town, [town.rect()])

  shape = Footprint.parse("#####")
  (mass, survey) = (Mass.new(shape) else panic("it's solid"), Survey.new(town, shape))
  expect not access.hazards.open.has(100, 49)
  for left in [64, 128] {
    var blocked = List<Strip>()
    access.screen(town, mass, none, survey.fitting(:north), Rect.at(left, 0, 64, 64), edit blocked)
  }

  expect access.hazards.open.has(100, 49) and not access.hazards.open.has(20, 49)
}

test "judges that give up part of the way through a patch leave no wrong verdict" (seed: u64) {
  var rng = random.new(seed)
  town = random_town_of(edit rng, 30, 30)
  shape = random_footprint(edit rng, :with_ways_in)
  mass = Mass.new(shape) else return
  entry = Entry.new(shape) else panic("it has a way in")
  survey = Survey.new(town, shape)

  var sites = copy survey.fitting(:north)
  for cell in sites.cells() {
    is_usable =
      entry.entrances.list.all(door => town.reached.has(cell.x + door.cell.x, cell.y + door.cell.y))
    if not is_usable { sites.fill(Area { x: cell.x, y: cell.y }, false) }
  }

  patch = Rect.at(0, 0, 31 - shape.width, 31 - shape.height)

  // The judges may give up at a door or at a doorway, so it takes a few budgets to try both.
  for _ in 0..4 {
    var access = Access.new(town), offered = copy sites, blocked = List<Strip>()
    access.judges.of_all_walls.budget = Budget { left: rng.below(16_000) }
    access.judges.of_traps.budget = Budget { left: rng.below(40_000) }
    access.screen(town, mass, entry, sites, patch, edit blocked)
    offered.fill_strips(blocked, false)
    expect offered == survey.sites(:north)
  }
}
