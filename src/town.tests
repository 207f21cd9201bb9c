import random

import ./model
import ./samples { random_town, town_of }

test "people cross bridges, but not water, cliffs, buildings or corners" {
  reached = town_of("S.=.^.\n.B~B.B\n^.~...").reachable()
  expect reached.cells().map(cell => (cell.x, cell.y)) == [(0, 0), (1, 0), (2, 0), (3, 0), (0, 1)]
}

test "nobody walks off one edge of the map and onto the other" {
  width = each(63, 64, 65)
  var town = Town.new(width, 2, Area { x: width - 1, y: 0 })
  town.paint(:land, Area { x: 0, y: 0, height: 2 })
  expect town.reachable().count() == 1
}

test "the reachable cells are those that a plain search finds" (seed: u64) {
  var rng = random.new(seed)
  town = random_town(edit rng)
  expected = model.reachable(town, [])
  expect town.reachable()
    == Bitboard.of(town.width, town.height, (x, y) => expected[y * town.width + x])
}

test "an edit that doesn't fit the map changes nothing" {
  before = town_of("S..\n...")
  var town = copy before
  expect town.paint(:road, Area { x: 2, y: 0, width: 2 }) fails OffMap { .. }
  expect town.erase(:land, Area { x: 0, y: -1, height: 2 }) fails OffMap { .. }
  expect town.set_layer(:land, Bitboard.new(each(2, 4), 2)) fails WrongSize { .. }
  expect town.set_layer(:land, Bitboard.new(3, 3)) fails WrongSize { .. }
  expect town == before
  expect Town.new(3, 2, Area { x: 3, y: 0 }) fails OffMap { .. }
}
