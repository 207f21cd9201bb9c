import random

import ./model
import ./samples { random_footprint }
import ./town { Site }

test "each symbol has its needs and its role" {
  land = Needs { land: true }
  flat = Needs { land: true, level: true }
  water = Needs { water: true }
  road = Needs { road: true }
  tiles = Footprint.parse("#LFWR\n_lfwr\n.d  e").tiles
  needs = [Needs {}, land, flat, water, road]
  expect tiles[..5] == List.filled_by(5, x => Tile { x, y: 0, needs: needs[x] })
  expect tiles[5..10] == List.filled_by(5, x => Tile { x, y: 1, needs: needs[x], role: :open })
  expect tiles[10..] == [
    Tile { x: 1, y: 2, needs: land, role: :door },
    Tile { x: 4, y: 2, needs: road, role: :door },
  ]
}

test "each symbol of a way in has its needs and its role" {
  expect Footprint.parse("!*+").tiles == [
    Tile { x: 0, y: 0, role: :entrance },
    Tile { x: 1, y: 0, role: :possible_door },
    Tile { x: 2, y: 0, needs: Needs { road: true }, role: :possible_door },
  ]
}

test "a dug cell needs land, counts toward the box and turns with the rest" {
  expect Footprint.parse("~").tiles
    == [Tile { x: 0, y: 0, needs: Needs { land: true }, role: :dug }]
  mill = Footprint.parse("LL~\nd..")
  expect (mill.width, mill.height) == (3, 2)
  expect mill.turned(:east) == Footprint.parse("dL\n.L\n.~")
}

test "blank margins are no part of a footprint" {
  footprint = Footprint.parse("....\n..L.\n.LW.\n\n")
  expect footprint == Footprint.parse(".L\nLW")
  expect (footprint.width, footprint.height) == (2, 2)
}

test "rotations go clockwise" {
  mill = Footprint.parse("LLW\nd..")
  expect mill.turned(:north) == mill
  expect mill.turned(:east) == Footprint.parse("dL\n.L\n.W")
  expect mill.turned(:south) == Footprint.parse("..d\nWLL")
  expect mill.turned(:west) == Footprint.parse("W.\nL.\nLd")
}

test "quarter turns add up" (tiles: List<Tile>) {
  footprint = Footprint.new(tiles) catch _ { return }
  east = footprint.turned(:east)
  expect east.turned(:east) == footprint.turned(:south)
  expect east.turned(:south) == footprint.turned(:west)
  expect east.turned(:west) == footprint
}

test "a turned footprint is the one that its tiles would make" (seed: u64) {
  var rng = random.new(seed)
  (footprint, rotation) = (random_footprint(edit rng), Rotation.all[rng.below(4)])
  cells = model.laid_out(footprint, Site { x: 0, y: 0, rotation })
  expect footprint.turned(rotation)
    == Footprint.new(cells.map(((x, y, tile)) => Tile { ..tile, x, y }))
}

test "a footprint that makes no sense is refused" {
  tile = Tile { x: 3, y: 4 }
  expect Footprint.parse(" .\n") fails :empty
  expect Footprint.parse("Lé") fails :unknown_symbol('é')
  expect Footprint.parse(".".repeat(max_side) + "L") fails :too_large
  expect Footprint.parse("\n".repeat(max_side) + "L") fails :too_large
  expect Footprint.new([tile, Tile { x: 0, y: 0 }, tile]) fails :repeated_tile(_)
}

test "the box around the barriers leaves out the other tiles" {
  expect Footprint.parse("ll...\n.L...\n...~!").barrier_box() == Rect.at(1, 1, 3, 2)
  expect Footprint.parse("l!").barrier_box().is_empty()
}
