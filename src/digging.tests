// Footprints with dug cells, in towns and in surveys.
import random

import ./bitboard { Bitboard }
import ./footprint { Footprint, Needs, Rotation, Tile }
import ./model
import ./samples { level_meadow, random_mill, random_town, town_of }
import ./survey { Survey }
import ./town { Obstacle, Site }

fn listed(cells: Bitboard) -> List<(Int, Int)> { cells.cells().map(cell => (cell.x, cell.y)) }

test "a pond has to be on the map, and off the square" {
  (town, mill) = (level_meadow(5, 1), Footprint.parse("L~"))
  expect listed(Survey.new(town, mill).sites(each(Rotation.north, :south)))
    == [(1, 0), (2, 0), (3, 0)]
  expect town.obstacles(mill, Site { x: 4, y: 0 }) == [Obstacle { x: 5, y: 0, reason: :off_map }]
  expect town.obstacles(mill, Site { x: 0, y: 0, rotation: :south })
    == [Obstacle { x: 0, y: 0, reason: :covers_square }]
}

test "a pond needs its terrain, and can't be on a building" {
  expect town_of("S~B").obstacles(Footprint.parse("~~"), Site { x: 1, y: 0 })
    == [Obstacle { x: 1, y: 0, reason: :lacks(:land) }, Obstacle { x: 2, y: 0, reason: :occupied }]
}

test "the fitting sites of a footprint with dug cells are those that the model finds" (seed: u64) {
  var rng = random.new(seed)
  town = random_town(edit rng)
  (mill, rotation) = (random_mill(edit rng), Rotation.all[rng.below(4)])
  expect Survey.new(town, mill).fitting(rotation)
    == Bitboard.of(town.width, town.height, (x, y) => {
      model.fits(town, mill, Site { x, y, rotation })
    })
}
