// Towns and footprints for the tests.
import random

import ./bitboard { Bitboard }
import ./footprint { Footprint, Needs, Role, Rotation, Tile }
import ./geometry { Area }
import ./town { Layer, Obstacle, Site, Town }
import /test/support/ground { random_area, random_plain_role }

// Reads a town from a picture, which has one S for its square.
pub fn town_of(picture: Str) -> Town {
  rows = picture.lines()
  (width, height) = (rows[0].size, rows.size)
  y = rows.find_where(row => row.has('S')) else panic("the picture has no square")
  var town = Town.new(width, height, Area { x: rows[y].find_or_end('S'), y })
  for layer in Layer.all {
    town.set_layer(layer, Bitboard.of(width, height, (a, b) => symbols(layer).has(rows[b][a])))
  }

  town
}

// A dot is level land, a comma is a slope, = is a bridge and ^ is a cliff.
table symbols(layer: Layer) -> Str {
  :land  => ".,+BDS"
  :water => "~="
  :level => ".+BDS"
  :road  => "+="
  :built => "B"
  :door  => "D"
}

// Lists a board's set cells in reading order.
pub fn listed(board: Bitboard) -> List<(Int, Int)> { board.cells().map(cell => (cell.x, cell.y)) }

// Blames each of some cells for being no way in.
pub fn no_way_in(cells: [(Int, Int)]) -> List<Obstacle> {
  cells.map(((x, y)) => Obstacle { x, y, reason: :no_way_in })
}

// Returns a small town whose rows often end near the end of a word.
pub fn random_town(edit rng: random.Rng) -> Town {
  if rng.chance(0.7) {
    return random_town_of(edit rng, 1 + rng.below(14), 1 + rng.below(14))
  }

  random_town_of(edit rng, [62, 63, 64, 65, 127, 128, 130][rng.below(7)], 1 + rng.below(6))
}

// Its ground is anything from open to so cluttered that it barely holds together.
pub fn random_town_of(edit rng: random.Rng, width: Int, height: Int) -> Town {
  var town = Town.new(width, height, random_area(edit rng, width, height, 2))
  clutter = rng.float() * 0.3
  doors = rng.float() * 6.0 / F64(width * height)
  for layer in Layer.all {
    share = match layer {
      :land => 1.0 - clutter
      :water | :level => 0.85
      :road => 0.3
      :built => clutter / 2.0
      :door => doors
    }

    town.set_layer(layer, Bitboard.of(width, height, (_, _) => rng.chance(share)))
  }

  for _ in 0..rng.below(4) { town.paint(:built, random_area(edit rng, width, height, 5)) }
  town
}

// A plain footprint has no ways in and no dug cells. One with dug cells may have ways in too.
pub type Kind = plain | with_ways_in | with_dug_cells

pub fn random_footprint(edit rng: random.Rng, kind: Kind = :plain) -> Footprint {
  match kind {
    :plain => random_plain(edit rng)
    :with_ways_in => random_with_ways_in(edit rng)
    :with_dug_cells => random_with_dug_cells(edit rng)
  }
}

// Returns a footprint that may have notches, courtyards and separate parts. Most need little from
// the ground, so that they fit often enough to get in people's way.
fn random_plain(edit rng: random.Rng) -> Footprint {
  (width, height) = (1 + rng.below(5), 1 + rng.below(5))
  (density, fussiness) = (0.2 + rng.float() * 0.7, rng.float() * rng.float() * 0.4)
  var tiles = List<Tile>()
  for y in 0..height {
    for x in 0..width {
      if not tiles.is_empty() and not rng.chance(density) { continue }
      needs = Needs {
        land: rng.chance(fussiness),
        water: rng.chance(fussiness),
        level: rng.chance(fussiness),
        road: rng.chance(fussiness / 3.0),
      }

      role = if rng.chance(0.8) { Role.solid } else { random_plain_role(edit rng) }
      tiles.push(Tile { x, y, needs, role })
    }
  }

  Footprint.new(tiles)
}

// The same, but some of its cells are ways in.
fn random_with_ways_in(edit rng: random.Rng) -> Footprint {
  var tiles = copy random_plain(edit rng).tiles
  share_of_entrances = [0.0, 0.3, 1.0][rng.below(3)]
  for _ in 0..=rng.below(4) {
    edit tile = tiles[rng.below(tiles.size)]
    tile.role = if rng.chance(share_of_entrances) { :entrance } else { :possible_door }
    if rng.chance(0.1) { tile.needs.road = true }
  }

  Footprint.new(tiles)
}

// Returns either kind, with anything from one to all of its solid cells dug instead.
fn random_with_dug_cells(edit rng: random.Rng) -> Footprint {
  footprint = if rng.chance(0.5) { random_plain(edit rng) } else { random_with_ways_in(edit rng) }
  var tiles = copy footprint.tiles
  share = [0.0, 0.5, 1.0][rng.below(3)]
  for edit tile in tiles {
    if tile.role is :solid and rng.chance(share) { tile.role = :dug }
  }

  tiles[rng.below(tiles.size)].role = :dug
  Footprint.new(tiles)
}

// The site may hang over any edge.
pub fn random_site(edit rng: random.Rng, town: Town) -> Site {
  (x, y) = (rng.below(town.width + 1) - 1, rng.below(town.height + 1) - 1)
  Site { x, y, rotation: Rotation.all[rng.below(4)] }
}
