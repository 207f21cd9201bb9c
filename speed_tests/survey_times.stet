// Checks that a footprint is never much slower to survey than a simpler one of its kind.
import random
import sitefit { Footprint, Site, Survey, Tile, Town }

import ../bench/maps
import ../test/support/ground { meadow }
import ./referee { Referee, time_of, time_to_survey }

const well = Footprint.parse("L")

// The closure gives the symbol at (x, y) of a picture.
fn drawn(width: Int, height: Int, symbol_at: fn(Int, Int) -> Char) -> Footprint {
  var picture = ""
  for y in 0..height {
    for x in 0..width { picture.push_char(symbol_at(x, y)) }
    picture.push('\n')
  }

  Footprint.parse(picture)
}

fn diagonal_wall(side: Int) -> Footprint {
  drawn(side, side, (x, y) => if x == y { 'L' } else { '.' })
}

fn scattered_houses(side: Int) -> Town {
  var town = meadow(side, side, maps.middle_of(side))
  house = Footprint.parse("LLL\nLLL\n.d.")
  for y in 10..side - 3 by 24 {
    for x in 10..side - 3 by 24 { town.build(house, Site { x, y }) }
  }

  town
}

fn drag_out_a_wall(edit referee: Referee) {
  town = scattered_houses(2048)
  start = Survey.new(town, diagonal_wall(30))
  referee.check_count("a wall of 30", start, 13_587_238)
  for (side, sites) in [(31, 13_573_766), (40, 13_452_762)] {
    (name, wall) = ("a wall of {side}", diagonal_wall(side))
    referee.check_count(name, Survey.new(town, wall), sites)
    referee.check_time(
      name,
      () => time_to_survey(start, town, wall),
      () => 4 * time_to_survey(start, town, start.footprint),
    )
  }
}

// These have room for other people's doors within their boxes.
type Wall = diagonal | corner | round | closed | broken

fn Wall.of_side(self, side: Int, seed: Int) -> Footprint {
  var rng = random.new(seed)
  drawn(side, side, (x, y) => {
    is_rim = min(x, y) == 0 or max(x, y) == side - 1
    from_middle = ((2 * x + 1 - side).pow(2) + (2 * y + 1 - side).pow(2)).isqrt()
    is_wall = match self {
      :diagonal => x == y
      :corner => min(x, y) == 0
      :round => side - 3 <= from_middle < side and x != side / 2
      :closed => is_rim
      :broken => is_rim and rng.chance(0.9)
    }

    if is_wall { 'L' } else { '.' }
  })
}

// Each wall has at most 1.6 times as many cells in its box as the last.
fn grow_each_wall(edit referee: Referee) {
  town = scattered_houses(512)
  for kind in Wall.all {
    var last = Survey.new(town, kind.of_side(16, 0)), side = 16
    while side < 130 {
      side += side / 4
      wall = kind.of_side(side, side)
      referee.check_time(
        "a {kind} wall of {side}",
        () => time_to_survey(last, town, wall),
        () => 4 * time_to_survey(last, town, last.footprint),
      )
      last = Survey.new(town, wall)
    }
  }
}

// Holds a footprint to four times its form with one doorway, when it's surveyed, first chosen and
// chosen again, and `slack` more. Returns its survey, once it has been chosen again.
fn compare_doorways(
  edit referee: Referee,
  name: Str,
  town: Town,
  many: Footprint,
  one: Footprint,
  slack: Int = 0,
) -> Survey {
  var survey = Survey.new(town, well), simple = copy survey
  referee.check_time(
    "surveying {name}",
    () => time_to_survey(survey, town, many),
    () => 4 * time_to_survey(simple, town, one) + slack,
  )

  for call in ["choosing", "going back to"] {
    survey.choose(well)
    simple.choose(well)
    referee.check_time(
      "{call} {name}",
      () => time_of(survey, spare => spare.choose(many)),
      () => 4 * time_of(simple, spare => spare.choose(one)) + slack,
    )
    survey.choose(many)
    simple.choose(one)
  }

  survey
}

fn is_doorway(tile: Tile) -> Bool { tile.role is :entrance | :possible_door }

fn with_first_doorway(footprint: Footprint) -> Footprint {
  first = footprint.tiles.first_where(is_doorway) else panic("it has a doorway")
  Footprint.new(footprint.tiles.filter(tile => not is_doorway(tile) or tile == first))
}

// Its walls that need nothing are dug instead.
fn moated(footprint: Footprint) -> Footprint {
  Footprint.new(footprint.tiles.map(tile => {
    if tile.role is :solid and not tile.needs.land { Tile { ..tile, role: :dug } } else { tile }
  }))
}

fn moated_keep(doorway_at: fn(Int, Int) -> Char) -> Footprint {
  moated(drawn(24, 16, (x, y) => {
    if (x is 0 | 23 or y is 0 | 15) and (x, y) != (12, 15) { return '#' }
    if x is 8..=15 and y is 6..=9 { 'L' } else { doorway_at(x, y) }
  }))
}

fn offer_many_doors(edit referee: Referee, town: Town) {
  yard = drawn(24, 16, (x, y) => {
    if (x, y) == (12, 15) { return '_' }
    if x is 0 | 23 or y is 0 | 15 { '#' } else if x is 1 | 22 or y is 1 | 14 { '*' } else { '.' }
  })

  keep = moated_keep((x, y) => {
    if (x is 8..=15 and y is 5 | 10) or (x is 7 | 16 and y is 6..=9) { '*' } else { '.' }
  })

  plain_keep = moated_keep((x, y) => if (x, y) == (12, 10) { '!' } else { '.' })
  for (name, many, sites, one, sites_with_one) in [
    ("the yard", yard, 7_385_755, with_first_doorway(yard), 6_037_728),
    ("the keep", keep, 4_059_446, plain_keep, 4_014_410),
  ] {
    referee.check_count(name, Survey.new(town, many), sites)
    referee.check_count("{name} with one doorway", Survey.new(town, one), sites_with_one)
    chosen = compare_doorways(edit referee, name, town, many, one)
    referee.check_count("{name}, chosen again,", chosen, sites)
  }
}

// Returns a wall or a moat with a gateway to the south, and dozens or hundreds of doorways inside.
// It may have a keep there too, and some of them may be entrances.
fn random_compound(edit rng: random.Rng) -> Footprint {
  (width, height) = (rng.between(14, 36), rng.between(12, 20))
  (gate, has_keep) = (rng.between(1, width - 2), rng.chance(0.5))
  (doorways, entrances) = ([0.1, 0.3, 1.0][rng.below(3)], [0.0, 0.0, 0.1, 1.0][rng.below(4)])
  compound = drawn(width, height, (x, y) => {
    depth = min(min(x, width - 1 - x), min(y, height - 1 - y))
    if depth == 0 {
      return if (x, y) == (gate, height - 1) { '_' } else { '#' }
    }

    if depth > 4 and has_keep { return 'L' }
    if not rng.chance(doorways) { '.' } else if rng.chance(entrances) { '!' } else { '*' }
  })

  if rng.chance(0.5) { moated(compound) } else { compound }
}

// Each doorway takes a little time to lay out and to sift by, so these get a frame more.
fn offer_random_compounds(edit referee: Referee) {
  frame = 2 * referee.half_frame
  towns = [maps.make(:country, 512), maps.make(:thicket, 512), scattered_houses(512)]
  for seed in 0..24 {
    var rng = random.new(seed)
    (town, many) = (towns[seed % towns.size], random_compound(edit rng))
    _ = compare_doorways(
      edit referee,
      "compound {seed}",
      town,
      many,
      with_first_doorway(many),
      frame,
    )
  }
}

fn main() -> u8 {
  country = maps.make(:country, 2048)
  var referee = Referee.new(country)
  drag_out_a_wall(edit referee)
  grow_each_wall(edit referee)
  offer_many_doors(edit referee, country)
  offer_random_compounds(edit referee)
  if referee.faults == 0 { 0 } else { 1 }
}
