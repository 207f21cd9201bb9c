// Checks that a footprint is never much slower to survey than a simpler one of its kind.
import random
import sitefit { Footprint, Site, Survey, Town }

import ./maps
import ./timing { Referee, time_of }

// Draws a square picture. The closure gives the symbol at (x, y).
fn drawn(side: Int, symbol_at: fn(Int, Int) -> Char) -> Footprint {
  var picture = ""
  for y in 0..side {
    for x in 0..side { picture.push_char(symbol_at(x, y)) }
    picture.push('\n')
  }

  Footprint.parse(picture)
}

fn diagonal_wall(side: Int) -> Footprint {
  drawn(side, (x, y) => if x == y { 'L' } else { '.' })
}

fn scattered_houses(side: Int) -> Town {
  var town = maps.meadow(side)
  house = Footprint.parse("LLL\nLLL\n.d.")
  for y in 10..side - 3 by 24 {
    for x in 10..side - 3 by 24 { town.build(house, Site { x, y }) }
  }

  town
}

// `start` is any survey of the town.
fn time_to_survey(start: Survey, town: Town, footprint: Footprint) -> Int {
  time_of(start, survey => { survey = Survey.new(town, footprint) })
}

fn drag_out_a_wall(edit referee: Referee) {
  town = scattered_houses(2048)
  start = Survey.new(town, diagonal_wall(30))
  referee.check_count("a wall of 30", start, 13_587_238)
  for (side, sites) in [(31, 13_573_766), (40, 13_452_762)] {
    (name, wall) = ("a wall of {side}", diagonal_wall(side))
    referee.check_count(name, Survey.new(town, wall), sites)
    referee.check_time(
      name,
      () => time_to_survey(start, town, wall),
      () => 4 * time_to_survey(start, town, start.footprint),
    )
  }
}

// These have room for other people's doors within their boxes.
type Wall = diagonal | corner | round | closed | broken

fn Wall.of_side(self, side: Int, seed: Int) -> Footprint {
  var rng = random.new(seed)
  drawn(side, (x, y) => {
    is_rim = min(x, y) == 0 or max(x, y) == side - 1
    from_middle = ((2 * x + 1 - side).pow(2) + (2 * y + 1 - side).pow(2)).isqrt()
    is_wall = match self {
      :diagonal => x == y
      :corner => min(x, y) == 0
      :round => side - 3 <= from_middle < side and x != side / 2
      :closed => is_rim
      :broken => is_rim and rng.chance(0.9)
    }

    if is_wall { 'L' } else { '.' }
  })
}

// Each wall has at most 1.6 times as many cells in its box as the last.
fn grow_each_wall(edit referee: Referee) {
  town = scattered_houses(512)
  for kind in Wall.all {
    var last = Survey.new(town, kind.of_side(16, 0)), side = 16
    while side < 130 {
      side += side / 4
      wall = kind.of_side(side, side)
      referee.check_time(
        "a {kind} wall of {side}",
        () => time_to_survey(last, town, wall),
        () => 4 * time_to_survey(last, town, last.footprint),
      )
      last = Survey.new(town, wall)
    }
  }
}

fn main() -> u8 {
  var referee = Referee.new()
  drag_out_a_wall(edit referee)
  grow_each_wall(edit referee)
  if referee.faults == 0 { 0 } else { 1 }
}
