// Checks that a footprint is never much slower to survey than a simpler one of its kind.
import sitefit { Footprint, Site, Survey, Town }

import ./maps
import ./timing { Referee, time_of }

// Draws a square picture. The closure gives the symbol at (x, y).
fn drawn(side: Int, symbol_at: fn(Int, Int) -> Char) -> Footprint {
  var picture = ""
  for y in 0..side {
    for x in 0..side { picture.push_char(symbol_at(x, y)) }
    picture.push('\n')
  }

  Footprint.parse(picture)
}

fn diagonal_wall(side: Int) -> Footprint {
  drawn(side, (x, y) => if x == y { 'L' } else { '.' })
}

fn scattered_houses(side: Int) -> Town {
  var town = maps.meadow(side)
  house = Footprint.parse("LLL\nLLL\n.d.")
  for y in 10..side - 3 by 24 {
    for x in 10..side - 3 by 24 { town.build(house, Site { x, y }) }
  }

  town
}

// `start` is any survey of the town.
fn time_to_survey(start: Survey, town: Town, footprint: Footprint) -> Int {
  time_of(start, survey => { survey = Survey.new(town, footprint) })
}

fn drag_out_a_wall(edit referee: Referee) {
  town = scattered_houses(2048)
  start = Survey.new(town, diagonal_wall(30))
  referee.check_count("a wall of 30", start, 13_587_238)
  for (side, sites) in [(31, 13_573_766), (40, 13_452_762)] {
    (name, wall) = ("a wall of {side}", diagonal_wall(side))
    referee.check_count(name, Survey.new(town, wall), sites)
    referee.check_time(
      name,
      () => time_to_survey(start, town, wall),
      () => 4 * time_to_survey(start, town, start.footprint),
    )
  }
}

fn main() -> u8 {
  var referee = Referee.new()
  drag_out_a_wall(edit referee)
  if referee.faults == 0 { 0 } else { 1 }
}
