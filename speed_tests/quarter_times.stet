// Checks that a refresh and a choice keep to their limits where one quarter of a map of 2048 by
// 2048 is busy, and the rest is empty. A new survey is quick there, though the work near an edit
// isn't.
import random
import sitefit { Area, Bitboard, Footprint, Site, Survey, Town }

import ../bench/buildings { Style }
import ../bench/maps
import ../test/support/arguments { number_of_games }
import ../test/support/ground { meadow }
import ./referee { Referee }

const side = 2048

const home = Footprint.parse("LL\n!.")

fn open_alleys(edit referee: Referee, take town: Town) {
  for y in 100..=416 by 4 {
    town.paint(:built, Area { x: 100, y, width: 320, height: 2 })
    for x in 101..=417 by 4 { town.paint(:door, Area { x, y: y + 2 }) }
  }

  town.paint(:built, Area { x: 99, y: 100, height: 320 })
  before = copy town
  for y in 100..=400 by 20 { town.erase(:built, Area { x: 262, y, height: 2 }) }
  for (picture, sites) in [("LL\n!.", 16_395_057), ("LL\n!~", 16_361_596), ("##\n#!", 16_361_596)] {
    story = "after 16 alleys, for {picture.replace("\n", "/")}"
    var survey = Survey.new(before, Footprint.parse(picture))
    referee.refresh(story, edit survey, town)
    referee.check_count(story, survey, sites)
  }
}

fn lay_streets(edit survey: Survey, edit town: Town) {
  for y in 103..=193 by 6 {
    for x in 100..=195 {
      town.paint(:road, Area { x, y })
      survey.refresh(town)
    }
  }
}

fn swing_a_gate(edit survey: Survey, edit town: Town, swings: Int) {
  gate = Area { x: 142, y: 142 }
  for turn in 0..swings {
    if turn % 2 == 0 { town.paint(:built, gate) } else { town.erase(:built, gate) }
    survey.refresh(town)
  }
}

// What the player does while the castle is on the shelf. A gate is shut or opened that many times.
type Errand = streets | gate(Int)

fn go_back_to_the_castle(edit referee: Referee, take village: Town) {
  for y in 100..=184 by 12 {
    for x in 100..=184 by 12 { village.build(home, Site { x, y }) }
  }

  for (style, sites) in [(Style.plain, 16_438_386), (Style.moats, 16_361_407)] {
    castle = buildings.castle(style)
    for errand in [Errand.streets, Errand.gate(500), Errand.gate(4000)] {
      var town = copy village, survey = Survey.new(town, castle)
      survey.choose(home)
      match errand {
        :streets => lay_streets(edit survey, edit town)
        :gate(swings) => swing_a_gate(edit survey, edit town, swings)
      }

      story = "after {errand} ({style})"
      referee.choose(story, edit survey, town, castle)
      referee.check_count(story, survey, sites)
    }
  }
}

// Lanes and alleys are dead ends that run across and down. A comb's teeth are one wall.
type Layout = lanes | alleys | combs | maze | houses | rooms | trees

// Whether a cell is built on, counting from the quarter's corner.
fn Layout.has_wall(self, x: Int, y: Int, edit rng: random.Rng) -> Bool {
  match self {
    :lanes => x == 0 or y % 4 < 2
    :alleys => y == 0 or x % 4 < 2
    :combs => x % 300 < 290 and y % 300 < 290 and (y % 300 == 0 or x % 2 == 0)
    :maze => x % 2 + y % 2 == 2 or (x % 2 + y % 2 == 1 and rng.chance(0.45))
    :houses => x % 5 < 3 and y % 4 < 2
    :rooms => (x % 12 == 0 and y % 12 != 6) or (y % 12 == 0 and x % 12 != 6)
    :trees => rng.chance(0.2)
  }
}

fn Layout.fill(self, edit town: Town, quarter: Area, edit rng: random.Rng) {
  var built = Bitboard.new(side, side), doors = Bitboard.new(side, side)
  share_of_doors = [0.0, 0.001, 0.1][rng.below(3)]
  for y in 0..quarter.height {
    for x in 0..quarter.width {
      cell = Area { x: quarter.x + x, y: quarter.y + y }
      if @has_wall(x, y, edit rng) {
        built.fill(cell)
      } else if rng.chance(share_of_doors) {
        doors.fill(cell)
      }
    }
  }

  town.set_layer(:built, built)
  town.set_layer(:door, doors)
}

type Work = gaps | avenues | blocks | doors | evictions | roads

fn Work.carry_out(self, edit town: Town, quarter: Area, edit rng: random.Rng) {
  (x, y) = (quarter.x + rng.below(quarter.width), quarter.y + rng.below(quarter.height))
  match self {
    :gaps => town.erase(:built, Area { x, y, width: 2, height: 2 })
    :avenues => town.erase(:built, Area { ..quarter, y, height: 1 })
    :blocks => town.paint(:built, Area { x, y, width: 2, height: 2 })
    :doors => town.paint(:door, Area { x, y })
    :evictions => town.erase(:door, Area { x, y, width: 16, height: 4 })
    :roads => town.paint(:road, Area { x, y })
  }
}

fn random_footprint(edit rng: random.Rng) -> Footprint {
  if rng.chance(0.5) {
    return Footprint.parse(["LL\n!.", "LL\n!~", "##\n#!"][rng.below(3)])
  }

  all = buildings.footprints(Style.all[rng.below(Style.all.size)])
  all[rng.below(all.size)]
}

// One survey catches up with each batch of edits at once. The other sees them one by one, with
// another footprint, and then goes back.
fn play_game(edit referee: Referee, take town: Town, seed: Int) {
  var rng = random.new(seed)
  (layout, width) = (Layout.all[seed % Layout.all.size], [160, 320, 640, 900][rng.below(4)])
  quarter = Area { x: rng.below(100), y: rng.below(100), width, height: width }
  layout.fill(edit town, quarter, edit rng)
  footprint = random_footprint(edit rng)
  var survey = Survey.new(town, footprint), other = copy survey
  var story = "in game {seed} ({layout}), after"
  for _ in 0..3 {
    work = Work.all[rng.below(Work.all.size)]
    count = if work is :roads { 1 << rng.between(8, 13) } else { 1 << rng.between(1, 5) }
    story.add(" {count} {work}")
    other.choose(Footprint.parse("W"))
    for _ in 0..count {
      work.carry_out(edit town, quarter, edit rng)
      other.refresh(town)
    }

    referee.refresh(story, edit survey, town)
    referee.choose(story, edit other, town, footprint)
    referee.check_masks(story, survey, town, footprint)
    referee.check_masks(story, other, town, footprint)
  }
}

// An argument gives the number of random games.
fn main() -> u8 {
  games = number_of_games(140) else return 2
  empty = meadow(side, side, maps.middle_of(side))
  var referee = Referee.new(maps.make(:country, side))
  open_alleys(edit referee, empty)
  go_back_to_the_castle(edit referee, empty)
  for game in 0..games { play_game(edit referee, empty, game) }
  if referee.faults == 0 { 0 } else { 1 }
}
