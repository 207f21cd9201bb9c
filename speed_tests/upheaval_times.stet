// Checks that a refresh and a choice keep to their limits after floods, rivers, walls and other
// edits that change much at once, on maps of 2048 by 2048.
import random
import sitefit { Area, Bitboard, Footprint, Layer, Site, Survey, Town }

import ../bench/buildings { Style }
import ../bench/maps
import ../test/support/arguments { number_of_games }
import ../test/support/ground { meadow, random_area }
import ./referee { Referee, time_of, time_to_survey }

const side = 2048

const hut = Footprint.parse("LLL\nLLL\n.d.")
const home = Footprint.parse("LL\n!.")
const keep = Footprint.parse("~~~~~\n~LLL~\n~LLL~\n~~!~~")
const castle = buildings.castle(:plain)

const river = Area { x: side / 3, y: 0, width: 3, height: side }

fn bridge_at(y: Int) -> Area { Area { x: river.x - 1, y, width: river.width + 2 } }

fn bridge_a_river(edit referee: Referee, take town: Town) {
  town.erase(:land, river)
  var survey = Survey.new(town, hut)
  town.paint(:road, bridge_at(8))
  referee.refresh("after the first bridge", edit survey, town)
  referee.choose("after the first bridge", edit survey, town, Footprint.parse("LLLLL\nLL.d."))
}

fn settle_a_walled_quarter(edit referee: Referee, take town: Town) {
  quarter = Area { x: 90, y: 90, width: 330, height: 330 }
  town.erase(:door, quarter)
  town.paint(:land, quarter)
  town.paint(:built, Area { x: 100, y: 100, width: 300 })
  for x in [100, 400] { town.paint(:built, Area { x, y: 100, height: 300 }) }

  var survey = Survey.new(town, hut)
  for y in 110..390 by 20 {
    for x in 110..390 by 20 {
      town.build(hut, Site { x, y })
      survey.refresh(town)
    }
  }

  referee.choose("after settling a walled quarter", edit survey, town, castle)
}

fn lose_all_bridges_but_one(edit referee: Referee, take town: Town) {
  town.erase(:land, river)
  for y in 8..side by 32 { town.paint(:road, bridge_at(y)) }
  var survey = Survey.new(town, hut)
  town.erase(:road, Area { ..river, y: 9, height: side - 9 })
  referee.refresh("after losing all bridges but one", edit survey, town)
}

fn add_the_first_doors(edit referee: Referee, take town: Town) {
  town.set_layer(:door, Bitboard.new(side, side))
  var survey = Survey.new(town, hut)
  for y in 5..side by 20 { town.paint(:door, Area { x: y * 37 % side, y }) }
  referee.refresh("after the first hundred doors", edit survey, town)
}

fn open_a_bank_to_entrances(
  edit referee: Referee,
  take town: Town,
  footprint: Footprint,
  width: Int,
) {
  stream = Area { x: side - width, y: 0, height: side }
  for layer in [Layer.land, Layer.road] { town.erase(layer, stream) }
  var survey = Survey.new(town, footprint)
  for y in [8, side - 8] {
    town.paint(:road, Area { x: stream.x - 1, y, width: 3 })
    referee.refresh("after a bridge to entrances {width} from the edge", edit survey, town)
  }

  town.erase(:road, stream)
  referee.refresh("after losing the bridges to entrances {width} from the edge", edit survey, town)
}

// No castle fits between these walls, and none of them has a corner, so a new survey is quick.
fn settle_narrow_lanes(edit referee: Referee, take town: Town) {
  town.set_layer(:built, Bitboard.of(side, side, (x, y) => x % 2 == 1 and y % 64 != 0))
  for y in 0..side by 64 { town.paint(:door, Area { x: 0, y }) }
  var survey = Survey.new(town, castle)
  for y in 0..side by 64 { town.paint(:door, Area { x: 0, y, width: side }) }
  referee.refresh("after settling narrow lanes", edit survey, town)
}

fn build_a_hundred(edit survey: Survey, take town: Town) {
  for turn in 0..100 {
    site = survey.nearest(turn * 20, turn * 20) else panic("the map has room")
    town.build(survey.footprint, site) catch e { panic("{e}") }
    survey.refresh(town)
  }
}

// A refresh after one edit is so quick that a hundred together are held to two new surveys.
fn settle(edit referee: Referee, story: Str, map: Town, footprint: Footprint) {
  (start, slack) = (Survey.new(map, footprint), referee.half_frame)
  referee.check_time(
    story,
    () => time_of(start, survey => build_a_hundred(edit survey, map)),
    () => 2 * time_to_survey(start, map, footprint) + slack,
  )
}

// These are the edits that change much at once: what can be reached, what a wall surrounds, or
// where the doors are.
type Upheaval = flood | ebb | river | bridges | walls | clearance | settlers | storm | reload

// Its sides are from half of `longest` to all of it.
fn random_stretch(edit rng: random.Rng, longest: Int) -> Area {
  random_area(edit rng, side, side, longest, shortest: longest / 2)
}

// `map` is the town as the game began.
fn Upheaval.strike(self, edit town: Town, map: Town, edit rng: random.Rng) {
  count = 1 << rng.below(12)
  match self {
    :flood => town.erase(:land, random_stretch(edit rng, side / 2))
    :ebb => town.set_layer(:land, map.layer(:land))
    :river => for layer in [Layer.land, Layer.road] { town.erase(layer, river) }
    :bridges => for _ in 0..min(count, 64) { town.paint(:road, bridge_at(rng.below(side))) }
    :walls => {
      yard = random_stretch(edit rng, 330)
      town.erase(:door, yard)
      town.paint(:land, yard)
      town.paint(:built, yard)
      Area { x, y, width, height } = yard
      town.erase(:built, Area { x: x + 1, y: y + 1, width: width - 2, height: height - 1 })
    }
    :clearance => town.set_layer([Layer.built, Layer.door][rng.below(2)], Bitboard.new(side, side))
    :settlers => for _ in 0..count { town.paint(:door, random_stretch(edit rng, 2)) }
    :storm => for _ in 0..count { town.erase(:land, random_stretch(edit rng, 2)) }
    :reload => town = copy map
  }
}

// Each turn takes up a building that the survey hasn't seen.
fn play_game(edit referee: Referee, map: Town, seed: Int, style: Style) {
  var rng = random.new(seed), town = copy map, survey = Survey.new(town, hut)
  var story = "in game {seed} ({style}), after"
  for footprint in buildings.footprints(style) {
    upheaval = Upheaval.all[rng.below(Upheaval.all.size)]
    upheaval.strike(edit town, map, edit rng)
    story.add(" {upheaval}")
    referee.refresh(story, edit survey, town)
    referee.choose(story, edit survey, town, footprint)
  }
}

// An argument gives the number of random games. Half of them are played again with ways in, and a
// quarter with moats.
fn main() -> u8 {
  games = number_of_games(16) else return 2
  (country, thicket) = (maps.make(:country, side), maps.make(:thicket, side))
  var referee = Referee.new(country)
  bridge_a_river(edit referee, thicket)
  settle_a_walled_quarter(edit referee, thicket)
  lose_all_bridges_but_one(edit referee, thicket)
  add_the_first_doors(edit referee, thicket)
  settle_narrow_lanes(edit referee, meadow(side, side, maps.middle_of(side)))
  for map in [country, thicket] {
    for width in [100, 500, 1000] { open_a_bank_to_entrances(edit referee, map, home, width) }
    open_a_bank_to_entrances(edit referee, map, keep, 900)
    settle(edit referee, "a hundred homes with entrances", map, home)
    settle(edit referee, "a hundred keeps with moats", map, keep)
  }

  for game in 0..games {
    map = if game % 2 == 0 { country } else { thicket }
    play_game(edit referee, map, game, :plain)
    if game < games / 2 { play_game(edit referee, map, game, :ways_in) }
    if game < games / 4 { play_game(edit referee, map, game, :moats) }
  }

  if referee.faults == 0 { 0 } else { 1 }
}
