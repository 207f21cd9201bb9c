// Checks that a survey that follows a town's edits is never much slower than a new one, on maps of
// 2048 by 2048. It only compares times with each other, so a slower machine passes too.
import random
import sitefit { Area, Bitboard, Footprint, Layer, Site, Survey, Town }
import unix

import ./buildings { Style }
import ./maps

const side = 2048

const hut = Footprint.parse("LLL\nLLL\n.d.")
const home = Footprint.parse("LL\n!.")
const keep = Footprint.parse("~~~~~\n~LLL~\n~LLL~\n~~!~~")
const castle = Footprint.parse(buildings.pictures[11])

const river = Area { x: side / 3, y: 0, width: 3, height: side }

fn bridge_at(y: Int) -> Area { Area { x: river.x - 1, y, width: river.width + 2 } }

// Returns the least processor time, in microseconds, that some work takes on a copy of a survey.
fn time_of(survey: Survey, work: fn(edit Survey)) -> Int {
  var least = Int.max_value()
  for _ in 0..3 {
    var spare = copy survey
    start = unix.Process.read_clock(:thread)
    work(edit spare)
    least = min(least, (unix.Process.read_clock(:thread) - start) / 1000)
  }

  least
}

fn time_to_start_again(survey: Survey, town: Town, footprint: Footprint) -> Int {
  time_of(survey, spare => { spare = Survey.new(town, footprint) })
}

// A call may take twice as long as a new survey, and `slack` more. That's the time for a hut's
// survey of the country map, which is about half a frame.
type Timekeeper { slack: Int, late_calls: Int = 0 }

fn Timekeeper.new(country: Town) -> Timekeeper {
  Timekeeper { slack: time_to_start_again(Survey.new(country, hut), country, hut) }
}

fn Timekeeper.judge(edit self, call: Str, time: Int, new_time: Int) {
  if time <= 2 * new_time + @slack { return }
  Log.line("{call} took {time} µs, and a new survey {new_time}")
  @late_calls += 1
}

fn Timekeeper.refresh(edit self, story: Str, edit survey: Survey, town: Town) {
  time = time_of(survey, spare => spare.refresh(town))
  @judge("{story}, refresh", time, time_to_start_again(survey, town, survey.footprint))
  survey.refresh(town)
}

// `town` is the one that the survey last saw.
fn Timekeeper.choose(edit self, story: Str, edit survey: Survey, town: Town, footprint: Footprint) {
  time = time_of(survey, spare => spare.choose(footprint))
  @judge("{story}, choose", time, time_to_start_again(survey, town, footprint))
  survey.choose(footprint)
}

fn bridge_a_river(edit keeper: Timekeeper, take town: Town) {
  town.erase(:land, river)
  var survey = Survey.new(town, hut)
  town.paint(:road, bridge_at(8))
  keeper.refresh("after the first bridge", edit survey, town)
  keeper.choose("after the first bridge", edit survey, town, Footprint.parse("LLLLL\nLL.d."))
}

fn settle_a_walled_quarter(edit keeper: Timekeeper, take town: Town) {
  quarter = Area { x: 90, y: 90, width: 330, height: 330 }
  town.erase(:door, quarter)
  town.paint(:land, quarter)
  town.paint(:built, Area { x: 100, y: 100, width: 300 })
  for x in [100, 400] { town.paint(:built, Area { x, y: 100, height: 300 }) }

  var survey = Survey.new(town, hut)
  for y in 110..390 by 20 {
    for x in 110..390 by 20 {
      town.build(hut, Site { x, y })
      survey.refresh(town)
    }
  }

  keeper.choose("after settling a walled quarter", edit survey, town, castle)
}

fn lose_all_bridges_but_one(edit keeper: Timekeeper, take town: Town) {
  town.erase(:land, river)
  for y in 8..side by 32 { town.paint(:road, bridge_at(y)) }
  var survey = Survey.new(town, hut)
  town.erase(:road, Area { ..river, y: 9, height: side - 9 })
  keeper.refresh("after losing all bridges but one", edit survey, town)
}

fn add_the_first_doors(edit keeper: Timekeeper, take town: Town) {
  town.set_layer(:door, Bitboard.new(side, side))
  var survey = Survey.new(town, hut)
  for y in 5..side by 20 { town.paint(:door, Area { x: y * 37 % side, y }) }
  keeper.refresh("after the first hundred doors", edit survey, town)
}

fn open_a_bank_to_entrances(
  edit keeper: Timekeeper,
  take town: Town,
  footprint: Footprint,
  width: Int,
) {
  stream = Area { x: side - width, y: 0, height: side }
  for layer in [Layer.land, Layer.road] { town.erase(layer, stream) }
  var survey = Survey.new(town, footprint)
  for y in [8, side - 8] {
    town.paint(:road, Area { x: stream.x - 1, y, width: 3 })
    keeper.refresh("after a bridge to entrances {width} from the edge", edit survey, town)
  }

  town.erase(:road, stream)
  keeper.refresh("after losing the bridges to entrances {width} from the edge", edit survey, town)
}

// A refresh after one edit is so quick that a hundred together are held to the limit for one.
fn settle(edit keeper: Timekeeper, story: Str, map: Town, footprint: Footprint) {
  start = Survey.new(map, footprint)
  time = time_of(start, survey => {
    var town = copy map
    for turn in 0..100 {
      site = survey.nearest(turn * 20, turn * 20) else panic("the map has room")
      town.build(footprint, site) catch e { panic("{e}") }
      survey.refresh(town)
    }
  })

  keeper.judge(story, time, time_to_start_again(start, map, footprint))
}

// These are the edits that change much at once: what can be reached, what a wall surrounds, or
// where the doors are.
type Upheaval = flood | ebb | river | bridges | walls | clearance | settlers | storm | reload

fn random_area(edit rng: random.Rng, longest: Int) -> Area {
  (width, height) = (rng.between(longest / 2, longest), rng.between(longest / 2, longest))
  Area { x: rng.below(side - width + 1), y: rng.below(side - height + 1), width, height }
}

// `map` is the town as the game began.
fn Upheaval.strike(self, edit town: Town, map: Town, edit rng: random.Rng) {
  count = 1 << rng.below(12)
  match self {
    :flood => town.erase(:land, random_area(edit rng, side / 2))
    :ebb => town.set_layer(:land, map.layer(:land))
    :river => for layer in [Layer.land, Layer.road] { town.erase(layer, river) }
    :bridges => for _ in 0..min(count, 64) { town.paint(:road, bridge_at(rng.below(side))) }
    :walls => {
      yard = random_area(edit rng, 330)
      town.erase(:door, yard)
      town.paint(:land, yard)
      town.paint(:built, yard)
      Area { x, y, width, height } = yard
      town.erase(:built, Area { x: x + 1, y: y + 1, width: width - 2, height: height - 1 })
    }
    :clearance => town.set_layer([Layer.built, Layer.door][rng.below(2)], Bitboard.new(side, side))
    :settlers => for _ in 0..count { town.paint(:door, random_area(edit rng, 2)) }
    :storm => for _ in 0..count { town.erase(:land, random_area(edit rng, 2)) }
    :reload => town = copy map
  }
}

// Each turn takes up a building that the survey hasn't seen.
fn play_game(edit keeper: Timekeeper, map: Town, seed: Int, style: Style) {
  var rng = random.new(seed), town = copy map, survey = Survey.new(town, hut)
  var story = "in game {seed} ({style}), after"
  for footprint in buildings.footprints(style) {
    upheaval = Upheaval.all[rng.below(Upheaval.all.size)]
    upheaval.strike(edit town, map, edit rng)
    story.add(" {upheaval}")
    keeper.refresh(story, edit survey, town)
    keeper.choose(story, edit survey, town, footprint)
  }
}

// An argument gives the number of random games. Half of them are played again with ways in, and a
// quarter with moats.
fn main() -> u8 {
  games = (Env.args().first().map(count => count.to_int()) else some(16)) else {
    Log.line("the number of games has to be a number")
    return 2
  }

  (country, thicket) = (maps.make(:country, side), maps.make(:thicket, side))
  var keeper = Timekeeper.new(country)
  bridge_a_river(edit keeper, thicket)
  settle_a_walled_quarter(edit keeper, thicket)
  lose_all_bridges_but_one(edit keeper, thicket)
  add_the_first_doors(edit keeper, thicket)
  for map in [country, thicket] {
    for width in [100, 500, 1000] { open_a_bank_to_entrances(edit keeper, map, home, width) }
    open_a_bank_to_entrances(edit keeper, map, keep, 900)
    settle(edit keeper, "a hundred homes with entrances", map, home)
    settle(edit keeper, "a hundred keeps with moats", map, keep)
  }

  for game in 0..games {
    map = if game % 2 == 0 { country } else { thicket }
    play_game(edit keeper, map, game, :plain)
    if game < games / 2 { play_game(edit keeper, map, game, :ways_in) }
    if game < games / 4 { play_game(edit keeper, map, game, :moats) }
  }

  if keeper.late_calls == 0 { 0 } else { 1 }
}
