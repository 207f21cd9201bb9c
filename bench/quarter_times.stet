// Checks that a refresh and a choice keep to their limits where one quarter of a map of 2048 by
// 2048 is busy, and the rest is empty. A new survey is quick there, though the work near an edit
// isn't.
import sitefit { Area, Footprint, Site, Survey, Town }

import ./buildings { Style }
import ./maps
import ./timing { Referee }

const side = 2048

const home = Footprint.parse("LL\n!.")

fn open_alleys(edit referee: Referee, take town: Town) {
  for y in 100..=416 by 4 {
    town.paint(:built, Area { x: 100, y, width: 320, height: 2 })
    for x in 101..=417 by 4 { town.paint(:door, Area { x, y: y + 2 }) }
  }

  town.paint(:built, Area { x: 99, y: 100, height: 320 })
  before = copy town
  for y in 100..=400 by 20 { town.erase(:built, Area { x: 262, y, height: 2 }) }
  for (picture, sites) in [("LL\n!.", 16_395_057), ("LL\n!~", 16_361_596), ("##\n#!", 16_361_596)] {
    story = "after 16 alleys, for {picture.replace("\n", "/")}"
    var survey = Survey.new(before, Footprint.parse(picture))
    referee.refresh(story, edit survey, town)
    referee.check_count(story, survey, sites)
  }
}

fn lay_streets(edit survey: Survey, edit town: Town) {
  for y in 103..=193 by 6 {
    for x in 100..=195 {
      town.paint(:road, Area { x, y })
      survey.refresh(town)
    }
  }
}

fn swing_a_gate(edit survey: Survey, edit town: Town, edits: Int) {
  gate = Area { x: 142, y: 142 }
  for turn in 0..edits {
    if turn % 2 == 0 { town.paint(:built, gate) } else { town.erase(:built, gate) }
    survey.refresh(town)
  }
}

fn go_back_to_the_castle(edit referee: Referee, take village: Town) {
  for y in 100..=184 by 12 {
    for x in 100..=184 by 12 { village.build(home, Site { x, y }) }
  }

  for (style, sites) in [(Style.plain, 16_438_386), (Style.moats, 16_361_407)] {
    castle = buildings.footprints(style)[11]
    for swings in [0, 500, 4000] {
      var town = copy village, survey = Survey.new(town, castle)
      survey.choose(home)
      if swings == 0 { lay_streets(edit survey, edit town) }
      swing_a_gate(edit survey, edit town, swings)
      story = "after {if swings == 0 { "streets" } else { "{swings} swings of a gate" }} ({style})"
      referee.choose(story, edit survey, town, castle)
      referee.check_count(story, survey, sites)
    }
  }
}

fn main() -> u8 {
  meadow = maps.meadow(side)
  var referee = Referee.new(maps.make(:country, side))
  open_alleys(edit referee, meadow)
  go_back_to_the_castle(edit referee, meadow)
  if referee.faults == 0 { 0 } else { 1 }
}
