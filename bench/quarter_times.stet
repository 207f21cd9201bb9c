// Checks that a refresh and a choice keep to their limits where one quarter of a map of 2048 by
// 2048 is busy, and the rest is empty. A new survey is quick there, though the work near an edit
// isn't.
import sitefit { Area, Footprint, Survey, Town }

import ./maps
import ./timing { Referee }

const side = 2048

fn open_alleys(edit referee: Referee, take town: Town) {
  for y in 100..=416 by 4 {
    town.paint(:built, Area { x: 100, y, width: 320, height: 2 })
    for x in 101..=417 by 4 { town.paint(:door, Area { x, y: y + 2 }) }
  }

  town.paint(:built, Area { x: 99, y: 100, height: 320 })
  before = copy town
  for y in 100..=400 by 20 { town.erase(:built, Area { x: 262, y, height: 2 }) }
  for (picture, sites) in [("LL\n!.", 16_395_057), ("LL\n!~", 16_361_596), ("##\n#!", 16_361_596)] {
    story = "after 16 alleys, for {picture.replace("\n", "/")}"
    var survey = Survey.new(before, Footprint.parse(picture))
    referee.refresh(story, edit survey, town)
    referee.check_count(story, survey, sites)
  }
}

fn main() -> u8 {
  meadow = maps.meadow(side)
  var referee = Referee.new(maps.make(:country, side))
  open_alleys(edit referee, meadow)
  if referee.faults == 0 { 0 } else { 1 }
}
