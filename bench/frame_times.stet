// Checks that a survey that follows a town's edits is never much slower than a new one, on maps of
// 2048 by 2048. It only compares times with each other, so a slower machine passes too.
import sitefit { Area, Footprint, Site, Survey, Town }
import unix

import ./buildings
import ./maps

const side = 2048

const hut = Footprint.parse("LLL\nLLL\n.d.")
const castle = Footprint.parse(buildings.pictures[11])

// Returns the least processor time, in microseconds, that some work takes on a copy of a survey.
fn time_of(survey: Survey, work: fn(edit Survey)) -> Int {
  var least = Int.max_value()
  for _ in 0..3 {
    var spare = copy survey
    start = unix.Process.read_clock(:thread)
    work(edit spare)
    least = min(least, (unix.Process.read_clock(:thread) - start) / 1000)
  }

  least
}

fn time_to_start_again(survey: Survey, town: Town, footprint: Footprint) -> Int {
  time_of(survey, spare => { spare = Survey.new(town, footprint) })
}

// A call may take twice as long as a new survey, and `slack` more. That's the time for a hut's
// survey of the country map, which is about half a frame.
type Timekeeper { slack: Int, late_calls: Int = 0 }

fn Timekeeper.new(country: Town) -> Timekeeper {
  Timekeeper { slack: time_to_start_again(Survey.new(country, hut), country, hut) }
}

fn Timekeeper.judge(edit self, call: Str, time: Int, new_time: Int) {
  if time <= 2 * new_time + @slack { return }
  Log.line("{call} took {time} µs, and a new survey {new_time}")
  @late_calls += 1
}

// `town` is the one that the survey last saw.
fn Timekeeper.choose(edit self, story: Str, edit survey: Survey, town: Town, footprint: Footprint) {
  time = time_of(survey, spare => spare.choose(footprint))
  @judge("{story}, choose", time, time_to_start_again(survey, town, footprint))
  survey.choose(footprint)
}

fn bridge_a_river(edit keeper: Timekeeper, take town: Town) {
  town.erase(:land, Area { x: side / 3, y: 0, width: 3, height: side })
  var survey = Survey.new(town, hut)
  town.paint(:road, Area { x: side / 3 - 1, y: 8, width: 5 })
  survey.refresh(town)
  keeper.choose("after the first bridge", edit survey, town, Footprint.parse("LLLLL\nLL.d."))
}

fn settle_a_walled_quarter(edit keeper: Timekeeper, take town: Town) {
  quarter = Area { x: 90, y: 90, width: 330, height: 330 }
  town.erase(:door, quarter)
  town.paint(:land, quarter)
  town.paint(:built, Area { x: 100, y: 100, width: 300 })
  for x in [100, 400] { town.paint(:built, Area { x, y: 100, height: 300 }) }

  var survey = Survey.new(town, hut)
  for y in 110..390 by 20 {
    for x in 110..390 by 20 {
      town.build(hut, Site { x, y })
      survey.refresh(town)
    }
  }

  keeper.choose("after settling a walled quarter", edit survey, town, castle)
}

fn main() -> u8 {
  (country, thicket) = (maps.make(:country, side), maps.make(:thicket, side))
  var keeper = Timekeeper.new(country)
  bridge_a_river(edit keeper, thicket)
  settle_a_walled_quarter(edit keeper, thicket)
  if keeper.late_calls == 0 { 0 } else { 1 }
}
