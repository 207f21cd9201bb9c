// Holds the time of one call to a limit that another call's time sets, so that a slower machine
// passes too.
import sitefit { Footprint, Rotation, Survey }
import unix

import ./maps

// Other programs can only add to a time, so a call that seems late gets this many tries.
const most_tries = 7

// Returns the processor time, in microseconds, that some work takes on a copy of a survey.
pub fn time_of(survey: Survey, work: fn(edit Survey)) -> Int {
  var spare = copy survey
  start = unix.Process.read_clock(:thread)
  work(edit spare)
  (unix.Process.read_clock(:thread) - start) / 1000
}

// It's about as long as a hut's survey of the country map.
pub fn half_a_frame() -> Int {
  (country, hut) = (maps.make(:country, 2048), Footprint.parse("LLL\nLLL\n.d."))
  start = Survey.new(country, hut)
  times = List.filled_by(3, _ => time_of(start, survey => { survey = Survey.new(country, hut) }))
  times.min() else panic("there are three")
}

pub type Referee { pub readonly faults: Int = 0 }

pub fn Referee.new() -> Referee { Referee {} }

// The closures each time some work, and the best time of the first has to be within the second's.
pub fn Referee.check_time(edit self, call: Str, time: fn() -> Int, limit: fn() -> Int) {
  var least_time = Int.max_value(), least_limit = limit()
  for _ in 0..most_tries {
    (least_time, least_limit) = (min(least_time, time()), min(least_limit, limit()))
    if least_time <= least_limit { return }

    // No noise is as great as this, and such a call may take long to repeat.
    if least_time > 3 * least_limit and least_time > 1_000_000 { break }
  }

  Log.line("{call} took {least_time} µs, and its limit is {least_limit}")
  @faults += 1
}

// Counts the offered sites in all four rotations together.
pub fn Referee.check_count(edit self, name: Str, survey: Survey, expected: Int) {
  count = Rotation.all.sum(rotation => survey.sites(rotation).count())
  if count == expected { return }
  Log.line("{name} has {count} sites, and should have {expected}")
  @faults += 1
}
