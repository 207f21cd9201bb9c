// Holds the time of one call to a limit that another call's time sets, so that a slower machine
// passes too.
import sitefit { Footprint, Rotation, Survey, Town }
import unix

import ../test/support/checks { check_against_new_survey }

// Other programs can only add to a time, so a call that seems late gets this many tries.
const most_tries = 7

// Returns the processor time, in microseconds, that some work takes on a copy of a survey.
pub fn time_of(survey: Survey, work: fn(edit Survey)) -> Int {
  var spare = copy survey
  start = unix.Process.read_clock(:thread)
  work(edit spare)
  (unix.Process.read_clock(:thread) - start) / 1000
}

// `start` is any survey.
pub fn time_to_survey(start: Survey, town: Town, footprint: Footprint) -> Int {
  time_of(start, survey => { survey = Survey.new(town, footprint) })
}

// `half_frame` is the time for a hut's survey of the country map, which is about that long.
pub type Referee { pub readonly half_frame: Int, pub readonly faults: Int = 0 }

pub fn Referee.new(country: Town) -> Referee {
  hut = Footprint.parse("LLL\nLLL\n.d.")
  start = Survey.new(country, hut)
  times = List.filled_by(3, _ => time_to_survey(start, country, hut))
  Referee { half_frame: times.min() else panic("there are three") }
}

// The closures each time some work. They take turns, since a shared machine's speed comes and goes.
pub fn Referee.check_time(edit self, call: Str, time_call: fn() -> Int, time_limit: fn() -> Int) {
  for tries in 1..=most_tries {
    (time, limit) = (time_call(), time_limit())
    if time <= limit { return }

    // No noise is as great as that, and such a call takes long to repeat.
    if tries == most_tries or time > max(3 * limit, 1_000_000) {
      Log.line("{call} took {time} µs, and its limit is {limit}")
      @faults += 1
      return
    }
  }
}

// A refresh may take as long as a new survey, and half a frame more. The eighth is for noise.
pub fn Referee.refresh(edit self, story: Str, edit survey: Survey, town: Town) {
  slack = @half_frame
  @check_time(
    "{story}, refresh",
    () => time_of(survey, spare => spare.refresh(town)),
    () => time_to_survey(survey, town, survey.footprint) * 9 / 8 + slack,
  )
  survey.refresh(town)
}

// A choice may take twice as long as a new survey, and half a frame more. `town` is the one that
// the survey last saw.
pub fn Referee.choose(
  edit self,
  story: Str,
  edit survey: Survey,
  town: Town,
  footprint: Footprint,
) {
  slack = @half_frame
  @check_time(
    "{story}, choose",
    () => time_of(survey, spare => spare.choose(footprint)),
    () => 2 * time_to_survey(survey, town, footprint) + slack,
  )
  survey.choose(footprint)
}

// Counts the offered sites in all four rotations together.
pub fn Referee.check_count(edit self, name: Str, survey: Survey, expected: Int) {
  count = Rotation.all.sum(rotation => survey.sites(rotation).count())
  if count == expected { return }
  Log.line("{name} has {count} sites, and should have {expected}")
  @faults += 1
}

// Reports a mismatch as a fault, and lets the games go on.
pub fn Referee.check_masks(
  edit self,
  story: Str,
  survey: Survey,
  town: Town,
  footprint: Footprint,
) {
  check_against_new_survey(survey, town, footprint) catch mismatch {
    Log.line("{story}, {mismatch}")
    @faults += 1
  }
}
