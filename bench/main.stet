// Times the package on made-up maps. The argument is their side in cells, or else it's 1024.
import sitefit { Footprint, Rotation, Survey, Town }

import ./maps

const buildings: [(Str, Str); 4] = [
  ("well", "L"),
  ("inn", "FFFFF\nFFFFF\nFF.d.\nFF..."),
  ("dock", "LLWWWW\ndL...W"),
  ("keep", "LLLLLLLLLLLL\nLLLLLLLLLLLL\nLL........LL\nLL........LL\nLL........LL\nLLLLL.dLLLLL"),
]

// Returns the median time of several runs, in milliseconds.
fn milliseconds(work: fn()) -> Text {
  var times = List<Int>()
  while times.size < 21 and times.sum() < 2_000_000 {
    start = Clock.monotonic()
    work()
    times.push((Clock.monotonic() - start).micros())
  }

  (F64(times.sorted()[times.size / 2]) / 1000.0).to_fixed(2)
}

fn print_row(cells: [Text]) {
  Console.print(cells.map(cell => cell.pad_start(10)).join(""))
}

fn measure(name: Str, footprint: Footprint, town: Town) {
  var survey = Survey.new(town, footprint)
  offered = Rotation.all.sum(rotation => survey.sites(rotation).count())
  fitting = Rotation.all.sum(rotation => survey.fitting(rotation).count())
  full = milliseconds(() => { survey = Survey.new(town, footprint) })
  print_row([name, "{offered}", "{fitting - offered}", full])
}

fn main() -> u8 {
  side = (if Env.args() is [argument] { argument.to_int() } else { 1024 }) else 0
  if not 64 <= side <= 32_768 {
    Log.line("the side has to be a number from 64 to 32768")
    return 2
  }

  for kind in maps.Kind.all {
    town = maps.make(kind, side)
    Console.print("{kind}, {side} by {side}, with {town.layer(:door).count()} doors (times in ms)")
    print_row(["", "sites", "blocking", "survey"])
    for (name, picture) in buildings { measure(name, Footprint.parse(picture), town) }
  }

  0
}
