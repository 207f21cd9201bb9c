// Times single calls on made-up maps. Like all of bench/, it only measures: the timings that pass
// or fail are in speed_tests/.
//
// The argument is their side in cells, or else it's 1024.
import sitefit { Area, Footprint, Layer, Rotation, Site, Survey, Town }

import ./maps

const buildings: [(Str, Str); 10] = [
  ("well", "L"),
  ("inn", "FFFFF\nFFFFF\nFF.d.\nFF..."),
  ("dock", "LLWWWW\ndL...W"),
  ("keep", "LLLLLLLLLLLL\nLLLLLLLLLLLL\nLL........LL\nLL........LL\nLL........LL\nLLLLL.dLLLLL"),
  ("cottage !", "FFF\nFFF\n.!."),
  ("house *", ".***.\n*LLL*\n*LLL*\n.***."),
  ("stall +", ".+.\n+L+\n.+."),
  ("keep !", "LLLLLLLLLLLL\nLLLLLLLLLLLL\nLL........LL\nLL........LL\nLL........LL\nLLLLL.!LLLLL"),
  ("mill ~", "LL~\nd.."),
  ("keep ~", "~~~~~\n~LLL~\n~LLL~\n~~d~~"),
]

// Returns the median time of several runs, in milliseconds.
fn milliseconds(work: fn()) -> Text {
  var times = List<Int>()
  while times.size < 21 and times.sum() < 2_000_000 {
    start = Clock.monotonic()
    work()
    times.push((Clock.monotonic() - start).micros())
  }

  (F64(times.sorted()[times.size / 2]) / 1000.0).to_fixed(3)
}

fn print_row(cells: [Text]) {
  Console.print(cells.map(cell => cell.pad_start(11)).join(""))
}

// Times a refresh after one cell of a layer is flipped.
fn time_edit(edit survey: Survey, edit town: Town, layer: Layer) -> Text {
  cell = Area { x: town.width / 3, y: town.height / 3 }
  milliseconds(() => {
    flip(edit town, layer, cell)
    survey.refresh(town)
  })
}

fn flip(edit town: Town, layer: Layer, cell: Area) {
  is_set = town.layer(layer).has(cell.x, cell.y)
  (if is_set { town.erase(layer, cell) } else { town.paint(layer, cell) }) catch e { panic("{e}") }
}

fn measure(name: Str, footprint: Footprint, take town: Town) {
  var survey = Survey.new(town, footprint)
  offered = Rotation.all.sum(rotation => survey.sites(rotation).count())
  fitting = Rotation.all.sum(rotation => survey.fitting(rotation).count())
  full = milliseconds(() => { survey = Survey.new(town, footprint) })

  // This times the way there and back, from a footprint that has next to nothing to erode.
  other = Footprint.parse("_") catch e { panic("{e}") }
  choose = milliseconds(() => {
    survey.choose(other)
    survey.choose(footprint)
  })

  nearest = milliseconds(() => { _ = survey.nearest(0, 0) })
  obstacles = milliseconds(() => { _ = town.obstacles(footprint, Site { x: 10, y: 10 }) })
  door_edit = time_edit(edit survey, edit town, :door)
  level_edit = time_edit(edit survey, edit town, :level)
  blocking = fitting - offered
  print_row([
    name,
    "{offered}",
    "{blocking}",
    full,
    choose,
    door_edit,
    level_edit,
    nearest,
    obstacles,
  ])
}

fn main() -> u8 {
  side = (if Env.args() is [argument] { argument.to_int() } else { 1024 }) else 0
  if not 64 <= side <= 32_768 {
    Log.line("the side has to be a number from 64 to 32768")
    return 2
  }

  for kind in maps.Kind.all {
    town = maps.make(kind, side)
    Console.print("{kind}, {side} by {side}, with {town.layer(:door).count()} doors (times in ms)")
    print_row([
      "", "sites", "blocking", "survey", "choose", "door edit", "level edit", "nearest",
      "obstacles",
    ])
    for (name, picture) in buildings { measure(name, Footprint.parse(picture), copy town) }
  }

  0
}
