// A long spell of building, as a game would play it. Only the package's public calls are used.
import random
import sitefit { Area, Cell, Footprint, Layer, Rotation, Site, Survey, Town }

import ./buildings

// A spell's time goes to these.
pub type Part = load | survey | nearest | obstacles | edit_town | refresh | read_masks | choose

// Two versions of the package that give the same answers have the same `digest`.
pub data Report { digest: u64 = 0, times: List<Duration> = Part.all.map(_ => 0s) }

// How much of the masks a turn reads: their counts and the rows on the screen, or every word.
pub type Reading = screen | whole

const screen_height = 64

data Building { footprint: Size, site: Site, doors: List<Cell> }

type Game {
  town: Town,
  survey: Survey,
  footprints: List<Footprint>,
  chosen: Size = 0,
  rng: random.Rng,
  // The doors that the map came with. The player is drawn to these, and to what's been built.
  doors: List<Cell>,
  built: List<Building> = [],
  pointer: Cell = Cell { x: 0, y: 0 },
  report: Report = Report {},
  since: MonotonicTime,
}

// Loads a copy of the map, and plays that many turns on it.
pub fn play(
  map: Town,
  turns: Int,
  reading: Reading,
  seed: Int,
  style: buildings.Style = :plain,
) -> Report {
  footprints = buildings.footprints(style)
  doors = map.layer(:door).cells()

  start = Clock.monotonic()
  var town = Town.new(map.width, map.height, map.square)
  for layer in Layer.all { town.set_layer(layer, map.layer(layer)) }
  loaded = Clock.monotonic()

  survey = Survey.new(town, footprints[0])
  var game = Game { town, survey, footprints, rng: random.new(seed), doors, since: loaded }
  game.report.times[Int(Part.load)] = loaded - start
  game.charge(:survey)
  for turn in 1..=turns {
    game.move_pointer()
    game.make_change()
    game.charge(:edit_town)
    game.survey.refresh(game.town)
    game.charge(:refresh)
    game.read_masks(reading)
    game.charge(:read_masks)
    if turn % 10 == 0 { game.choose_another() }
  }

  game.report
}

// Gives a part the time since the last one ended.
fn Game.charge(edit self, part: Part) {
  now = Clock.monotonic()
  @report.times[Int(part)] += now - @since
  @since = now
}

fn Game.note(edit self, answer: Int) {
  @report.digest = (@report.digest ^ u64.wrap(answer)) *% 0x100_0000_01b3 +% 1
}

fn Game.move_pointer(edit self) {
  @pointer = @next_interest()
  for _ in 0..10 {
    @pointer = Cell {
      x: (@pointer.x + @rng.between(-3, 3)).clamp(0, @town.width - 1),
      y: (@pointer.y + @rng.between(-3, 3)).clamp(0, @town.height - 1),
    }

    nearest = @survey.nearest(@pointer.x, @pointer.y)
    if nearest is some(site) {
      @note((site.y * @town.width + site.x) * 4 + Int(site.rotation))
    }

    @charge(:nearest)

    under = Site { x: @pointer.x, y: @pointer.y, rotation: Rotation.all[@rng.below(4)] }
    obstacles = @town.obstacles(@footprints[@chosen], under)
    @note(obstacles.sum(obstacle => obstacle.y * @town.width + obstacle.x))
    @charge(:obstacles)
  }
}

// Returns a place beside a new building, beside an old one, or now and then anywhere.
fn Game.next_interest(edit self) -> Cell {
  roll = @rng.below(10)
  if roll < 4 and @rng.choice(@built) is some(building) {
    return Cell { x: building.site.x, y: building.site.y }
  }

  if roll < 9 and @rng.choice(@doors) is some(door) { return door }
  Cell { x: @rng.below(@town.width), y: @rng.below(@town.height) }
}

fn Game.make_change(edit self) {
  match @rng.below(10) {
    0 => {
      length = @rng.between(4, 32)
      road = if @rng.chance(0.5) { @area_here(length, 1) } else { @area_here(1, length) }
      @town.paint(:road, road)
    }
    1 => @demolish()
    2 => @fell_tree()
    3 => @town.paint(:level, @area_here(@rng.between(1, 8), @rng.between(1, 8)))
    else => {
      site = @survey.nearest(@pointer.x, @pointer.y) else return
      doors = @town.preview(@footprints[@chosen], site)
      @town.build(@footprints[@chosen], site)
      @built.push(Building { footprint: @chosen, site, doors })
    }
  }
}

fn Game.area_here(self, width: Int, height: Int) -> Area {
  (x, y) = (min(@pointer.x, @town.width - width), min(@pointer.y, @town.height - height))
  Area { x, y, width, height }
}

fn Game.demolish(edit self) {
  if @built.is_empty() { return }
  building = @built.swap_remove(@rng.below(@built.size))
  for tile in @footprints[building.footprint].turned(building.site.rotation).tiles {
    if tile.role is not :solid { continue }
    @town.erase(:built, Area { x: building.site.x + tile.x, y: building.site.y + tile.y })
  }

  for door in building.doors { @town.erase(:door, Area { x: door.x, y: door.y }) }
}

// A tree is a cell with neither land nor water. This fells the first one from the pointer on.
fn Game.fell_tree(edit self) {
  for y in @pointer.y..@town.height {
    for x in @pointer.x..min(@pointer.x + 64, @town.width) {
      if @town.layer(:land).has(x, y) or @town.layer(:water).has(x, y) { continue }
      @town.paint(:land, Area { x, y })
      return
    }
  }
}

fn Game.read_masks(edit self, reading: Reading) {
  top = (@pointer.y - screen_height / 2).clamp(0, @town.height - screen_height)
  (first, end) = if reading is :whole { (0, @town.height) } else { (top, top + screen_height) }
  for rotation in Rotation.all {
    mask = @survey.sites(rotation)
    var sum = u64(mask.count())
    for y in first..end {
      sum = sum.rotate_left(1)
      for word in mask.row(y) { sum = sum +% word }
    }

    @note(Int.wrap(sum))
  }
}

fn Game.choose_another(edit self) {
  @chosen = (@chosen + @rng.between(1, @footprints.size - 1)) % @footprints.size
  @survey.choose(@footprints[@chosen])
  @charge(:choose)
}
