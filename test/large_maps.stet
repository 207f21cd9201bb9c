// Checks surveys, obstacles and reachable cells on large maps against a plain flood of the whole
// map, which shares none of the package's shortcuts.
import random
import sitefit { Bitboard, Cell, Footprint, Role, Rotation, Site, Survey, Town }

import ../bench/maps
import ./support/checks { Mismatch, check_against_new_survey }

const pictures: [Str; 8] = [
  "L",
  "LLLLL\nLLLLL\nLL.d.\nLL...",
  "#######\n#.....#\n#.....#\n#######",
  "LLLLLLL\nL.....L\nL.LL..L\nLLLLd.L",
  "##......\n......##\n......##\n#.......",
  "#!",
  ".*.\n*L*\n.*.",
  "#######\n#..!..#\n#.....#\n####.##",
]

// Returns whether each cell, in reading order, can be walked to once some more are built on or dug.
fn plain_flood(town: Town, covered: [Cell]) -> List<Bool> {
  (width, square) = (town.width, town.square)
  (land, road, built) = (town.layer(:land), town.layer(:road), town.layer(:built))
  var unseen = List<Bool>(), reached = List.filled(width * town.height, false)
  for y in 0..town.height {
    for x in 0..width {
      unseen.push((land.has(x, y) or road.has(x, y)) and not built.has(x, y))
    }
  }

  for cell in covered { unseen[cell.y * width + cell.x] = false }
  for y in square.y..square.y + square.height {
    unseen[y * width + square.x..][..square.width].fill(true)
  }

  var pending: List<Int> = [square.y * width + square.x]
  while pending.pop() is some(at) {
    if not 0 <= at < unseen.size or not unseen[at] { continue }
    (unseen[at], reached[at]) = (false, true)
    pending.extend([at - width, at + width])
    if at % width > 0 { pending.push(at - 1) }
    if at % width < width - 1 { pending.push(at + 1) }
  }

  reached
}

fn reachable_doors(town: Town) -> List<Cell> {
  reached = plain_flood(town, [])
  town.layer(:door).cells().filter(door => reached[door.y * town.width + door.x])
}

// Lists the cells of the map that a footprint's tiles with one role lie on.
fn cells_with(role: Role, footprint: Footprint, site: Site, town: Town) -> List<Cell> {
  footprint.turned(site.rotation).tiles
    .filter(tile => tile.role == role)
    .map(tile => Cell { x: site.x + tile.x, y: site.y + tile.y })
    .filter(cell => town.layer(:land).is_on_map(cell.x, cell.y))
}

// `doors` has those that can be reached now.
fn check_site(survey: Survey, town: Town, doors: [Cell], site: Site) {
  obstacles = town.obstacles(survey.footprint, site)
  is_offered = survey.sites(site.rotation).has(site.x, site.y)
  if is_offered != obstacles.is_empty() {
    fail Mismatch { what: "{site} is {if is_offered { "offered" } else { "withheld" }} wrongly" }
  }

  covered = cells_with(:solid, survey.footprint, site, town)
    + cells_with(:dug, survey.footprint, site, town)
  reached = plain_flood(town, covered)
  kept = Set.of(doors.filter(door => reached[door.y * town.width + door.x]) + covered)
  listed = obstacles.filter(found => found.reason is :cuts_off_door)
  if listed.map(found => Cell { x: found.x, y: found.y })
      != doors.filter(door => not kept.has(door)) {
    fail Mismatch { what: "the wrong doors are listed at {site}" }
  }

  // These footprints' possible doors need no terrain, and none of them has entrances too.
  choices = cells_with(:possible_door, survey.footprint, site, town)
  ways_in = cells_with(:entrance, survey.footprint, site, town) + choices
  has_door = choices.any(
    cell => reached[cell.y * town.width + cell.x] and not town.layer(:built).has(cell.x, cell.y)
  )
  blamed = obstacles
    .filter(found => found.reason is :no_way_in)
    .map(found => Cell { x: found.x, y: found.y })
  if blamed != ways_in.filter(cell => if choices.is_empty() {
    not reached[cell.y * town.width + cell.x]
  } else {
    not has_door
  }) {
    fail Mismatch { what: "the wrong ways in are blamed at {site}" }
  }
}

// Sites that cut a door off are rare, so half of those tried are beside one, where mistakes would
// be.
fn check_samples(survey: Survey, town: Town, edit rng: random.Rng) {
  doors = reachable_doors(town)
  for rotation in Rotation.all {
    offered = survey.sites(rotation)
    blocking = survey.fitting(rotation).cells().filter(cell => not offered.has(cell.x, cell.y))
    for _ in 0..10 {
      check_site(survey, town, doors, Site {
        x: rng.below(town.width),
        y: rng.below(town.height),
        rotation,
      })

      cell = rng.choice(blocking) else continue
      (x, y) = (cell.x + rng.below(3) - 1, cell.y + rng.below(3) - 1)
      check_site(survey, town, doors, Site { x, y, rotation })
    }
  }
}

// Crowds buildings around the square, which is where they would cut the most doors off.
fn crowd_square(edit survey: Survey, edit town: Town) {
  doors = reachable_doors(town)
  for _ in 0..25 {
    site = survey.nearest(town.square.x, town.square.y) else break
    town.build(survey.footprint, site)
    survey.refresh(town)
  }

  after = town.reachable()
  reached = plain_flood(town, [])
  if after != Bitboard.of(town.width, town.height, (x, y) => reached[y * town.width + x]) {
    fail Mismatch { what: "the reachable cells are wrong" }
  }

  if not doors.all(door => after.has(door.x, door.y)) {
    fail Mismatch { what: "a door was cut off" }
  }

  check_against_new_survey(survey, town, survey.footprint)
}

pub fn check_on_each_map(buildings: [Str]) {
  var rng = random.new(2)
  for kind in maps.Kind.all {
    var town = maps.make(kind, 1024)
    for picture in buildings {
      var survey = Survey.new(town, Footprint.parse(picture))
      crowd_square(edit survey, edit town)
      check_samples(survey, town, edit rng)
    }
  }
}

fn main() { check_on_each_map(pictures) }
