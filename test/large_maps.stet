// Checks surveys of large maps against Town.obstacles, which floods the map for each site and
// shares none of a survey's shortcuts.
import random
import sitefit { Footprint, Rotation, Site, Survey, Town }

import ../bench/maps

const pictures: [Str; 4] = [
  "L",
  "LLLLL\nLLLLL\nLL.d.\nLL...",
  "#######\n#.....#\n#.....#\n#######",
  "##......\n......##\n......##\n#.......",
]

data Mismatch { what: Text }

Mismatch is Shown {
  fn text(self) -> Text { @what }
}

fn check_site(survey: Survey, town: Town, site: Site) {
  is_offered = survey.sites(site.rotation).has(site.x, site.y)
  if is_offered != town.obstacles(survey.footprint, site).is_empty() {
    fail Mismatch { what: "{site} is {if is_offered { "offered" } else { "withheld" }} wrongly" }
  }
}

// Sites that cut a door off are rare, so half of those tried are beside one, where mistakes would
// be.
fn check_samples(survey: Survey, town: Town, edit rng: random.Rng) {
  for rotation in Rotation.all {
    offered = survey.sites(rotation)
    blocking = survey.fitting(rotation).cells().filter(cell => not offered.has(cell.x, cell.y))
    for _ in 0..10 {
      check_site(survey, town, Site {
        x: rng.below(town.width),
        y: rng.below(town.height),
        rotation,
      })

      cell = rng.choice(blocking) else continue
      (x, y) = (cell.x + rng.below(3) - 1, cell.y + rng.below(3) - 1)
      check_site(survey, town, Site { x, y, rotation })
    }
  }
}

// Crowds buildings around the square, which is where they would cut the most doors off.
fn crowd_square(edit survey: Survey, edit town: Town) {
  before = town.reachable()
  doors = town.layer(:door).cells().filter(door => before.has(door.x, door.y))
  for _ in 0..25 {
    site = survey.nearest(town.square.x, town.square.y) else break
    town.build(survey.footprint, site)
    survey.refresh(town)
  }

  after = town.reachable()
  if not doors.all(door => after.has(door.x, door.y)) {
    fail Mismatch { what: "a door was cut off" }
  }

  full = Survey.new(town, survey.footprint)
  if Rotation.all.any(rotation => survey.sites(rotation) != full.sites(rotation)) {
    fail Mismatch { what: "a refresh differs from a full recalculation" }
  }
}

fn main() {
  var rng = random.new(2)
  for kind in maps.Kind.all {
    var town = maps.make(kind, 1024)
    for picture in pictures {
      var survey = Survey.new(town, Footprint.parse(picture))
      crowd_square(edit survey, edit town)
      check_samples(survey, town, edit rng)
    }
  }
}
