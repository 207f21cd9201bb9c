import random

import ./geometry { Area, Cell }
import ./model
import ./samples { random_footprint, random_site, random_town, random_town_of, town_of }
import ./town { Layer }
import /test/support/checks { check_against_new_survey }
import /test/support/ground { meadow, random_area }

fn block(symbol: Char, width: Int, height: Int) -> Footprint {
  Footprint.parse(("{symbol}".repeat(width) + "\n").repeat(height))
}

test "a pier fits only with its foot on the shore" {
  survey = Survey.new(town_of("S..~~\n,,~~~\n~~~~~"), Footprint.parse("FWW"))
  expect survey.fitting(:north).cells() == [Cell { x: 2, y: 0 }]
  expect survey.fitting(:east).cells() == [Cell { x: 2, y: 0 }]
  expect survey.fitting(:south).count() == 0 and survey.fitting(:west).count() == 0
}

test "no site hangs over an edge, even if the footprint needs nothing" {
  width = each(1, 2, 63, 64, 65, 128)
  (across, down) = (each(1, 2, 63, 64, 65, 129), each(1, 3, 4))
  survey = Survey.new(meadow(width, 3), block(each('_', 'l'), across, down))
  expect survey.fitting(:north)
    == Bitboard.of(width, 3, (x, y) => x + across <= width and y + down <= 3)
}

test "one hole rules out just the sites that cover it, however long the runs" {
  (across, down) = each((1, 1), (7, 9), (64, 2), (65, 66), (129, 3), (3, 130), (200, 150))
  var town = meadow(200, 150)
  town.erase(:land, Area { x: 131, y: 70 })
  expect Survey.new(town, block('l', across, down)).fitting(:south)
    == Bitboard.of(200, 150, (x, y) => {
      x + across <= 200 and y + down <= 150 and not (x <= 131 < x + across and y <= 70 < y + down)
    })
}

test "a possible door fits anywhere on the map, but an entrance not on a building" {
  town = town_of("SB~^D")
  expect Survey.new(town, Footprint.parse(each("*", "+"))).fitting(:north).count() == 5
  expect Survey.new(town, Footprint.parse("!")).fitting(:north).count() == 4
}

test "the nearest site centers the building on the cell if it can" {
  survey = Survey.new(meadow(20, 20), block('L', 5, 3))
  expect survey.nearest(10, 10, [:north]) == Site { x: 8, y: 9 }
  expect survey.nearest(10, 10) == Site { x: 9, y: 8, rotation: :east }
  expect survey.nearest(10, 10, [:west, :east]) == Site { x: 9, y: 8, rotation: :west }
  expect survey.nearest(1_000_000_000, -1_000_000_000, [:north]) == Site { x: 15, y: 0 }
  expect survey.nearest(10, 10, []) is none
}

test "the nearest site passes over one that would cut a door off" {
  town = town_of("S.D.")
  expect Survey.new(town, Footprint.parse("L")).nearest(1, 0) == Site { x: 3, y: 0 }
  expect Survey.new(town, Footprint.parse("W")).nearest(1, 0) is none
}

test "no offered site is nearer than the nearest" (seed: u64) {
  var rng = random.new(seed)
  town = random_town(edit rng)
  footprint = random_footprint(edit rng)
  survey = Survey.new(town, footprint)
  offered = Rotation.all.flat_map(rotation => {
    survey.sites(rotation).cells().map(cell => Site { x: cell.x, y: cell.y, rotation })
  })

  for _ in 0..4 {
    (x, y) = (rng.below(town.width + 8) - 4, rng.below(town.height + 8) - 4)
    expect survey.nearest(x, y) == offered.min_by(site => {
      (model.distance(footprint, site, x, y), site.y, site.x, Int(site.rotation))
    })
  }
}

fn expect_up_to_date(survey: Survey, town: Town, footprint: Footprint) {
  expect check_against_new_survey(survey, town, footprint) succeeds
  for rotation in Rotation.all { expect finds_sites(survey, footprint, rotation) }
}

// `nearest` keeps an index beside the masks, which can go stale by itself. So this asks it for the
// first site of each word.
fn finds_sites(survey: Survey, footprint: Footprint, rotation: Rotation) -> Bool {
  (turned, sites) = (footprint.turned(rotation), survey.sites(rotation))
  for y in 0..sites.height {
    for column, word in sites.row(y) {
      if word == 0 { continue }
      site = Site { x: column * 64 + word.trailing_zeros(), y, rotation }

      // The middle of an even side is between two cells, and the tie goes to the first site.
      found = survey.nearest(site.x + turned.width / 2, y + turned.height / 2, [rotation])
      if found != site { return false }
    }
  }

  true
}

test "the nearest site may be on ground that was added after the survey" {
  var town = Town.new(200, 40, Area { x: 0, y: 0 })
  town.paint(:land, Area { x: 10, y: 3 })
  var survey = Survey.new(town, Footprint.parse("L"))
  (x, y) = (each(12, 150), each(3, 35))
  town.paint(:land, Area { x, y })
  survey.refresh(town)
  expect survey.nearest(x + 1, y) == Site { x, y }
}

test "closing one bridge withdraws the site on another, far away" {
  var town = meadow(5, 200)
  town.erase(:land, Area { x: 2, y: 0, height: 200 })
  for y in [1, 198] { town.paint(:road, Area { x: 2, y }) }
  town.paint(:door, Area { x: 4, y: 100 })
  tower = Footprint.parse("R")
  var survey = Survey.new(town, tower)
  town.build(tower, Site { x: 2, y: 1 })
  expect survey.sites(:north).count() == 2

  // The survey is out of date, but the town isn't misled by it.
  expect town.build(tower, Site { x: 2, y: 198 }) fails _
  survey.refresh(town)
  expect survey.sites(:north).count() == 0

  town.erase(:built, Area { x: 2, y: 1 })
  survey.refresh(town)
  expect survey.sites(:north).count() == 2
}

test "an edit reaches the sites in the band above it" {
  var town = meadow(3, 140)
  footprint = block('F', 1, 3)
  var survey = Survey.new(town, footprint)
  town.erase(:level, Area { x: 1, y: each(0, 63, 64, 65, 66, 129, 139) })
  survey.refresh(town)
  expect_up_to_date(survey, town, footprint)
}

test "a survey follows a town that differs only in its square" {
  square = each(Area { x: 0, y: 2 }, Area { x: 0, y: 0, width: 2 }, Area { x: 0, y: 0, height: 2 })
  town = meadow(5, 5, square)
  var survey = Survey.new(meadow(5, 5), Footprint.parse("L"))
  survey.refresh(town)
  expect_up_to_date(survey, town, Footprint.parse("L"))
}

test "a survey follows a town whose square is elsewhere" {
  footprint = Footprint.parse("L")
  var survey = Survey.new(town_of("S..D."), footprint)
  survey.refresh(town_of("...DS"))
  expect_up_to_date(survey, town_of("...DS"), footprint)
}

type Step = paint(Layer) | erase(Layer) | build | choose | undo | load_another
type Steps = List<Step> where it.size <= 12

test "after any edits, a refresh matches a full recalculation" (seed: u64, steps: Steps) {
  var rng = random.new(seed), town = random_town_of(edit rng, 1 + rng.below(8), 1 + rng.below(160))
  var footprint = random_footprint(edit rng), survey = Survey.new(town, footprint)
  first_town = copy town
  for step in steps {
    area = random_area(edit rng, town.width, town.height, 4)
    match step {
      :paint(layer) => town.paint(layer, area)
      :erase(layer) => town.erase(layer, area)
      :build => {
        site = random_site(edit rng, town)
        if survey.nearest(site.x, site.y) is some(nearest) { town.build(footprint, nearest) }
      }
      :choose => {
        footprint = random_footprint(edit rng)
        survey.choose(footprint)
      }
      :undo => town = copy first_town
      :load_another => town = random_town(edit rng)
    }

    survey.refresh(town)
    expect_up_to_date(survey, town, footprint)
  }
}

test "a refresh catches up with several edits at once, on a wider map" (seed: u64) {
  var rng = random.new(seed)
  var town = random_town_of(edit rng, 40 + rng.below(40), 20 + rng.below(30))
  footprint = random_footprint(edit rng)
  var survey = Survey.new(town, footprint)
  for _ in 0..3 {
    for _ in 0..=rng.below(3) {
      area = random_area(edit rng, town.width, town.height, 1 + rng.below(4))
      layer = Layer.all[rng.below(6)]
      if rng.chance(0.5) { town.paint(layer, area) } else { town.erase(layer, area) }
    }

    survey.refresh(town)
    expect_up_to_date(survey, town, footprint)
  }
}

test "a footprint that's chosen again has caught up with the edits since" (seed: u64) {
  var rng = random.new(seed)
  var town = random_town_of(edit rng, 50 + rng.below(30), 30 + rng.below(20))
  footprints = List.filled_by(3, _ => random_footprint(edit rng))
  var survey = Survey.new(town, footprints[0])
  for turn in 1..7 {
    site = random_site(edit rng, town)
    if rng.chance(0.6) and survey.nearest(site.x, site.y) is some(nearest) {
      town.build(survey.footprint, nearest)
    } else {
      town.erase(
        [Layer.built, Layer.door][rng.below(2)],
        random_area(edit rng, town.width, town.height, 6),
      )
    }

    survey.refresh(town)
    survey.choose(footprints[turn % 3])
    expect survey.footprint == footprints[turn % 3]
    expect_up_to_date(survey, town, footprints[turn % 3])
  }
}

test "choosing doesn't look at edits that the survey hasn't been told of" {
  var town = town_of("S..D.")
  (hut, barn) = (Footprint.parse("L"), Footprint.parse("LL"))
  var survey = Survey.new(town, hut)
  town.erase(:door, Area { x: 3, y: 0 })
  survey.choose(barn)
  survey.choose(hut)
  expect_up_to_date(survey, town_of("S..D."), hut)
}

test "a survey can go through more footprints than it remembers" {
  town = town_of("S" + ".".repeat(50) + "D" + ".".repeat(50))
  var survey = Survey.new(town, block('L', 1, 1))
  for turn in 0..90 {
    width = 1 + turn % 40
    survey.choose(block('L', width, 1))
    expect survey.sites(:north).count() == 51 - width
  }
}

test "a door far down a dead end makes its mouth vital, until the door goes" {
  var town = meadow(300, 40)
  for y in [19, 21] { town.paint(:built, Area { x: 20, y, width: 280 }) }
  var survey = Survey.new(town, Footprint.parse("L"))
  town.paint(:door, Area { x: 290, y: 20 })
  survey.refresh(town)
  expect not survey.sites(:north).has(19, 20) and survey.sites(:north).has(291, 20)

  town.erase(:door, Area { x: 290, y: 20 })
  survey.refresh(town)
  expect survey.sites(:north) == survey.fitting(:north)
}

test "the longest footprint fits the longest map" {
  (width, height) = each((32_768, 2), (2, 32_768))
  town = meadow(width, height)
  survey = Survey.new(town, block('L', 32_768, 1))
  (along, across) = if width == 2 { (Rotation.east, Rotation.north) } else { (:north, :east) }
  site = if width == 2 { Site { x: 1, y: 0, rotation: along } } else { Site { x: 0, y: 1 } }
  expect survey.sites(along).cells() == [Cell { x: site.x, y: site.y }]
  expect survey.sites(across).count() == 0
  expect survey.nearest(-1_000_000_000, -1_000_000_000) == site
  expect town.obstacles(survey.footprint, site).is_empty()
}

test "a new door in the middle of a wide cup is protected, whichever way the cup opens" {
  // The cup is three sides of a yard, and opens to the north or to the west.
  is_turned = each(false, true)
  var town = meadow(200, 200)
  for (x, y, width, height) in [(20, 20, 1, 9), (28, 20, 1, 9), (20, 28, 9, 1)] {
    town.paint(
      :built,
      if is_turned {
        Area { x: y, y: x, width: height, height: width }
      } else {
        Area { x, y, width, height }
      },
    )
  }

  wall = block('L', 7, 1)
  var survey = Survey.new(town, wall)
  town.paint(:door, Area { x: 24, y: 24 })
  survey.refresh(town)
  Site { x, y, rotation } = if is_turned {
    Site { x: 20, y: 21, rotation: :east }
  } else {
    Site { x: 21, y: 20 }
  }

  expect survey.fitting(rotation).has(x, y) and not survey.sites(rotation).has(x, y)
  expect_up_to_date(survey, town, wall)
}

test "a survey that starts again keeps nothing from before, for any footprint" {
  (hut, barn) = (Footprint.parse("L"), Footprint.parse("LL"))
  var town = meadow(300, 300)
  town.erase(:land, Area { x: 100, y: 1, height: 299 })
  town.paint(:door, Area { x: 200, y: 200 })
  var survey = Survey.new(town, barn)
  survey.choose(hut)
  expect not survey.sites(:north).has(100, 0)

  // The way around each new ford is by the old one, which is most of the map away.
  for y in [260, 280, 299] { town.paint(:land, Area { x: 100, y }) }
  expect survey.find_changes(town, changed_cells(survey.town, town)) fails OverBudget {}
  survey.refresh(town)
  expect_up_to_date(survey, town, hut)
  survey.choose(barn)
  expect_up_to_date(survey, town, barn)
}
