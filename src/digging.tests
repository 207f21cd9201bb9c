// Footprints with dug cells, in towns and in surveys.
import random

import ./bitboard { Bitboard }
import ./footprint { Footprint, Needs, Rotation, Tile }
import ./geometry { Area, Cell }
import ./model
import ./samples { listed, random_footprint, random_site, random_town, town_of }
import ./survey { Survey }
import ./town { Layer, Obstacle, Refused, Site, Town }
import /test/support/ground { meadow }

test "a pond has to be on the map, and off the square" {
  (town, mill) = (meadow(5, 1), Footprint.parse("L~"))
  expect listed(Survey.new(town, mill).sites(each(Rotation.north, :south)))
    == [(1, 0), (2, 0), (3, 0)]
  expect town.obstacles(mill, Site { x: 4, y: 0 }) == [Obstacle { x: 5, y: 0, reason: :off_map }]
  expect town.obstacles(mill, Site { x: 0, y: 0, rotation: :south })
    == [Obstacle { x: 0, y: 0, reason: :covers_square }]
}

test "a pond needs its terrain, and can't be on a building" {
  expect town_of("S~B").obstacles(Footprint.parse("~~"), Site { x: 1, y: 0 })
    == [Obstacle { x: 1, y: 0, reason: :lacks(:land) }, Obstacle { x: 2, y: 0, reason: :occupied }]
}

fn terrain_at(town: Town, x: Int, y: Int) -> List<Layer> {
  [Layer.land, Layer.water, Layer.level, Layer.road].filter(layer => town.layer(layer).has(x, y))
}

test "a pond is ordinary water once it's dug, and a refused building digs nothing" {
  var town = meadow(5, 3)
  town.paint(:road, Area { x: 0, y: 1, width: 5 })
  mill = Footprint.parse("L~~")
  var survey = Survey.new(town, Footprint.parse("W"))
  expect survey.nearest(0, 0) is none

  town.build(mill, Site { x: 1, y: 1 })
  expect listed(town.layer(:built)) == [(1, 1)] and terrain_at(town, 1, 1) == [:land, :level, :road]
  expect listed(town.layer(:water)) == [(2, 1), (3, 1)]
  expect terrain_at(town, 2, 1) == [:water] and terrain_at(town, 3, 1) == [:water]
  survey.refresh(town)
  expect listed(survey.sites(:north)) == [(2, 1), (3, 1)]
  expect town.obstacles(Footprint.parse("F"), Site { x: 2, y: 1 }) == [
    Obstacle { x: 2, y: 1, reason: :lacks(:land) },
    Obstacle { x: 2, y: 1, reason: :lacks(:level) },
  ]

  (before, across) = (copy town, Site { x: 1, y: 0, rotation: :east })
  expect town.obstacles(mill, across) == [Obstacle { x: 1, y: 1, reason: :occupied }]
  expect town.build(mill, across) fails Refused { .. }
  expect terrain_at(town, 1, 2) == [:land, :level] and town == before
}

test "a pond turns with its building" {
  var town = meadow(6, 6)
  (mill, site) = (Footprint.parse("LL~\nd.."), Site { x: 2, y: 2, rotation: :east })
  expect town.preview(mill, site) == [Cell { x: 2, y: 2 }]
  town.build(mill, site)
  expect listed(town.layer(:built)) == [(3, 2), (3, 3)]
  expect listed(town.layer(:water)) == [(3, 4)] and listed(town.layer(:door)) == [(2, 2)]
}

test "a dug cell that needs nothing may be water already" {
  var town = town_of("S..~.")
  mill = Footprint.new([
    Tile { x: 0, y: 0, needs: Needs { land: true } },
    Tile { x: 1, y: 0, role: :dug },
  ])

  expect listed(Survey.new(town, Footprint.parse("L~")).sites(:north)) == [(1, 0)]
  expect listed(Survey.new(town, mill).sites(:north)) == [(1, 0), (2, 0)]
  town.build(mill, Site { x: 2, y: 0 })
  expect listed(town.layer(:water)) == [(3, 0)]
}

test "a pond can't take the last way to a door, even if that's a bridge" {
  var town = town_of("S.=..\n..~..\n..=.D")
  pond = Footprint.new([Tile { x: 0, y: 0, role: :dug }])
  town.build(pond, Site { x: 2, y: 0 })
  expect town == town_of("S.~..\n..~..\n..=.D")
  expect town.obstacles(pond, Site { x: 2, y: 2 })
    == [Obstacle { x: 4, y: 2, reason: :cuts_off_door }]
}

test "no door may be dug, even if it's cut off already or on the square" {
  var town = town_of("SDDD^D")
  town.paint(:door, town.square)
  expect town.obstacles(Footprint.parse("~L~"), Site { x: 0, y: 0 }) == [
    Obstacle { x: 0, y: 0, reason: :covers_square },
    Obstacle { x: 0, y: 0, reason: :covers_door },
    Obstacle { x: 1, y: 0, reason: :covers_door },
    Obstacle { x: 2, y: 0, reason: :covers_door },
    Obstacle { x: 3, y: 0, reason: :cuts_off_door },
  ]

  expect town.build(Footprint.parse("~"), Site { x: 5, y: 0 }) fails Refused { .. }
  expect terrain_at(town, 5, 0) == [:land, :level]
}

test "a pond can't drown a door that a flood has cut off" {
  var town = meadow(6, 3)
  town.build(Footprint.parse("Ld"), Site { x: 2, y: 1 })
  (pond, site, flood) = (Footprint.parse("~"), Site { x: 3, y: 1 }, Area { x: 1, y: 0, height: 3 })
  expect town.obstacles(pond, site) == [Obstacle { x: 3, y: 1, reason: :covers_door }]

  town.erase(:land, flood)
  expect town.obstacles(pond, site) == [Obstacle { x: 3, y: 1, reason: :covers_door }]
  expect town.build(pond, site) fails Refused { .. }
  expect town.layer(:water).count() == 0
  survey = Survey.new(town, pond)
  expect survey.fitting(:north).count() == 12 and survey.sites(:north) == survey.fitting(:north)

  town.paint(:land, flood)
  expect listed(town.reachable_doors()) == [(3, 1)]
}

test "a dug door is blamed as covered, and those beyond it as cut off" {
  var town = meadow(5, 1)
  for x in [2, 4] { town.paint(:door, Area { x, y: 0 }) }
  pond = Footprint.parse("~")
  expect town.obstacles(pond, Site { x: 2, y: 0 }) == [
    Obstacle { x: 2, y: 0, reason: :covers_door },
    Obstacle { x: 4, y: 0, reason: :cuts_off_door },
  ]

  survey = Survey.new(town, pond)
  expect listed(survey.fitting(:north)) == [(1, 0), (3, 0)]
  expect Rotation.all.all(rotation => survey.sites(rotation).count() == 0)
}

test "a moat can't shut off its own way in" {
  (town, site) = (meadow(6, 6), Site { x: 1, y: 1 })
  expect town.obstacles(Footprint.parse("~~~~\n~L{each("!", "*")}~\n~~~~"), site)
    == [Obstacle { x: 3, y: 2, reason: :no_way_in }]
  expect town.preview(Footprint.parse("~~~~\n~*L*\n~~~~"), site) == [Cell { x: 4, y: 2 }]
}

test "building changes the terrain of just its dug cells, and loses no door" (seed: u64) {
  var rng = random.new(seed), town = random_town(edit rng)
  for _ in 0..10 {
    (before, mill, site) =
      (copy town, random_footprint(edit rng, :with_dug_cells), random_site(edit rng, town))
    town.build(mill, site) catch _ {
      expect town == before
      continue
    }

    dug = model.laid_out(mill, site).filter(cell => cell.2.role is :dug).map(((x, y, _)) => (x, y))
    reached = model.reachable(town, [])
    for y in 0..town.height {
      for x in 0..town.width {
        expect terrain_at(town, x, y)
          == if dug.has((x, y)) { [:water] } else { terrain_at(before, x, y) }
        expect town.reached.has(x, y) == reached[y * town.width + x]
      }
    }

    expect before.reachable_doors().cells().all(door => reached[door.y * town.width + door.x])
  }
}

test "a site that would dig the way to a door fits, but isn't offered" {
  var town = town_of("S.D.^D")
  (pond, hut) = (Footprint.parse("~"), Footprint.parse("L"))
  var survey = Survey.new(town, pond)
  expect listed(survey.fitting(:north)) == [(1, 0), (3, 0)]
  expect listed(survey.sites(:north)) == [(3, 0)]

  // A bridge brings the far door within reach, while the pond is chosen or while it's remembered.
  town.paint(:road, Area { x: 4, y: 0 })
  survey.choose(each(pond, hut))
  survey.refresh(town)
  survey.choose(pond)
  expect survey.sites(:north).count() == 0

  town.erase(:road, Area { x: 4, y: 0 })
  survey.refresh(town)
  expect listed(survey.sites(:north)) == [(3, 0)]
}

test "one door rules out just the sites that would dig it, however large the pond" {
  (across, down) = each((1, 1), (7, 9), (64, 2), (65, 66), (129, 3), (3, 70))
  var town = meadow(200, 150)
  town.paint(:door, Area { x: 131, y: 70 })
  pond = Footprint.parse(("~".repeat(across) + "\n").repeat(down))
  expect Survey.new(town, pond).sites(:north) == Bitboard.of(200, 150, (x, y) => {
    digs_door = x <= 131 < x + across and y <= 70 < y + down
    x + across <= 200 and y + down <= 150 and x + y > 0 and not digs_door
  })
}

test "a moat is offered only where its causeway leads somewhere" {
  closed = Survey.new(meadow(6, 6), Footprint.parse("~~~\n~!~\n~~~"))
  expect closed.fitting(:north).count() == 15 and closed.nearest(3, 3) is none

  open = Survey.new(meadow(6, 6), Footprint.parse("~~~\n~!~\n~.~"))
  expect listed(open.sites(:north)) == listed(closed.fitting(:north)).filter(((_, y)) => y != 3)
}
