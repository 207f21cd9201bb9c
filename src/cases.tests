// Small stories that show the rules in NOTES.md which are easiest to overlook.
import ./bitboard { Bitboard }
import ./footprint { Footprint, Rotation, Tile }
import ./geometry { Area, Cell }
import ./samples { listed }
import ./survey { Survey }
import ./town { Obstacle, Site }
import /test/support/ground { meadow }

const hut = Footprint.parse("L")

test "a shared door is protected until it's erased, whichever houses still stand" {
  var town = meadow(6, 3)
  town.build(Footprint.parse("L!"), Site { x: 2, y: 1 })
  town.build(Footprint.parse("!L"), Site { x: 3, y: 1 })
  expect listed(town.layer(:door)) == [(3, 1)]

  town.erase(:built, Area { x: 2, y: 1 })
  expect town.obstacles(hut, Site { x: 2, y: 1 }).is_empty()
  expect town.obstacles(hut, Site { x: 3, y: 1 }) == [Obstacle { x: 3, y: 1, reason: :covers_door }]

  town.erase(:door, Area { x: 3, y: 1 })
  expect town.obstacles(hut, Site { x: 3, y: 1 }).is_empty()
  expect listed(town.layer(:built)) == [(4, 1)]
}

test "a door can be walled in during a flood, and stays cut off after it" {
  var town = meadow(5, 3)
  town.build(Footprint.parse("Ld"), Site { x: 2, y: 1 })
  town.build(hut, Site { x: 3, y: 0 })
  (site, flood) = (Site { x: 3, y: 2 }, Area { x: 1, y: 0, height: 3 })
  expect town.obstacles(hut, site) == [Obstacle { x: 3, y: 1, reason: :cuts_off_door }]

  town.erase(:land, flood)
  town.build(hut, site)
  town.paint(:land, flood)
  expect listed(town.layer(:door)) == [(3, 1)] and town.reachable_doors().count() == 0
}

test "a road can be built on, unless it has no land under it" {
  var town = meadow(4, 2)
  road = Area { x: 0, y: 1, width: 4 }
  town.paint(:road, road)
  var survey = Survey.new(town, hut)
  expect survey.sites(:north) == Bitboard.of(4, 2, (x, y) => (x, y) != (0, 0))

  town.erase(:land, road)
  survey.refresh(town)
  expect listed(survey.sites(:north)) == [(1, 0), (2, 0), (3, 0)]
  expect town.obstacles(hut, Site { x: 2, y: 1 })
    == [Obstacle { x: 2, y: 1, reason: :lacks(:land) }]
  expect town.reachable().count() == 8
}

test "a yard isn't reserved" {
  var town = meadow(5, 2)
  town.build(Footprint.parse("Ll"), Site { x: 2, y: 0 })
  town.build(hut, Site { x: 3, y: 0 })
  expect listed(town.layer(:built)) == [(2, 0), (3, 0)]
}

test "a moat may shut in a plain door, but not an entrance" {
  var town = meadow(5, 5)
  site = Site { x: 1, y: 1 }
  expect town.obstacles(Footprint.parse("~~~\n~!~\n~L~"), site)
    == [Obstacle { x: 2, y: 2, reason: :no_way_in }]

  town.build(Footprint.parse("~~~\n~d~\n~L~"), site)
  expect town.layer(:water).count() == 7 and listed(town.layer(:door)) == [(2, 2)]
  expect town.reachable_doors().count() == 0
}

test "a bridge that no door needs can be dug away" {
  var town = meadow(5, 1)
  bridge = Area { x: 2, y: 0 }
  town.paint(:water, bridge)
  town.paint(:road, bridge)
  town.erase(:land, bridge)
  expect town.reachable().count() == 5

  pond = Footprint.new([Tile { x: 0, y: 0, role: :dug }])
  expect listed(Survey.new(town, pond).sites(:north)) == [(1, 0), (2, 0), (3, 0), (4, 0)]
  town.build(pond, Site { x: 2, y: 0 })
  expect town.layer(:road).count() == 0 and listed(town.reachable()) == [(0, 0), (1, 0)]
}

test "possible doors are taken in the map's reading order, whichever way the house faces" {
  var town = meadow(3, 4)
  (house, site) =
    (Footprint.parse("*L*"), Site { x: 1, y: 1, rotation: each(Rotation.east, :west) })
  expect town.preview(house, site) == [Cell { x: 1, y: 1 }]
  town.paint(:built, Area { x: 1, y: 1 })
  expect town.preview(house, site) == [Cell { x: 1, y: 3 }]
}

test "a door and a yard may both lie on the square" {
  var town = meadow(3, 2)
  town.build(Footprint.parse("dL"), Site { x: 0, y: 0 })
  expect listed(town.reachable_doors()) == [(0, 0)]
  town.build(Footprint.parse("lL"), Site { x: 0, y: 0, rotation: :east })
  expect listed(town.layer(:built)) == [(1, 0), (0, 1)]
}
