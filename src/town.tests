import random

import ./model
import ./samples { no_way_in, random_footprint, random_site, random_town, random_town_of, town_of }
import /test/support/ground { meadow, random_area }

test "people cross bridges, but not water, cliffs, buildings or corners" {
  reached = town_of("S.=.^.\n.B~B.B\n^.~...").reachable()
  expect reached.cells().map(cell => (cell.x, cell.y)) == [(0, 0), (1, 0), (2, 0), (3, 0), (0, 1)]
}

test "nobody walks off one edge of the map and onto the other" {
  width = each(63, 64, 65)
  var town = Town.new(width, 2, Area { x: width - 1, y: 0 })
  town.paint(:land, Area { x: 0, y: 0, height: 2 })
  expect town.reachable().count() == 1
}

test "the reachable cells are those that a plain search finds" (seed: u64) {
  var rng = random.new(seed)
  town = random_town(edit rng)
  expected = model.reachable(town, [])
  expect town.reachable()
    == Bitboard.of(town.width, town.height, (x, y) => expected[y * town.width + x])
}

test "after any edits, the reachable cells are those that a plain search finds" (seed: u64) {
  var rng = random.new(seed)
  var town = random_town_of(edit rng, 1 + rng.below(140), 1 + rng.below(24))
  for _ in 0..8 {
    area = random_area(edit rng, town.width, town.height, [1, 4, 80][rng.below(3)])
    layer = [Layer.land, Layer.road, Layer.built][rng.below(3)]
    match rng.below(3) {
      0 => town.paint(layer, area)
      1 => town.erase(layer, area)
      else => town.build(random_footprint(edit rng), random_site(edit rng, town)) catch _ {}
    }

    expected = model.reachable(town, [])
    expect town.reachable()
      == Bitboard.of(town.width, town.height, (x, y) => expected[y * town.width + x])
  }
}

test "a far shore is lost with its last bridge, and comes back with a new one" {
  var town = meadow(300, 300, square: Area { x: each(0, 140, 299), y: 150 })
  for y in [3, 290] { town.paint(:road, Area { x: 150, y }) }
  town.erase(:land, Area { x: 150, y: 0, height: 300 })
  town.erase(:road, Area { x: 150, y: 3 })
  expect town.reachable().count() == 299 * 300 + 1
  town.paint(:built, Area { x: 150, y: 290 })
  expect town.reachable().count() == (if town.square.x < 150 { 150 } else { 149 }) * 300
  town.paint(:road, Area { x: 150, y: 100 })
  expect town.reachable().count() == 299 * 300 + 1
}

test "an edit that doesn't fit the map changes nothing" {
  before = town_of("S..\n...")
  var town = copy before
  expect town.paint(:road, Area { x: 2, y: 0, width: 2 }) fails OffMap { .. }
  expect town.erase(:land, Area { x: 0, y: -1, height: 2 }) fails OffMap { .. }
  expect town.set_layer(:land, Bitboard.new(each(2, 4), 2)) fails WrongSize { .. }
  expect town.set_layer(:land, Bitboard.new(3, 3)) fails WrongSize { .. }
  expect town == before
  expect Town.new(3, 2, Area { x: 3, y: 0 }) fails OffMap { .. }
}

test "each cell in the way is named, with its reason" {
  town = town_of("S,~BD")
  expect town.obstacles(Footprint.parse("LFLlLL"), Site { x: 0, y: 0 }) == [
    Obstacle { x: 0, y: 0, reason: :covers_square },
    Obstacle { x: 1, y: 0, reason: :lacks(:level) },
    Obstacle { x: 2, y: 0, reason: :lacks(:land) },
    Obstacle { x: 3, y: 0, reason: :occupied },
    Obstacle { x: 4, y: 0, reason: :covers_door },
    Obstacle { x: 5, y: 0, reason: :off_map },
  ]
}

test "the last bridge to a door can't be built on" {
  var town = town_of("S.=..\n..~..\n..=.D")
  tower = Footprint.parse("R")
  town.build(tower, Site { x: 2, y: 0 })
  expect town.build(tower, Site { x: 2, y: 2 }) fails Refused {
    obstacles: [Obstacle { x: 4, y: 2, reason: :cuts_off_door }],
  }
}

test "a door that's cut off already refuses only a site that covers it" {
  town = town_of("S.~.D")
  hut = Footprint.parse("L")
  expect town.obstacles(hut, Site { x: each(1, 3), y: 0 }).is_empty()
  expect town.obstacles(hut, Site { x: 4, y: 0 }).map(found => found.reason) == [:covers_door]
}

test "building adds the walls and the door, and leaves the yard" {
  var town = town_of("S...\n....")
  town.build(Footprint.parse("Ll\nLd"), Site { x: 2, y: 0, rotation: :south })
  expect town == town_of("S.DB\n...B")
}

test "a site far off the map is only off the map" {
  site = Site { x: each(-1_000_000_000, 1_000_000_000), y: each(-1_000_000_000, 1_000_000_000) }
  found = town_of("S.D").obstacles(Footprint.parse("LL"), site)
  expect found.map(obstacle => obstacle.reason) == [:off_map, :off_map]
}

test "a footprint that's wider than a word cuts doors off from over either edge" (seed: u64) {
  var rng = random.new(seed)
  town = random_town_of(edit rng, 60 + rng.below(80), 4)
  footprint = Footprint.parse("#" + ".#".repeat(30 + rng.below(40)) + "\n#\n#")
  site = Site { x: rng.between(-150, town.width), y: rng.below(3) - 1, rotation: :south }
  expect town.obstacles(footprint, site) == model.obstacles(town, footprint, site)
}

test "however the town fills up, a door that could be reached still can" (seed: u64) {
  var rng = random.new(seed), town = random_town(edit rng)
  for _ in 0..20 {
    before = model.reachable(town, [])
    doors = town.layer(:door).cells().map(door => door.y * town.width + door.x)
    town.build(random_footprint(edit rng), random_site(edit rng, town)) catch _ { continue }
    after = model.reachable(town, [])
    expect doors.all(door => after[door] == before[door])
  }
}

test "only the doors that can be reached are listed as reachable" {
  expect town_of("SD~D").reachable_doors().cells() == [Cell { x: 1, y: 0 }]
}

test "a building can't block its own entrance, though it may a plain door" {
  var town = meadow(5, 1)
  site = Site { x: 2, y: 0 }
  expect town.obstacles(Footprint.parse("L!"), site) == no_way_in([(3, 0)])
  expect town.obstacles(Footprint.parse("Ld"), site).is_empty()
  town.build(Footprint.parse("L!"), Site { ..site, rotation: :south })
  expect town.layer(:door).cells() == [Cell { x: 2, y: 0 }]
}

test "each entrance that can't be reached is named, unless it's off the map" {
  expect town_of("S.B.~").obstacles(Footprint.parse("!!!!!!"), Site { x: 0, y: 0 })
    == [Obstacle { x: 2, y: 0, reason: :occupied }, Obstacle { x: 5, y: 0, reason: :off_map }]
      + no_way_in([(2, 0), (3, 0), (4, 0)])
}

test "only the first possible door that serves is taken, and then protected" {
  var town = meadow(5, 3)
  hut = Footprint.parse("L")
  (house, site) =
    (Footprint.parse("*L*"), Site { x: 1, y: 1, rotation: each(Rotation.north, :south) })
  expect town.preview(house, site) == [Cell { x: 1, y: 1 }]
  town.build(house, site)
  expect town.layer(:door).cells() == [Cell { x: 1, y: 1 }]
  expect town.build(hut, Site { x: 1, y: 1 }) fails Refused {
    obstacles: [Obstacle { x: 1, y: 1, reason: :covers_door }],
  }

  town.build(hut, Site { x: 3, y: 1 })
}

test "a possible door on a building doesn't serve, even where people can walk on the square" {
  var town = meadow(3, 1)
  town.paint(:built, town.square)
  expect town.obstacles(Footprint.parse("*L"), Site { x: 0, y: 0 }) == no_way_in([(0, 0)])
  town.build(Footprint.parse("**L"), Site { x: 0, y: 0 })
  expect town.layer(:door).cells() == [Cell { x: 1, y: 0 }]
}

test "the way in is judged as if the building stood, whatever else is wrong" {
  var town = meadow(6, 1)
  town.erase(:level, Area { x: 2, y: 0 })
  town.paint(:door, Area { x: 5, y: 0 })
  (before, house, site) = (copy town, Footprint.parse("*F!"), Site { x: 1, y: 0 })
  obstacles: List<Obstacle> = [
    Obstacle { x: 2, y: 0, reason: :lacks(:level) },
    Obstacle { x: 5, y: 0, reason: :cuts_off_door },
    Obstacle { x: 3, y: 0, reason: :no_way_in },
  ]

  expect town.obstacles(house, site) == obstacles
  refused = {
    town.build(house, site)
    Refused { obstacles: [] }
  } catch e {
    e
  }

  expect refused.obstacles == obstacles and town == before
}

test "the preview lists doors of every kind in reading order, shared or not" {
  town = town_of("S....\n.D.D.\n..B..")
  house = Footprint.parse("+!Ld\n..**!")
  expect town.preview(house, Site { x: 1, y: 1 }).is_empty()
  expect town.preview(house, Site { x: 0, y: 1 }).map(door => (door.x, door.y))
    == [(1, 1), (3, 1), (3, 2), (4, 2)]
}

test "a building gets just the doors of its preview, and people can walk to its ways in" (
  seed: u64,
) {
  var rng = random.new(seed), town = random_town(edit rng)
  for _ in 0..20 {
    (house, site) = (random_footprint(edit rng, :with_ways_in), random_site(edit rng, town))
    (preview, doors) = (town.preview(house, site), town.layer(:door).cells())
    expect preview == model.preview(town, house, site)
    town.build(house, site) catch _ { continue }
    expect Set.of(town.layer(:door).cells()) == Set.of(doors + preview)

    reached = model.reachable(town, [])
    for (x, y, tile) in model.laid_out(house, site) {
      if tile.role is :entrance or (tile.role is :possible_door and preview.has(Cell { x, y })) {
        expect reached[y * town.width + x]
      }
    }
  }
}
