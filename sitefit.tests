import ./test/support/ground { meadow }

// This is the example in README.md.
test "a pier is placed on the shore" {
  var town = Town.new(64, 64, square: Area { x: 10, y: 10, width: 4, height: 4 })
  town.paint(:land, Area { x: 0, y: 0, width: 40, height: 64 })
  town.paint(:water, Area { x: 40, y: 0, width: 24, height: 64 })

  pier = Footprint.parse("dLWWW\n.L..W")
  var survey = Survey.new(town, pier)
  expect survey.sites(:north).count() == 63 and survey.sites(:north).has(38, 20)

  site = survey.nearest(30, 20) else panic("the shore has room")
  expect (site.x, site.y) == (38, 19)
  town.build(pier, site)
  survey.refresh(town)
  expect not survey.sites(site.rotation).has(site.x, site.y)
  expect town.obstacles(pier, site)[0].reason == :occupied
}

const built_in_hut = Footprint.parse("LL")

test "a footprint can be a constant, and be taken apart" {
  Footprint { width, height, tiles } = built_in_hut
  expect (width, height, tiles.size) == (2, 1, 2)
}

const built_in_town = Town.new(1024, 1024, Area { x: 0, y: 0 })

test "a town of up to 1024 by 1024 can be a constant" {
  expect built_in_town.reachable().count() == 1
}

fn message<E: Shown>(work: fn() fails E) -> Text {
  work() catch e { return "{e}" }
  "no failure"
}

test "failures say what was wrong" {
  var town = Town.new(4, 4, Area { x: 0, y: 0 })
  hut = Footprint.parse("LL")
  tile = Tile { x: 1, y: 2 }
  expect message(() => town.paint(:land, Area { x: 3, y: 0, width: 2 }))
    == "the 2 by 1 area at (3, 0) isn't all on the map"
  expect message(() => town.set_layer(:land, Bitboard.new(4, 5)))
    == "a layer of 4 by 5 cells isn't the size of the map"
  expect message(() => town.build(hut, Site { x: 3, y: 1 }))
    == "can't build there: lacks(land) at (3, 1), and 1 more"
  expect message(() => { _ = Footprint.parse("L?") }) == "'?' isn't one of a footprint's symbols"
  expect message(() => { _ = Footprint.new([tile, tile]) })
    == "the footprint has two tiles at (1, 2)"
}

test "one bridge opens a whole bank to entrances, and closes it again" {
  var town = meadow(2048, 2048)
  (river, bridge) = (Area { x: 1024, y: 0, height: 2048 }, Area { x: 1024, y: 2047 })
  town.erase(:land, river)
  town.paint(:water, river)
  var survey = Survey.new(town, Footprint.parse("LL\n!."))
  expect survey.fitting(:north).count() == 4_186_114
  expect survey.sites(:north).count() == 2_094_080
  for y in 0..2048 {
    expect survey.sites(:north).row(y)[16..].all(word => word == 0)
  }

  town.paint(:road, bridge)
  survey.refresh(town)
  expect survey.sites(:north).count() == 4_186_114

  town.erase(:road, bridge)
  survey.refresh(town)
  expect survey.sites(:north).count() == 2_094_080
}

test "a moated keep is offered all over a large meadow, and digs its moat" {
  var town = meadow(2048, 2048)
  keep = Footprint.parse("~~~~~\n~LLL~\n~LLL~\n~~d~~")
  survey = Survey.new(town, keep)
  for rotation in Rotation.all { expect survey.sites(rotation).count() == 4_179_979 }

  town.build(keep, Site { x: 100, y: 100 })
  expect town.layer(:water).count() == 13 and town.layer(:built).count() == 6
  expect town.layer(:door).cells() == [Cell { x: 102, y: 103 }]
}
