import ./footprint { Rotation }
import ./geometry { Area, Cell }
import ./samples { listed, no_way_in }
import ./survey { Survey }
import ./town { Obstacle, Site }
import /test/support/ground { meadow }

test "a site where the building would block its own entrance fits, but isn't offered" {
  town = meadow(5, 1)
  survey = Survey.new(town, Footprint.parse("L!"))
  expect listed(survey.fitting(:north)) == [(1, 0), (2, 0), (3, 0)]
  expect survey.sites(:north).count() == 0
  expect listed(survey.sites(:south)) == [(0, 0), (1, 0), (2, 0), (3, 0)]
  expect survey.nearest(4, 0) == Site { x: 3, y: 0, rotation: :south }
  expect listed(Survey.new(town, Footprint.parse("Ld")).sites(:north)) == [(1, 0), (2, 0), (3, 0)]
}

test "an entrance in a courtyard needs a gateway that leads somewhere" {
  closed = Survey.new(meadow(6, 6), Footprint.parse("LLL\nL!L\nLLL"))
  for rotation in Rotation.all {
    expect closed.fitting(rotation).count() == 15 and closed.sites(rotation).count() == 0
  }

  gated = Survey.new(meadow(6, 6), Footprint.parse("LLL\nL!L\nL.L"))
  expect gated.fitting(:north).count() == 15 and gated.sites(:north).count() == 11
  expect listed(gated.sites(:north)) == listed(gated.fitting(:north)).filter(((_, y)) => y != 3)
}

test "a closed courtyard has a way in if the square is in it" {
  var town = meadow(20, 20, square: Area { x: 9, y: 9 })
  survey = Survey.new(town, Footprint.parse("LLLL\nL!.L\nLLLL"))
  expect listed(survey.sites(:north)) == [(7, 8), (8, 8)]
}

test "a possible door on a building prevents nothing, until none is left" {
  var town = meadow(5, 3)
  town.paint(:built, Area { x: 1, y: 1 })
  (house, site, edge) = (Footprint.parse("*L*"), Site { x: 1, y: 1 }, Site { x: 3, y: 1 })
  var survey = Survey.new(town, house)
  expect survey.sites(:north).has(1, 1) and town.preview(house, site) == [Cell { x: 3, y: 1 }]
  expect town.obstacles(house, edge) == [Obstacle { x: 5, y: 1, reason: :off_map }]
  expect town.preview(house, edge).is_empty()

  town.paint(:built, Area { x: 3, y: 1 })
  survey.refresh(town)
  expect survey.fitting(:north).has(1, 1) and not survey.sites(:north).has(1, 1)
  expect town.obstacles(house, site) == no_way_in([(1, 1), (3, 1)])
}

test "a house whose door needs a road is offered beside one" {
  var town = meadow(5, 5)
  town.paint(:road, Area { x: 0, y: 4, width: 5 })
  house = Footprint.parse(".+.\n+L+\n.+.")
  survey = Survey.new(town, house)
  expect survey.fitting(:north).count() == 9
  expect listed(survey.sites(:north)) == [(0, 2), (1, 2), (2, 2)]
  expect town.preview(house, Site { x: 1, y: 2 }) == [Cell { x: 2, y: 4 }]
  expect town.obstacles(house, Site { x: 1, y: 1 }) == no_way_in([(2, 1), (1, 2), (3, 2), (2, 3)])
}

test "the only bridge can be built on if the entrance is on the square's bank, however far off" {
  (has_ford, square_x) = (each(false, true), each(5, 250))
  var town = meadow(300, 300, square: Area { x: square_x, y: 150 })
  town.erase(:land, Area { x: 140, y: Int(has_ford), height: 300 - Int(has_ford) })
  town.paint(:road, Area { x: 140, y: 200 })
  survey = Survey.new(town, Footprint.parse("R" + ".".repeat(each(0, 100)) + each("!", "*")))
  expect survey.sites(:north).count() == Int(has_ford or square_x > 140)
  expect survey.sites(:south).count() == Int(has_ford or square_x < 140)
}
