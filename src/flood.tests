import random

import ./samples { random_town, town_of }

test "routes leave out what no door needs" {
  town = town_of("S...\n^.^.\n^.D^")
  routes = town.flood(town.walkable()).routes(town.layer(:door))
  expect routes.cells().map(cell => (cell.x, cell.y)) == [(0, 0), (1, 0), (1, 1), (1, 2), (2, 2)]
}

test "the routes alone lead to every door that can be reached" (seed: u64) {
  var rng = random.new(seed)
  town = random_town(edit rng)
  flood = town.flood(town.walkable())
  doors = town.layer(:door).cells().filter(door => flood.reached.has(door.x, door.y))
  var reached_doors = copy town.layer(:door)
  reached_doors.keep_only(flood.reached)
  routes = flood.routes(reached_doors)
  expect routes.cells().all(cell => flood.reached.has(cell.x, cell.y))
  expect routes.has(town.square.x, town.square.y) == not doors.is_empty()
  if not doors.is_empty() { expect town.flood(routes).reached == routes }
  expect doors.all(door => routes.has(door.x, door.y))
}
