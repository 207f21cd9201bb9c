import ./geometry { Cell }
import ./samples { town_of }

test "an island is opened up unless a door or the square is within its bounds" {
  town = town_of("^..............\n..^..^^^..^^...\n.^^..^D^..^S.^.\n...............")
  reached = town.reachable()
  walls = Walls.new(reached, town.layer(:door), Cell { x: town.square.x, y: town.square.y })
  var opened = open_up(reached, walls, town.reserved())
  opened.remove_all(reached)
  expect opened.cells().map(cell => (cell.x, cell.y)) == [(2, 1), (1, 2), (2, 2), (13, 2)]
}
