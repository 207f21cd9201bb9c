// The package's rules, worked out a cell at a time. This reads a town's layers and a footprint's
// tiles, and calls nothing else of the package.
import ./town { Town }

pub fn is_square(town: Town, x: Int, y: Int) -> Bool {
  square = town.square
  square.x <= x < square.x + square.width and square.y <= y < square.y + square.height
}

// Returns whether each cell, in reading order, can be walked to from the square once the `covered`
// cells are built on.
pub fn reachable(town: Town, covered: [(Int, Int)]) -> List<Bool> {
  var reached = List.filled(town.width * town.height, false)
  var pending: List<(Int, Int)> = [(town.square.x, town.square.y)]
  while pending.pop() is some((x, y)) {
    if not (0 <= x < town.width and 0 <= y < town.height) or reached[y * town.width + x] {
      continue
    }

    has_ground = town.layer(:land).has(x, y) or town.layer(:road).has(x, y)
    is_built = town.layer(:built).has(x, y) or covered.has((x, y))
    if is_square(town, x, y) or (has_ground and not is_built) {
      reached[y * town.width + x] = true
      pending.extend([(x - 1, y), (x + 1, y), (x, y - 1), (x, y + 1)])
    }
  }

  reached
}
