import random

import ./bitboard { Bitboard }
import ./geometry { Area }

// Whether the ring around the middle cell of a 3 by 3 picture is broken.
fn is_broken(picture: Str) -> Bool {
  rows = picture.lines()
  board = Bitboard.of(3, 3, (x, y) => rows[y][x] == '.')
  open = Grid.of(board, board.rect())
  (broken_rings(open, Rect.at(1, 1, 1, 1), 0, 0)[0] & 1) == 1
}

test is_broken {
  "...\n...\n..." => false
  "###\n#.#\n###" => false
  "##.\n#..\n#.." => false
  "#..\n...\n..#" => true
  "...\n#.#\n..." => true
  ".#.\n#..\n..." => true
}

test "a ring is broken just if a walk around it finds two stretches, however wide it is" (
  seed: u64,
) {
  var rng = random.new(seed)
  (width, height) = (1 + rng.below(200), 1 + rng.below(4))
  var ring = List<(Int, Int)>()
  for x in 0..=width { ring.push((x, 0)) }
  for y in 0..=height { ring.push((width + 1, y)) }
  for x in reverse 1..=width + 1 { ring.push((x, height + 1)) }
  for y in reverse 1..=height + 1 { ring.push((0, y)) }

  // One or two stretches of the ring are closed, and they may run together.
  var is_open = List.filled(ring.size, true)
  for _ in 0..=rng.below(2) {
    start = rng.below(ring.size)
    for at in start..=start + rng.below(ring.size / 2) { is_open[at % ring.size] = false }
  }

  var board = Bitboard.new(width + 3, height + 2), stretches = 0
  for at, (x, y) in ring {
    board.fill(Area { x, y }, is_open[at])
    stretches += Int(is_open[at] and not is_open[(at + 1) % ring.size])
  }

  broken = broken_rings(Grid.of(board, board.rect()), Rect.at(1, 1, width, height), 0, 0)
  expect ((broken[0] & 1) == 1) == (stretches > 1)
}
