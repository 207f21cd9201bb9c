import ./bitboard { Bitboard }

// Whether the ring around the middle cell of a 3 by 3 picture is broken.
fn is_broken(picture: Str) -> Bool {
  rows = picture.lines()
  board = Bitboard.of(3, 3, (x, y) => rows[y][x] == '.')
  open = Grid.of(board, board.rect())
  (broken_rings(open, Rect.at(1, 1, 1, 1), 0, 0)[0] & 1) == 1
}

test is_broken {
  "...\n...\n..." => false
  "###\n#.#\n###" => false
  "##.\n#..\n#.." => false
  "#..\n...\n..#" => true
  "...\n#.#\n..." => true
  ".#.\n#..\n..." => true
}
