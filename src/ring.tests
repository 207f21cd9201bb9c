import ./bitboard { Bitboard }

// Whether the ring around the middle cell of a 3 by 3 picture is broken.
fn is_broken(picture: Str) -> Bool {
  rows = picture.lines()
  open = Bitboard.of(3, 3, (x, y) => rows[y][x] == '.')
  ring = Ring.around([Area { x: 1, y: 1 }], open.pitch()) else panic("the shape has a cell")
  (ring.broken(open.words, open.row_start(0))[0] & 1) == 1
}

test is_broken {
  "...\n...\n..." => false
  "###\n#.#\n###" => false
  "##.\n#..\n#.." => false
  "#..\n...\n..#" => true
  "...\n#.#\n..." => true
  ".#.\n#..\n..." => true
}
