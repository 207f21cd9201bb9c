// Where a grid keeps each cell. Only these lemmas have to reason about indexes.
part of grid

// The index of a word. Columns are numbered from 0, so the border's are -1 and the last.
internal spec fn Grid.place(self, column: Int, y: Int) -> Int {
  (column + 1) * @pitch + y - @rect.top + 1
}

spec fn Grid.columns(self) -> Int { (@rect.right - @rect.left + 63) >> 6 }

// A word of the grid or its border, or 0 if it's further out.
internal spec fn Grid.word_at(self, column: Int, y: Int) -> u64 {
  opaque
  is_stored = -1 <= column <= @columns() and @rect.top - 1 <= y < @rect.bottom
  if is_stored { @words.get(@place(column, y)) else 0 } else { 0 }
}

// Whether a cell is in the grid, and is the first of its word.
internal spec fn Grid.starts_word(self, x: Int, y: Int) -> Bool {
  @rect.holds(x, y) and (x - @rect.left) & 63 == 0
}

spec fn Grid.has_room(self) -> Bool {
  opaque
  @pitch == @rect.bottom - @rect.top + 1 and @words.size == (@columns() + 2) * @pitch + 1 + lanes
}

// It has words for its rectangle and a border, and no cell is set outside the rectangle.
internal spec fn Grid.is_tidy(self) -> Bool {
  0 <= @rect.left <= @rect.right <= max_side + 1
    and 0 <= @rect.top <= @rect.bottom <= max_side
    and @has_room()
    and every x: Int, y: Int {
      if @holds(x, y) { @rect.holds(x, y) }
    }
}

// The word at this index has the 64 cells from (x, y).
spec fn Grid.keeps(self, index: Int, x: Int, y: Int) -> Bool {
  0 <= index < @words.size
    and every bit in 0..64 { has_bit(@words[index], bit) == @holds(x + bit, y) }
}

proof fn word_is_kept(grid: Grid, column: Int, y: Int) {
  require grid.is_tidy(), -1 <= column <= grid.columns(), grid.rect.top - 1 <= y < grid.rect.bottom
  claim grid.keeps(grid.place(column, y), grid.rect.left + column * 64, y)
}

proof fn words_around(grid: Grid, x: Int, y: Int) {
  spec column = (x - grid.rect.left) >> 6
  spec index = grid.place(column, y)

  require grid.is_tidy(), grid.starts_word(x, y)

  claim grid.keeps(index, x, y)
  claim grid.keeps(index - 1, x, y - 1) and grid.keeps(index + 1, x, y + 1)
  claim grid.keeps(index - grid.pitch, x - 64, y) and grid.keeps(index + grid.pitch, x + 64, y)

  // The words above and to either side are plain.
  word_is_kept(grid, column, y - 1)
  word_is_kept(grid, column - 1, y)
  word_is_kept(grid, column + 1, y)

  // The word below the last row is the one above the next column.
  if y + 1 < grid.rect.bottom {
    word_is_kept(grid, column, y + 1)
  } else {
    word_is_kept(grid, column + 1, grid.rect.top - 1)
    prove grid.place(column + 1, grid.rect.top - 1) == index + 1
  }
}

// Writing some rows of one column leaves the other cells alone.
proof fn rows_written(before: Grid, after: Grid, left: Int, top: Int, bottom: Int) {
  spec column = (left - before.rect.left) >> 6
  spec first = before.place(column, top)

  require before.is_tidy(), before.starts_word(left, top), top < bottom <= before.rect.bottom
  require after.rect == before.rect,
    after.pitch == before.pitch,
    after.words.size == before.words.size
  require every index in 0..after.words.size {
    first <= index < first + bottom - top or after.words[index] == before.words[index]
  }

  claim after.has_room() and 0 <= first and first + bottom - top <= before.words.size
  claim every x: Int, y: Int {
    if left <= x < left + 64 and top <= y < bottom {
      before.holds(x, y) == has_bit(before.words[first + y - top], x - left)
        and after.holds(x, y) == has_bit(after.words[first + y - top], x - left)
    } else {
      after.holds(x, y) == before.holds(x, y)
    }
  }

  prove every other: Int, y: Int {
    if other == column and top <= y < bottom {
      before.word_at(other, y) == before.words[first + y - top]
        and after.word_at(other, y) == after.words[first + y - top]
    } else {
      after.word_at(other, y) == before.word_at(other, y)
    }
  }
}
