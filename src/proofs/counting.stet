// Why a bitboard's count and its list of cells are right.
part of bitboard

// The list has just the set cells that come before (x, y), in reading order.
spec fn Bitboard.is_listed_before(self, cells: [Cell], x: Int, y: Int) -> Bool {
  (every cell in cells { @holds(cell.x, cell.y) and cell.is_before(x, y) })
    and (every a: Int, b: Int {
      if @holds(a, b) and (b < y or (b == y and a < x)) { cells.has(Cell { x: a, y: b }) }
    })
    and every at in 1..cells.size { cells[at - 1].is_before(cells[at].x, cells[at].y) }
}

spec fn Bitboard.count_above(self, bottom: Int) -> Int {
  range_list(0, bottom).sum(y => @count_in_row(y, @width))
}

proof fn count_is_right(board: Bitboard) {
  claim board.set_count == board.count_above(board.height)
  claim if board.set_count == 0 {
    every x: Int, y: Int { not board.holds(x, y) }
  }

  bands = board.bands.size()
  prove bands * band_height >= board.height
  bands_add_up(board, bands)
  ones_add_up(board.bands)
  prove every y in board.height..bands * band_height { board.count_in_row(y, board.width) == 0 }
  prove every y in board.height..bands * band_height + 1 {
    board.count_above(y) == board.count_above(board.height)
  }

  prove every x: Int, y: Int {
    if board.holds(x, y) { board.count_above(board.height) > 0 }
  } by {
    prove board.count_in_row(y, board.width) > 0
  }
}

proof fn bands_add_up(board: Bitboard, count: Int) {
  require 0 <= count <= board.bands.size()
  claim board.count_above(count * band_height)
    == range_list(0, count).sum(band => bits.ones(board.bands.at(band)))

  if count > 0 {
    bands_add_up(board, count - 1)
    rows_add_up(board, count - 1, band_height)
  }
}

proof fn rows_add_up(board: Bitboard, band: Int, rows: Int) {
  require 0 <= band < board.bands.size(), 0 <= rows <= band_height
  claim rows * ((board.width + 63) >> 6) <= board.bands.at(band).size
  claim board.count_above(band * band_height + rows)
    == board.count_above(band * band_height)
      + bits.ones(board.bands.at(band)[..rows * ((board.width + 63) >> 6)])

  if rows > 0 {
    (stride, y) = ((board.width + 63) >> 6, band * band_height + rows - 1)
    rows_add_up(board, band, rows - 1)
    words = board.bands.at(band)[(rows - 1) * stride..rows * stride]
    words_add_up(board, y, words, stride)
    prove every x in board.width..stride * 64 + 1 {
      board.count_in_row(y, x) == board.count_in_row(y, board.width)
    }
  }
}

proof fn words_add_up(board: Bitboard, y: Int, words: [u64], count: Int) {
  require 0 <= count <= words.size
  require every column in 0..words.size { words[column] == board.word_at(column, y) }
  claim board.count_in_row(y, count * 64) == bits.ones(words[..count])

  if count > 0 {
    words_add_up(board, y, words, count - 1)
    bits_add_up(board, y, count - 1, 64)
    prove words[count - 1].count_ones() == count_ones(words[count - 1], 64)
  }
}

proof fn bits_add_up(board: Bitboard, y: Int, column: Int, count: Int) {
  require 0 <= column, 0 <= count <= 64
  claim board.count_in_row(y, column * 64 + count)
    == board.count_in_row(y, column * 64) + count_ones(board.word_at(column, y), count)

  if count > 0 {
    bits_add_up(board, y, column, count - 1)
    prove board.holds(column * 64 + count - 1, y) == has_bit(board.word_at(column, y), count - 1)
  }
}
