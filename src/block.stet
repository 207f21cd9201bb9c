// A block has a bit for each of 64 cells or sites in each of a few rows. It's as much as one vector
// instruction works on.
import ./bits { Merge }

// The number of rows that are read at once.
internal const lanes = 8

// One word from each of `lanes` rows in turn.
internal type Block = [u64; lanes]

// These are functions since a constant would be read from memory, which slows the inner loops.
internal inline fn clear_block() -> Block { [u64(0); lanes] }
internal inline fn full_block() -> Block { [bits.all_ones; lanes] }

// Returns a bit for each row of a block that has a set cell.
internal inline fn rows_in(block: Block) -> u64 {
  var rows: u8 = 0
  for lane in 0..lanes {
    rows |= if block[lane] != 0 { u8(1) << lane } else { 0 }
  }

  rows
}

internal inline fn is_clear(block: Block) -> Bool { rows_in(block) == 0 }

internal inline fn count_in(block: Block) -> Int { block.sum(row => row.count_ones()) }

internal inline fn both(a: Block, b: Block) -> Block { merged(a, b, :intersection) }

internal inline fn either(a: Block, b: Block) -> Block { merged(a, b, :union) }

internal inline fn without(a: Block, b: Block) -> Block { merged(a, b, :difference) }

inline fn merged(a: Block, b: Block, how: Merge) -> Block {
  var block = clear_block()
  for lane in 0..lanes { block[lane] = how.of_words(a[lane], b[lane]) }
  block
}
