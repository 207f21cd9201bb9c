// Counts the set bits before any position in constant time.
import ./bits

data Block { word: u64, before: u32 }

internal type Ranks { blocks: List<Block>, internal readonly total: u32 }

internal inline fn Ranks.new(size: Size, word_at: fn(Size) -> u64) -> Ranks {
  var blocks = List<Block>(), total: u32 = 0
  blocks.reserve(size)
  for index in 0..size {
    word = word_at(index)
    blocks.push(Block { word, before: total })
    total += u32(word.count_ones())
  }

  Ranks { blocks, total }
}

internal inline fn Ranks.before(self, at: Size) -> u32 {
  block = @blocks[at >> 6]
  block.before + u32((block.word & bits.low_bits(at & 63)).count_ones())
}
