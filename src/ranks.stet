// Counts the set bits before any position in constant time.
import ./bits

// A word, and the number of set bits in those before it.
data Counted { word: u64, before: u32 }

internal type Ranks { words: List<Counted>, internal readonly total: u32 }

internal inline fn Ranks.new(size: Size, word_at: fn(Size) -> u64) -> Ranks {
  var words = List<Counted>(), total: u32 = 0
  words.reserve(size)
  for index in 0..size {
    word = word_at(index)
    words.push(Counted { word, before: total })
    total += u32(word.count_ones())
  }

  Ranks { words, total }
}

internal inline fn Ranks.before(self, at: Size) -> u32 {
  counted = @words[at >> 6]
  counted.before + u32((counted.word & bits.low_bits(at & 63)).count_ones())
}
