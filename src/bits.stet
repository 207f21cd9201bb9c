// Strings of bits that are kept in words. Bit `at` is bit `at % 64` of word `at / 64`.

internal type Shift = Int where 0 <= it < 64

internal const all_ones: u64 = 0xffff_ffff_ffff_ffff

internal inline fn has(words: [u64], at: Size) -> Bool { ((words[at >> 6] >> (at & 63)) & 1) == 1 }

// The same, for claims. Those past the last word are clear.
internal spec fn holds(words: [u64], at: Int) -> Bool {
  has_bit(words.get(at >> 6) else 0, at & 63)
}

// The number of set bits.
internal spec fn ones(words: [u64]) -> Int { words.sum(word => word.count_ones()) }

// A way to combine two sets of cells. `complement` is that of theirs, and ignores ours.
internal type Merge = union | intersection | difference | remainder | mismatch | complement

internal spec fn Merge.of_cells(self, ours: Bool, theirs: Bool) -> Bool {
  match self {
    :union => ours or theirs
    :intersection => ours and theirs
    :difference => ours and not theirs
    :remainder => theirs and not ours
    :mismatch => ours != theirs
    :complement => not theirs
  }
}

internal inline fn Merge.of_words(self, ours: u64, theirs: u64) -> u64 {
  claim every bit in 0..64 {
    has_bit(result, bit) == @of_cells(has_bit(ours, bit), has_bit(theirs, bit))
  }

  match self {
    :union => ours | theirs
    :intersection => ours & theirs
    :difference => ours & ~theirs
    :remainder => theirs & ~ours
    :mismatch => ours ^ theirs
    :complement => ~theirs
  }
}

// Returns a word whose lowest `count` bits are set.
internal inline fn low_bits(count: Shift) -> u64 {
  claim every bit in 0..64 { (((result >> bit) & 1) == 1) == (bit < count) }

  ~(all_ones <<% count)
}

// Returns the 64 bits that start `shift` bits into a pair of words.
internal inline fn window(low: u64, high: u64, shift: Shift) -> u64 {
  claim every bit in 0..64 {
    has_bit(result, bit) == (has_bit(low, bit + shift) or has_bit(high, bit + shift - 64))
  }

  // A shift by 64 isn't allowed, so the high word moves in two steps.
  (low >> shift) | ((high <<% 1) <<% (63 - shift))
}

// Returns a word with those of the bits in `start..end` that it has room for.
internal inline fn between(start: Int, end: Int) -> u64 {
  claim every bit in 0..64 { has_bit(result, bit) == (start <= bit < end) }

  if start >= 64 or end <= 0 { return 0 }
  ~low_bits(max(start, 0)) & (all_ones >> (64 - min(end, 64)))
}

internal inline fn lowest(word: u64) -> u64 { word & (0 -% word) }

// Returns the runs of set bits in `word` that have a seed. Each seed has to be one of its bits.
internal inline fn runs_with(word: u64, seeds: u64) -> u64 {
  claim if (seeds & ~word) == 0 {
    (seeds & ~result) == 0 and (result & ~word) == 0 and is_whole_runs(result, word)
  }

  claim every runs: u64 {
    if (seeds & ~(word & runs)) == 0 and is_whole_runs(runs, word) { (result & ~runs) == 0 }
  }

  // A carry goes up from each seed to the end of its run.
  var runs = (((word +% seeds) ^ word) & word) | seeds
  if ((runs >> 1) & word & ~runs) == 0 { return runs }

  var unbroken = word
  for doubling in 0..6 {
    runs |= (runs >> (1 << doubling)) & unbroken
    unbroken &= unbroken >> (1 << doubling)
  }

  runs
}

// No bit of `word` is beside the part without being in it.
internal spec fn is_whole_runs(part: u64, word: u64) -> Bool {
  (((part >> 1) | (part <<% 1)) & word & ~part) == 0
}

// The word whose set bits are those below `count` that pass a test.
internal spec fn word_where(count: Int, test: fn(Int) -> Bool) -> u64 {
  opaque

  require 0 <= count <= 64
  claim every bit in 0..64 { has_bit(result, bit) == (bit < count and test(bit)) }

  if count == 0 { return 0 }
  set_bit_if(word_where(count - 1, test), count - 1, test(count - 1))
  word_where(count - 1, test) | if test(count - 1) { u64(1) <<% (count - 1) } else { 0 }
}

// Sets or clears the bits in `start..end`.
internal inline fn fill(edit words: [u64], start: Size, end: Size, is_set: Bool) {
  require start < end
  claim every at: Int {
    holds(words, at) == if start <= at < end { is_set } else { holds(old words, at) }
  }

  for index in start >> 6..(end + 63) >> 6 {
    invariant every at: Int {
      holds(words, at)
        == if start <= at < min(end, index * 64) { is_set } else { holds(old words, at) }
    }

    mask = between(start - index * 64, end - index * 64)
    words[index] =
      (if is_set { Merge.union } else { Merge.difference }).of_words(words[index], mask)
  }
}

// This has no branch, so that it can be vectorized.
internal inline fn are_equal(ours: [u64], theirs: [u64]) -> Bool {
  require ours.size == theirs.size
  claim if result { ours == theirs }

  var differing: u64 = 0
  for index in 0..ours.size { differing |= ours[index] ^ theirs[index] }

  differing == 0
}

internal inline fn merge_all(edit ours: [u64], theirs: [u64], how: Merge) {
  require ours.size == theirs.size
  claim every at in 0..ours.size, bit in 0..64 {
    has_bit(ours[at], bit) == how.of_cells(has_bit((old ours)[at], bit), has_bit(theirs[at], bit))
  }

  for index in 0..theirs.size { ours[index] = how.of_words(ours[index], theirs[index]) }
}

internal inline fn add_to_each(edit words: [u64], added: u64) {
  claim every at in 0..words.size { words[at] == (old words)[at] | added }

  for edit word in words { word |= added }
}

// Returns the bits of word `index` that are set and come right after a clear one.
internal inline fn run_starts(words: [u64], index: Size) -> u64 {
  words[index] & ~window(words[index - 1], words[index], 63)
}

internal inline fn count_runs(word: u64) -> Int { (word & ~(word <<% 1)).count_ones() }

// Calls `visit` with the position of each set bit of word `index`, in order.
internal inline fn each_set<E>(index: Size, word: u64, visit: fn(Size) fails E) fails E {
  var rest = word
  while rest != 0 {
    visit(index * 64 + rest.trailing_zeros())
    rest &= rest - 1
  }
}

// The two words that a shifted word lands in have just its bits.
internal proof fn split_matches(word: u64, shift: Int) {
  require 0 <= shift < 64
  claim every bit in 0..64 { has_bit(word <<% shift, bit) == has_bit(word, bit - shift) }
  claim every bit in 0..64 {
    has_bit((word >> 1) >> (63 - shift), bit) == has_bit(word, bit + 64 - shift)
  }

  claim every bit in 0..64 {
    if has_bit(word, bit) { bit < word.bit_width() }
  }
}

internal proof fn ones_after_flip(word: u64, changes: u64) {
  claim (word ^ changes).count_ones()
    == word.count_ones() + changes.count_ones() - 2 * (word & changes).count_ones()
}

internal proof fn lowest_is_first(word: u64) {
  require word != 0
  claim has_bit(word, word.trailing_zeros())
  claim every bit in 0..word.trailing_zeros() { not has_bit(word, bit) }
  claim every bit in 0..64 {
    has_bit(word & (word - 1), bit) == (has_bit(word, bit) and bit != word.trailing_zeros())
  }
}

internal proof fn ends_bound(word: u64) {
  claim if word != 0 {
    has_bit(word, word.trailing_zeros()) and has_bit(word, word.bit_width() - 1)
  }

  claim every bit in 0..64 {
    if has_bit(word, bit) { word.trailing_zeros() <= bit < word.bit_width() }
  }
}

// What `runs_with` claims of whole words, a bit at a time.
internal proof fn whole_runs_by_bits(part: u64, word: u64, seeds: u64) {
  claim ((seeds & ~part) == 0)
    == every bit in 0..64 { not has_bit(seeds, bit) or has_bit(part, bit) }
  claim ((part & ~word) == 0) == every bit in 0..64 { not has_bit(part, bit) or has_bit(word, bit) }
  claim if (part & ~word) == 0 {
    is_whole_runs(part, word) == every bit in 0..63 {
      not (has_bit(word, bit) and has_bit(word, bit + 1))
        or has_bit(part, bit) == has_bit(part, bit + 1)
    }
  }
}
