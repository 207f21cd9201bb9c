// The words of a bitboard, in bands of rows.
import ./bits { ones }

// Copies of shared bands have the same words until one is edited, so copying and comparing them is
// quick however large they are. But a constant can't hold a Frozen, so other bands own their words.
internal type Bands = owned(List<List<u64>>) | shared(List<Frozen<List<u64>>>)

// Returns that many bands, each of `size` clear words.
internal fn Bands.new(count: Size, size: Size, is_shared: Bool) -> Bands {
  claim result.has_shape(count, size) and result.ones() == 0
  claim every band: Int, index: Int { result.word_at(band, index) == 0 }

  empty = List.filled(size, u64(0))
  if is_shared {
    :shared(List.filled(count, Frozen.of(empty)))
  } else {
    :owned(List.filled(count, empty))
  }
}

// Whether there are that many bands, each of `size` words.
internal spec fn Bands.has_shape(self, count: Int, size: Int) -> Bool {
  @size() == count and every band in 0..count { @at(band).size == size }
}

internal spec fn Bands.size(self) -> Int {
  match self {
    :owned(bands) => bands.size
    :shared(bands) => bands.size
  }
}

// A band's words, of which there are none past the last band.
internal spec fn Bands.at(self, band: Int) -> [u64] {
  match self {
    :owned(bands) => if 0 <= band < bands.size { bands[band] } else { [] }
    :shared(bands) => if 0 <= band < bands.size { bands[band][..] } else { [] }
  }
}

internal spec fn Bands.word_at(self, band: Int, index: Int) -> u64 { @at(band).get(index) else 0 }

// The number of set bits.
internal spec fn Bands.ones(self) -> Int {
  match self {
    :owned(bands) => bands.sum(band => ones(band))
    :shared(bands) => bands.sum(band => ones(band[..]))
  }
}

internal inline fn Bands.words(self, band: Size) -> [u64] {
  claim result == @at(band)

  match self {
    :owned(bands) => bands[band]
    :shared(bands) => bands[band][..]
  }
}

internal inline fn Bands.set(edit self, band: Size, take words: List<u64>) {
  claim @size() == (old self).size() and band < @size()
  claim every other: Int {
    @at(other) == if other == band { words } else { (old self).at(other) }
  }

  claim @ones() == (old self).ones() - ones((old self).at(band)) + ones(words)

  match edit self {
    :owned(bands) => bands[band] = words
    :shared(bands) => bands[band] = Frozen.of(words)
  }
}

// Turns over some bits of a word.
internal inline fn Bands.flip(edit self, band: Size, index: Size, changes: u64) {
  spec was = (old self).word_at(band, index)

  claim @size() == (old self).size() and index < (old self).at(band).size
  claim every other: Int { @at(other).size == (old self).at(other).size }
  claim every other: Int, at: Int {
    @word_at(other, at)
      == if other == band and at == index { was ^ changes } else { (old self).word_at(other, at) }
  }

  claim @ones() == (old self).ones() - was.count_ones() + (was ^ changes).count_ones()

  match edit self {
    :owned(bands) => bands[band][index] ^= changes
    :shared(bands) => bands[band].edit_value(words => { words[index] ^= changes })
  }
}

// Whether a band differs from the other's. This doesn't read the words of a Frozen that both have.
internal inline fn Bands.differs_at(self, other: Bands, band: Size) -> Bool {
  claim result or @at(band) == other.at(band)

  match (self, other) {
    (:owned(ours), :owned(theirs)) => ours[band] != theirs[band]
    (:shared(ours), :shared(theirs)) => ours[band] != theirs[band]
    else => panic("boards of one size are stored alike")
  }
}

internal proof fn ones_add_up(bands: Bands) {
  claim bands.ones() == range_list(0, bands.size()).sum(band => ones(bands.at(band)))
}
