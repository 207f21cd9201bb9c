// The words of a bitboard, in bands of rows.

// Copies of shared bands have the same words until one is edited, so copying and comparing them is
// quick however large they are. But a constant can't hold a Frozen, so other bands own their words.
internal type Bands = owned(List<List<u64>>) | shared(List<Frozen<List<u64>>>)

// Returns that many bands, each of `size` clear words.
internal fn Bands.new(count: Size, size: Size, is_shared: Bool) -> Bands {
  empty = List.filled(size, u64(0))
  if is_shared {
    :shared(List.filled(count, Frozen.of(empty)))
  } else {
    :owned(List.filled(count, empty))
  }
}

// Whether there are that many bands, each of `size` words.
internal spec fn Bands.has_shape(self, count: Size, size: Size) -> Bool {
  match self {
    :owned(bands) => bands.size == count and every band in bands { band.size == size }
    :shared(bands) => bands.size == count and every band in bands { band.size == size }
  }
}

internal inline fn Bands.words(self, band: Size) -> [u64] {
  match self {
    :owned(bands) => bands[band]
    :shared(bands) => bands[band][..]
  }
}

internal inline fn Bands.set(edit self, band: Size, take words: List<u64>) {
  match edit self {
    :owned(bands) => bands[band] = words
    :shared(bands) => bands[band] = Frozen.of(words)
  }
}

// Turns over some bits of a word.
internal inline fn Bands.flip(edit self, band: Size, index: Size, changes: u64) {
  match edit self {
    :owned(bands) => bands[band][index] ^= changes
    :shared(bands) => bands[band].edit_value(words => { words[index] ^= changes })
  }
}

// Calls `visit` with the number of each band that differs from the other's.
internal inline fn Bands.each_differing(self, other: Bands, visit: fn(Size)) {
  match (self, other) {
    (:owned(ours), :owned(theirs)) => each_unequal(ours, theirs, visit)
    (:shared(ours), :shared(theirs)) => each_unequal(ours, theirs, visit)
    else => panic("boards of one size are stored alike")
  }
}

// This doesn't read the words of a Frozen that both lists have.
inline fn each_unequal<T: Equal>(ours: [T], theirs: [T], visit: fn(Size)) {
  for index, band in ours {
    if band != theirs[index] { visit(index) }
  }
}
