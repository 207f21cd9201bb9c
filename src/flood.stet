// Finds where people can walk to, a whole run of cells at a time.
import ./bitboard { Bitboard }
import ./bits

// A run of walkable cells in one row, as positions in a bitboard.
data Span { start: u32, end: u32 }

internal type Flood { internal reached: Bitboard }

// Spreads up, down, left and right from a walkable cell.
internal simd fn Flood.new(take walkable: Bitboard, x: Int, y: Int) -> Flood {
  require walkable.has(x, y)

  pitch = walkable.pitch()
  var unseen = copy walkable, spans = List<Span>()
  spans.push(take_span(edit unseen.words, walkable.position(x, y)))

  // The list of spans is also the queue of a breadth-first search.
  var next = 0
  while next < spans.size {
    span = spans[next]
    for step in [-pitch, pitch] {
      end = Int(span.end) + step
      while bits.first_set(unseen.words, Int(span.start) + step, end) is some(entry) {
        spans.push(take_span(edit unseen.words, entry))
      }
    }

    next += 1
  }

  walkable.remove_all(unseen)
  Flood { reached: walkable }
}

// Clears the run that has this cell, and returns it.
inline fn take_span(edit unseen: [u64], entry: Size) -> Span {
  (start, end) = bits.run_around(unseen, entry)
  bits.fill(edit unseen, start, end, false)
  Span { start: u32(start), end: u32(end) }
}
