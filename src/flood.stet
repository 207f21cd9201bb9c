// Finds where people can walk to, a whole run of cells at a time.
import ./bitboard { Bitboard }
import ./bits

// A run of walkable cells in one row, as positions in a bitboard. The flood came in at `entry`,
// from the cell `from` above or below it. In the first span, those are both where it began.
data Span { start: u32, end: u32, entry: u32, from: u32 }

// Each span comes after the one that it was entered from.
internal type Flood { internal reached: Bitboard, spans: List<Span> }

// Spreads up, down, left and right from a walkable cell.
internal simd fn Flood.new(take walkable: Bitboard, x: Int, y: Int) -> Flood {
  require walkable.has(x, y)

  pitch = walkable.pitch()
  var unseen = copy walkable, spans = List<Span>()
  origin = walkable.position(x, y)
  spans.push(take_span(edit unseen.words, origin, origin))

  // The list of spans is also the queue of a breadth-first search.
  var next = 0
  while next < spans.size {
    span = spans[next]
    for step in [-pitch, pitch] {
      end = Int(span.end) + step
      while bits.first_set(unseen.words, Int(span.start) + step, end) is some(entry) {
        spans.push(take_span(edit unseen.words, entry, entry - step))
      }
    }

    next += 1
  }

  walkable.remove_all(unseen)
  Flood { reached: walkable, spans }
}

// Clears the run that has this cell, and returns it.
inline fn take_span(edit unseen: [u64], entry: Size, from: Size) -> Span {
  (start, end) = bits.run_around(unseen, entry)
  bits.fill(edit unseen, start, end, false)
  Span { start: u32(start), end: u32(end), entry: u32(entry), from: u32(from) }
}

// Returns the cells of one route from each door back to where the flood began. The doors all have
// to have been reached.
internal simd fn Flood.routes(self, take doors: Bitboard) -> Bitboard {
  var routes = doors
  for span in reverse @spans {
    // The cells that are marked so far are this span's doors, and its ways on to other doors.
    first = bits.first_set(routes.words, span.start, span.end) else continue
    last = bits.last_set(routes.words, first, span.end) else panic("the first cell is set")
    bits.fill(edit routes.words, min(first, span.entry), max(last, span.entry) + 1, true)
    bits.fill(edit routes.words, span.from, span.from + 1, true)
  }

  routes
}
