// An island is a wall that doesn't touch the outside of the map, such as a tree or a pond. Most
// can't help a building's box to cut anything off, and the ring test does better without them.
//
// A box that cuts a door off closes a loop with a single wall, around that door or the square. From
// a cell outside the box, at least three of the four straight lines miss the box, so if the loop
// goes around that cell, they all hit the wall. The cell is then within the wall's bounds. So an
// island with no door and no square within its bounds is harmless.
import ./bitboard { Bitboard }
import ./bits
import ./walls { Walls, outside }

data Run { start: u32, end: u32, wall: u32 }

// These are exclusive at the right and the bottom.
data Bounds { left: u16, right: u16, top: u16, bottom: u16 }

// Returns the cells that can be reached, together with those of the harmless islands.
internal simd fn open_up(reached: Bitboard, walls: Walls, endpoints: Bitboard) -> Bitboard {
  var runs = List<Run>(), bounds = List<Bounds?>.filled(walls.fence_count(), none)
  for y in 0..reached.height {
    row = reached.position(0, y)
    for index in reached.row_start(y)..reached.row_start(y + 1) {
      bits.each_set(index, bits.gap_starts(reached.words, index), start => {
        wall = walls.wall_at(start)
        if wall == outside { return }
        end = bits.first_set(reached.words, start, row + reached.width)
          else panic("an island ends within its row")

        runs.push(Run { start: u32(start), end: u32(end), wall })
        here = Bounds {
          left: u16(start - row),
          right: u16(end - row),
          top: u16(y),
          bottom: u16(y + 1),
        }

        bounds[wall] = if bounds[wall] is some(earlier) {
          earlier.stretched_down_to(here)
        } else {
          here
        }
      })
    }
  }

  is_harmless = bounds.map(island => island is some(known) and not known.has_any(endpoints))
  var open = copy reached
  for run in runs {
    if is_harmless[run.wall] { bits.fill(edit open.words, run.start, run.end, true) }
  }

  open
}

inline fn Bounds.stretched_down_to(self, run: Bounds) -> Bounds {
  Bounds {
    left: min(@left, run.left),
    right: max(@right, run.right),
    top: @top,
    bottom: run.bottom,
  }
}

inline fn Bounds.has_any(self, board: Bitboard) -> Bool {
  for y in Int(@top)..Int(@bottom) {
    (start, end) = (board.position(@left, y), board.position(@right, y))
    if bits.first_set(board.words, start, end) is not none { return true }
  }

  false
}
