// The ring is the loop of cells just outside the box around a building. If its open cells form one
// unbroken stretch, then any walk through the box can follow the ring instead.
import ./bits
import ./geometry { Area }

// The number of words that are tested side by side.
internal const lanes = 8

// `cells` goes once around the ring, and has each cell's distance from the site in a bitboard.
internal type Ring { internal readonly box: Area, cells: List<Int> }

// Returns none for an empty shape.
internal fn Ring.around(shape: [Area], pitch: Size) -> Ring? {
  first = try shape.first()
  var left = first.x, right = first.x, top = first.y, bottom = first.y
  for area in shape {
    (left, right) = (min(left, area.x), max(right, area.x + area.width))
    (top, bottom) = (min(top, area.y), max(bottom, area.y + area.height))
  }

  var cells = List<Int>()
  for x in left - 1..right { cells.push((top - 1) * pitch + x) }
  for y in top - 1..bottom { cells.push(y * pitch + right) }
  for x in reverse left..right + 1 { cells.push(bottom * pitch + x) }
  for y in reverse top..bottom + 1 { cells.push(y * pitch + left - 1) }
  Ring { box: Area { x: left, y: top, width: right - left, height: bottom - top }, cells }
}

// Tests the sites of `lanes` words, from word `index` on. A site's bit is set if the ring there has
// more than one stretch of open cells.
internal inline fn Ring.broken(self, open: [u64], index: Size) -> [u64; lanes] {
  var previous = words_at(open, index * 64 + @cells[@cells.size - 1])
  var once = [u64(0); lanes], twice = [u64(0); lanes]
  for cell in @cells {
    here = words_at(open, index * 64 + cell)
    for lane in 0..lanes {
      stretch_begins = here[lane] & ~previous[lane]
      twice[lane] |= once[lane] & stretch_begins
      once[lane] |= stretch_begins
    }

    previous = here
  }

  twice
}

inline fn words_at(open: [u64], at: Size) -> [u64; lanes] {
  words = open[at >> 6..][..lanes + 1]
  var out = [u64(0); lanes]
  for lane in 0..lanes {
    out[lane] = bits.window(words[lane], words[lane + 1], at & 63)
  }

  out
}
