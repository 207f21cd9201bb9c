// The ring is the loop of cells just outside the box around a building. If its open cells form one
// unbroken stretch, then any walk through the box can follow the ring instead.
import ./geometry { Rect }
import ./grid { Block, Grid, Probe, lanes }

// `cells` goes once around the ring.
internal type Ring { cells: List<Probe> }

internal fn Ring.around(box: Rect, pitch: Size) -> Ring {
  var cells = List<Probe>()
  for x in box.left - 1..box.right { cells.push(Probe.new(x, box.top - 1, pitch)) }
  for y in box.top - 1..box.bottom { cells.push(Probe.new(box.right, y, pitch)) }
  for x in reverse box.left..box.right + 1 { cells.push(Probe.new(x, box.bottom, pitch)) }
  for y in reverse box.top..box.bottom + 1 { cells.push(Probe.new(box.left - 1, y, pitch)) }
  Ring { cells }
}

// Tests the block of sites at `index`. A site's bit is set if the ring there has more than one
// stretch of open cells.
internal inline fn Ring.broken(self, open: Grid, index: Int) -> Block {
  var previous = open.block(index, @cells[@cells.size - 1])
  var once = [u64(0); lanes], twice = [u64(0); lanes]
  for cell in @cells {
    here = open.block(index, cell)
    for lane in 0..lanes {
      stretch_begins = here[lane] & ~previous[lane]
      twice[lane] |= once[lane] & stretch_begins
      once[lane] |= stretch_begins
    }

    previous = here
  }

  twice
}
