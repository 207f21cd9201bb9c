// What the searches and the judges need to know about a building at one block of sites.
import ./block { Block, clear_block, lanes }
import ./geometry { Rect }
import ./hazards { Hazards }
import ./mass { Mass }
import ./town { Town }

// The block starts at (x, y). `pinched` has its sites with a broken ring.
internal data Scene {
  town: read Town,
  hazards: read Hazards,
  mass: read Mass,
  x: Int,
  y: Int,
  pinched: Block,
}

// Returns the sites at which a part of the footprint has the square. What's shut in there may still
// be reached from it, so a flood that comes in from outside that part proves nothing.
internal inline fn Scene.with_square_in(self, part: Rect) -> Block {
  around = @hazards.square.rect().sites_touching(part)
  var sites = clear_block()
  if around.within(Rect.at(@x, @y, 64, lanes)).is_empty() { return sites }
  for row in 0..lanes { sites[row] = around.bits_at(@x, @y + row) }
  sites
}
