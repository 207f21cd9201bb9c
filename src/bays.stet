// A bay is a cell of a building's box that isn't solid, as in a notch or a courtyard. This finds
// out whether the doors in the bays can be walked to from outside the box.
//
// It floods the bays of a whole block of sites at once, with a bit for each site at each bay.
import arrays

import ./footprint { Shape }
import ./geometry { Cell, Rect }
import ./grid { Block, Probe, is_clear, lanes }
import ./hazards { Hazards }

// With more bays than this, or after this many sweeps, the exact check is quicker.
const most_bays = 4096
const most_sweeps = 8

// A number for each cell that the flood keeps. It's 0 for all the others, and then come the mouths
// and the bays.
type Node = u16

// `parents` has up to two of the neighbors that come before it.
data Bay { probe: Probe, parents: [Node; 2], neighbors: [Node; 4] }

// A mouth is a cell outside the box that's next to a bay. The bays are in order of their distance
// from one.
internal type Bays { mouths: List<Probe>, bays: List<Bay> }

// Returns none if there are too many.
internal fn Bays.new(shape: Shape, box: Rect, count: Int, pitch: Size) -> Bays? {
  if count > most_bays { return none }

  around = box.grown(1)
  var is_bay = List.filled(around.size(), false), unseen = List<Cell>()
  for y in box.top..box.bottom {
    is_bay[place(around, box.left, y)..][..box.width()].fill(true)
  }

  for tile in shape.tiles {
    if tile.role is :solid { is_bay[place(around, tile.x, tile.y)] = false }
  }

  for y in box.top..box.bottom {
    for x in box.left..box.right {
      if is_bay[place(around, x, y)] { unseen.push(Cell { x, y }) }
    }
  }

  var order = Order { around, cells: [], nodes: List.filled(is_bay.size, Node(0)) }
  for bay in unseen {
    for cell in beside(bay) {
      if not box.has(cell) { order.add(cell) }
    }
  }

  mouth_count = order.cells.size
  var next = 0
  while next < order.cells.size {
    for cell in beside(order.cells[next]) {
      if box.has(cell) and is_bay[place(around, cell.x, cell.y)] { order.add(cell) }
    }

    next += 1
  }

  for bay in unseen { order.add(bay) }  // What's left is in a closed courtyard.
  Bays {
    mouths: order.cells[..mouth_count].map(cell => Probe.new(cell.x, cell.y, pitch)),
    bays: order.cells[mouth_count..].map(cell => order.bay(cell, pitch)),
  }
}

fn place(rect: Rect, x: Int, y: Int) -> Int { (y - rect.top) * rect.width() + x - rect.left }

fn beside(cell: Cell) -> [Cell; 4] {
  [
    Cell { ..cell, x: cell.x - 1 },
    Cell { ..cell, x: cell.x + 1 },
    Cell { ..cell, y: cell.y - 1 },
    Cell { ..cell, y: cell.y + 1 },
  ]
}

// Numbers cells in the order that they're first added.
type Order { around: Rect, cells: List<Cell>, nodes: List<Node> }

fn Order.node(self, cell: Cell) -> Node { @nodes[place(@around, cell.x, cell.y)] }

fn Order.add(edit self, cell: Cell) {
  if @node(cell) != 0 { return }
  @cells.push(cell)
  @nodes[place(@around, cell.x, cell.y)] = Node(@cells.size)
}

fn Order.bay(self, cell: Cell, pitch: Size) -> Bay {
  neighbors = arrays.map(beside(cell), neighbor => @node(neighbor))
  var parents = [Node(0); 2], found = 0
  for node in neighbors {
    if 0 < node < @node(cell) and found < 2 {
      parents[found] = node
      found += 1
    }
  }

  Bay { probe: Probe.new(cell.x, cell.y, pitch), parents, neighbors }
}

// Scratch space. For each node, it has the sites at which the flood has got there, and for each bay
// those at which it may.
internal type BayFlood { wet: List<Block> = [], walkable: List<Block> = [] }

internal fn BayFlood.new() -> BayFlood { BayFlood {} }

// The sites at which some endpoint in a bay wasn't reached. At a `shut_in` site it has no way out
// of the box, and at a `doubtful` one it may have.
internal data Stranded { shut_in: Block, doubtful: Block }

// Tests some of the sites of the block at `index`.
internal inline fn BayFlood.run(
  edit self,
  bays: Bays,
  hazards: Hazards,
  index: Int,
  sites: Block,
) -> Stranded {
  first = 1 + bays.mouths.size
  @wet.grow_to(first + bays.bays.size, [u64(0); lanes])
  @walkable.grow_to(bays.bays.size, [u64(0); lanes])

  // A cupped mouth may be cut off along with the bay, so the flood can't start there.
  var has_cupped_mouth = [u64(0); lanes]
  for at, mouth in bays.mouths {
    (reached, cupped) = (hazards.reached.block(index, mouth), hazards.cupped.block(index, mouth))
    var wet = [u64(0); lanes]
    for lane in 0..lanes {
      wet[lane] = reached[lane] & ~cupped[lane]
      has_cupped_mouth[lane] |= reached[lane] & cupped[lane]
    }

    @wet[1 + at] = wet
  }

  // The first sweep only goes inward, which is enough at most sites.
  var dry = [u64(0); lanes]
  for at, bay in bays.bays {
    reached = hazards.reached.block(index, bay.probe)
    doors = hazards.endpoints.block(index, bay.probe)
    (a, b) = (@wet[bay.parents[0]], @wet[bay.parents[1]])
    var wet = [u64(0); lanes]
    for lane in 0..lanes {
      wet[lane] = reached[lane] & (a[lane] | b[lane])
      dry[lane] |= doors[lane] & ~wet[lane]
    }

    @walkable[at] = reached
    @wet[first + at] = wet
  }

  for lane in 0..lanes { dry[lane] &= sites[lane] }
  var spreading = copy dry
  for sweep in 1..most_sweeps {
    if is_clear(spreading) { break }
    spreading = @sweep(bays, sweep % 2 == 0)
    var still_dry = [u64(0); lanes]
    for at, bay in bays.bays {
      (doors, wet) = (hazards.endpoints.block(index, bay.probe), @wet[first + at])
      for lane in 0..lanes { still_dry[lane] |= doors[lane] & ~wet[lane] }
    }

    for lane in 0..lanes {
      dry[lane] &= still_dry[lane]
      spreading[lane] &= dry[lane]
    }
  }

  var shut_in = [u64(0); lanes], doubtful = [u64(0); lanes]
  for lane in 0..lanes {
    doubtful[lane] = dry[lane] & (spreading[lane] | has_cupped_mouth[lane])
    shut_in[lane] = dry[lane] & ~doubtful[lane]
  }

  Stranded { shut_in, doubtful }
}

// Spreads to each bay in turn from all its neighbors. Returns the sites at which it got further.
inline fn BayFlood.sweep(edit self, bays: Bays, is_inward: Bool) -> Block {
  (first, count) = (1 + bays.mouths.size, bays.bays.size)
  var gained = [u64(0); lanes]
  for turn in 0..count {
    at = if is_inward { turn } else { count - 1 - turn }
    sides = bays.bays[at].neighbors
    (a, b, c, d) = (@wet[sides[0]], @wet[sides[1]], @wet[sides[2]], @wet[sides[3]])
    walkable = @walkable[at]
    var wet = @wet[first + at]
    for lane in 0..lanes {
      more = walkable[lane] & (a[lane] | b[lane] | c[lane] | d[lane]) & ~wet[lane]
      gained[lane] |= more
      wet[lane] |= more
    }

    @wet[first + at] = wet
  }

  gained
}
