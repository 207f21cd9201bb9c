// Finds out in bulk whether people could get from a doorway to open ground, which is a cell that's
// outside the box around the building and that no island cups (hazards.stet). Only a trap can help
// the building to cut such a cell off.
//
// It floods from the doorway at a block of sites at once, with a bit for each. The flood starts on
// the shortest way out of the box, and takes in one more ring of cells around that in each pass.
import arrays

import ./footprint { Footprint }
import ./geometry { Cell, Rect }
import ./grid { Block, is_clear, lanes }
import ./hazards { Hazards }

const ring_count = 6

const clear: Block = [u64(0); lanes]

// No way out is looked for in a box with more cells than this, so the flood stays by the doorway.
const largest_box = 1 << 20

const no_way_out = Int.max_value()

// The box around a footprint's solid cells. For each of its cells in reading order, `distances` has
// the number of steps to leave it.
internal type Yard { box: Rect, solids: Set<Cell>, distances: List<Int> = [] }

// A shape with no solid cells has an empty box.
internal fn Yard.new(shape: Footprint) -> Yard {
  solids =
    shape.tiles.filter(tile => tile.role is :solid).map(tile => Cell { x: tile.x, y: tile.y })
  var yard = Yard { box: bounds_of(solids), solids: Set.of(solids) }
  if yard.box.size() <= largest_box { yard.measure() }
  yard
}

fn Yard.measure(edit self) {
  @distances = List.filled(@box.size(), no_way_out)
  var queue = Deque<Cell>()
  for edge in @box.grown(1).edges() {
    for y in edge.top..edge.bottom {
      for x in edge.left..edge.right { queue.push_back(Cell { x, y }) }
    }
  }

  while queue.pop_front() is some(cell) {
    for next in beside(cell) {
      if @distance(next) != no_way_out or @solids.has(next) { continue }
      @distances[@index(next)] = @distance(cell) + 1
      queue.push_back(next)
    }
  }
}

fn Yard.index(self, cell: Cell) -> Size { (cell.y - @box.top) * @box.width() + cell.x - @box.left }

fn Yard.distance(self, cell: Cell) -> Int {
  if @box.has(cell) { @distances[@index(cell)] } else { 0 }
}

// Lists the cells of a shortest way out of the box, or none if the building shuts the first one in.
fn Yard.way_out(self, from: Cell) -> List<Cell> {
  if @distances.is_empty() { return [from] }
  if @distance(from) == no_way_out { return [] }

  var way: List<Cell> = [from], cell = from
  while @box.has(cell) {
    cell = beside(cell).min_by(next => @distance(next)) else panic("a cell has four neighbors")
    way.push(cell)
  }

  way
}

fn beside(cell: Cell) -> [Cell; 4] {
  arrays.map([(0, -1), (-1, 0), (1, 0), (0, 1)], ((x, y)) => Cell { x: cell.x + x, y: cell.y + y })
}

fn bounds_of(cells: [Cell]) -> Rect {
  first = cells.first() else return Rect.at(0, 0, 0, 0)
  var bounds = Rect.at(first.x, first.y, 1, 1)
  for cell in cells { bounds = bounds.joined(Rect.at(cell.x, cell.y, 1, 1)) }
  bounds
}

// A cell that the flood may take. A neighbor that it may not has a number past the last step's.
data Step { cell: Cell, neighbors: [Size; 4], is_outside: Bool }

// The first step is the doorway, and each pass takes the steps up to one of the `ends`. `bounds`
// has all of them, and the box.
internal type Approach { steps: List<Step>, ends: List<Size>, internal readonly bounds: Rect }

internal fn Approach.new(yard: Yard, doorway: Cell) -> Approach {
  var cells = yard.way_out(doorway), ends: List<Size> = [cells.size], numbers = Map<Cell, Size>()
  for number, cell in cells { numbers[cell] = number }
  var done = 0
  for _ in 0..ring_count {
    for at in replace(edit done, cells.size)..done {
      for next in beside(cells[at]) {
        if numbers.has(next) or yard.solids.has(next) { continue }
        numbers[next] = cells.size
        cells.push(next)
      }
    }

    ends.push(cells.size)
  }

  steps = cells.map(cell => Step {
    cell,
    neighbors: arrays.map(beside(cell), next => numbers.get(next) else cells.size),
    is_outside: not yard.box.has(cell),
  })

  Approach { steps, ends, bounds: yard.box.joined(bounds_of(cells)) }
}

// Roughly its size in memory, in strips.
internal fn Approach.weight(self) -> Int { 4 * @steps.size }

// The sites where the flood got to open ground, and those where it was still going. At the rest,
// the doorway is shut in, though the square may be with it.
internal data Outcome { escaped: Block, doubtful: Block }

// Scratch space. For each step, it has the sites where the flood may go, where it would then be on
// open ground, and where it has gone. `wet` ends with a clear block.
internal type ApproachFlood {
  ground: List<Block> = [],
  exits: List<Block> = [],
  wet: List<Block> = [],
}

internal fn ApproachFlood.new() -> ApproachFlood { ApproachFlood {} }

// Floods at some sites of the block from (x, y), at which the doorway can be reached now.
internal inline fn ApproachFlood.run(
  edit self,
  approach: Approach,
  hazards: Hazards,
  x: Int,
  y: Int,
  sites: Block,
) -> Outcome {
  var outcome = Outcome { escaped: clear, doubtful: clear }, spreading = sites
  if approach.steps.is_empty() { return outcome }

  @ground.clear()
  @exits.clear()
  @wet.clear()
  @wet.push(sites)
  for end in approach.ends {
    for step in approach.steps[@ground.size..end] {
      (left, top) = (x + step.cell.x, y + step.cell.y)
      var exits = clear
      if step.is_outside {
        cupped = hazards.cupped.block_near(left, top)
        for lane in 0..lanes { exits[lane] = ~cupped[lane] }
      }

      @ground.push(hazards.reached.block_near(left, top))
      @exits.push(exits)
      @wet.push(clear)
    }

    for at, step in approach.steps[..end] {
      var near = clear, wet = @wet[at]
      for neighbor in step.neighbors {
        theirs = @wet[min(neighbor, end)]
        for lane in 0..lanes { near[lane] |= theirs[lane] }
      }

      (ground, exits) = (@ground[at], @exits[at])
      for lane in 0..lanes {
        spreading[lane] |= near[lane] & ground[lane] & ~wet[lane]
        wet[lane] |= near[lane] & ground[lane]
        outcome.escaped[lane] |= wet[lane] & exits[lane]
      }

      @wet[at] = wet
    }

    // A flood that a new ring has added nothing to has nowhere left to go.
    for lane in 0..lanes {
      outcome.doubtful[lane] = spreading[lane] & ~outcome.escaped[lane]
    }

    if is_clear(outcome.doubtful) { break }
    spreading = clear
  }

  outcome
}
