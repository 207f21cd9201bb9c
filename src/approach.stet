// Finds out in bulk whether people could get from a doorway to open ground, where only a trap
// (hazards.stet) can help the building to cut them off. That's any cell outside the box around the
// building, if no island cups it or if people can walk around the box.
//
// It works on a block of sites at once, with a bit for each. At most of them, the shortest way out
// of the box is clear. At the rest, a flood starts on that way, and takes in one more layer of
// cells around it in each pass.
import ./block { Block, both, clear_block, either, full_block, is_clear, without }
import ./costs { Cost }
import ./footprint { Footprint }
import ./forest { Forest, Link }
import ./geometry { Cell, Rect }
import ./grid { Grid }
import ./hazards { Hazards }
import ./ring { broken_rings }

const layer_count = 6

// No way out is looked for in a box with more cells than this, so the flood stays by the doorway.
const largest_box = 1 << 20

const no_way_out = Int.max_value()

// The box around a footprint's barriers. For each of its cells in reading order, `distances` has
// the number of steps to leave it, and `bays` has a link to the first cell that it's joined to
// there.
internal type Yard {
  internal readonly box: Rect,
  barriers: Set<Cell>,
  distances: List<Int> = [],
  bays: List<Link> = [],
  gates: List<Gate> = [],
}

// A step out of the box.
data Gate { inside: Cell, outside: Cell }

// A shape with no barriers has an empty box.
internal fn Yard.new(shape: Footprint) -> Yard {
  barriers = shape.tiles.filter(tile => tile.role.is_barrier()).map(tile => tile.cell())
  var yard = Yard { box: shape.barrier_box(), barriers: Set.of(barriers) }
  if yard.box.size() <= largest_box { yard.measure() }
  yard
}

fn Yard.measure(edit self) {
  @distances = List.filled(@box.size(), no_way_out)
  var queue = Deque<Cell>(), bays = Forest.new()
  bays.reset(@box.size())
  for edge in @box.grown(1).edges() {
    for y in edge.top..edge.bottom {
      for x in edge.left..edge.right { queue.push_back(Cell { x, y }) }
    }
  }

  while queue.pop_front() is some(cell) {
    for next in beside(cell) {
      if not @box.has(next) or @barriers.has(next) { continue }
      if @box.has(cell) {
        _ = bays.join(u32(@index(cell)), u32(@index(next)), 0)
      } else {
        @gates.push(Gate { inside: next, outside: cell })
      }

      if @distance(next) != no_way_out { continue }
      @distances[@index(next)] = @distance(cell) + 1
      queue.push_back(next)
    }
  }

  @bays = bays.flatten()
}

fn Yard.index(self, cell: Cell) -> Size { (cell.y - @box.top) * @box.width() + cell.x - @box.left }

// The number of steps to leave the box from a cell, or 0 if the box is too large to measure.
internal fn Yard.distance(self, cell: Cell) -> Int {
  if @box.has(cell) and not @distances.is_empty() { @distances[@index(cell)] } else { 0 }
}

// Lists the cells of a shortest way out of the box, or none if the building shuts the first one in.
fn Yard.way_out(self, from: Cell) -> List<Cell> {
  if @distances.is_empty() { return [from] }
  if @distance(from) == no_way_out { return [] }

  var way: List<Cell> = [from], cell = from
  while @box.has(cell) {
    cell = beside(cell).min_by(next => @distance(next)) else panic("a cell has four neighbors")
    way.push(cell)
  }

  way
}

// Lists the gates that a cell in the box leads to. None are known for one outside it.
fn Yard.gates_of(self, cell: Cell) -> List<Gate> {
  if @bays.is_empty() or not @box.has(cell) { return [] }
  @gates.filter(gate => @bays[@index(gate.inside)].parent == @bays[@index(cell)].parent)
}

fn beside(cell: Cell) -> [Cell; 4] {
  Cell { x, y } = cell
  [Cell { x, y: y - 1 }, Cell { x: x - 1, y }, Cell { x: x + 1, y }, Cell { x, y: y + 1 }]
}

// A cell that the flood may take. A neighbor that it may not has a number past the last step's.
data Step { cell: Cell, neighbors: [Size; 4], is_outside: Bool }

// The first step is the doorway, and each pass takes the steps up to one of the `ends`. Those
// before the first are the way out. If there are `gates`, any way out is by one of them. `bounds`
// has all the steps, and the box.
internal type Approach {
  box: Rect,
  steps: List<Step>,
  ends: List<Size>,
  gates: List<Gate>,
  internal readonly bounds: Rect,
}

internal fn Approach.new(yard: Yard, doorway: Cell) -> Approach {
  var cells = yard.way_out(doorway), ends: List<Size> = [cells.size], numbers = Map<Cell, Size>()
  for number, cell in cells { numbers[cell] = number }
  var done = 0
  for _ in 0..layer_count {
    for at in replace(edit done, cells.size)..done {
      for next in beside(cells[at]) {
        if numbers.has(next) or yard.barriers.has(next) { continue }
        numbers[next] = cells.size
        cells.push(next)
      }
    }

    ends.push(cells.size)
  }

  steps = cells.map(cell => {
    var neighbors: [Size; 4] = [0; 4]
    for side, next in beside(cell) { neighbors[side] = numbers.get(next) else cells.size }
    Step { cell, neighbors, is_outside: not yard.box.has(cell) }
  })

  var bounds = yard.box
  for cell in cells { bounds = bounds.joined(cell.rect()) }
  Approach { box: yard.box, steps, ends, gates: yard.gates_of(doorway), bounds }
}

internal fn Approach.way_length(self) -> Size { @ends[0] }

// Roughly its size in memory, in strips.
internal fn Approach.weight(self) -> Int { 4 * @steps.size + 2 * @gates.size }

// The sites where the flood got to open ground, and those where it was still going. At the rest,
// the doorway is shut in, though the square may be with it. `cost` is that of the flood.
internal data Outcome { escaped: Block, doubtful: Block, cost: Cost = 0 }

// Scratch space. For each step, it has the sites where the flood may go, where it would then be on
// open ground, and where it has gone. `wet` ends with a clear block.
internal type ApproachFlood {
  ground: List<Block> = [],
  exits: List<Block> = [],
  wet: List<Block> = [],
}

internal fn ApproachFlood.new() -> ApproachFlood { ApproachFlood {} }

// Tries some sites of the block from (x, y), at which the doorway can be reached now.
internal inline fn ApproachFlood.run(
  edit self,
  approach: Approach,
  hazards: Hazards,
  x: Int,
  y: Int,
  sites: Block,
) -> Outcome {
  way = approach.steps[..approach.ends[0]]
  exit = way.last() else return Outcome { escaped: clear_block(), doubtful: clear_block() }
  var escaped = if exit.is_outside { sites } else { clear_block() }
  for step in way[1..] {
    escaped = both(escaped, block_of(hazards.reached, step.cell, x, y))
  }

  cupped = both(escaped, block_of(hazards.cupped, exit.cell, x, y))
  if is_clear(cupped) and is_clear(without(sites, escaped)) {
    return Outcome { escaped, doubtful: clear_block() }
  }

  rest = approach.with_open_gate(hazards, x, y, without(sites, escaped))
  broken = if is_clear(cupped) {
    full_block()
  } else {
    broken_rings(hazards.reached, approach.box, x, y)
  }

  escaped = without(escaped, both(cupped, broken))
  pending = either(rest, both(cupped, broken))
  if is_clear(pending) { return Outcome { escaped, doubtful: clear_block() } }
  outcome = @flood(approach, hazards, x, y, pending, broken)
  Outcome { ..outcome, escaped: either(escaped, outcome.escaped) }
}

// Leaves out the sites where no gate can be walked through. A flood would have to fill the whole
// courtyard to find that out.
inline fn Approach.with_open_gate(self, hazards: Hazards, x: Int, y: Int, sites: Block) -> Block {
  if @gates.is_empty() { return sites }
  var shut = sites
  for gate in @gates {
    if is_clear(shut) { break }
    shut = without(
      shut,
      both(
        block_of(hazards.reached, gate.inside, x, y),
        block_of(hazards.reached, gate.outside, x, y),
      ),
    )
  }

  without(sites, shut)
}

inline fn block_of(grid: Grid, cell: Cell, x: Int, y: Int) -> Block {
  grid.block_near(x + cell.x, y + cell.y)
}

// `broken` has the sites where people may not be able to walk around the box.
inline fn ApproachFlood.flood(
  edit self,
  approach: Approach,
  hazards: Hazards,
  x: Int,
  y: Int,
  sites: Block,
  broken: Block,
) -> Outcome {
  var outcome = Outcome { escaped: clear_block(), doubtful: clear_block() }, spreading = sites
  @ground.clear()
  @exits.clear()
  @wet.clear()
  @wet.push(sites)
  for end in approach.ends {
    for step in approach.steps[@ground.size..end] {
      @ground.push(block_of(hazards.reached, step.cell, x, y))
      @exits.push(
        if step.is_outside {
          without(full_block(), both(block_of(hazards.cupped, step.cell, x, y), broken))
        } else {
          clear_block()
        }
      )
      @wet.push(clear_block())
    }

    for at, step in approach.steps[..end] {
      var near = clear_block()
      for neighbor in step.neighbors { near = either(near, @wet[min(neighbor, end)]) }
      fresh = without(both(near, @ground[at]), @wet[at])
      @wet[at] = either(@wet[at], fresh)
      spreading = either(spreading, fresh)
      outcome.escaped = either(outcome.escaped, both(fresh, @exits[at]))
    }

    outcome.cost += costs.of_approach(end)

    // A flood that a new layer has added nothing to has nowhere left to go.
    outcome.doubtful = without(spreading, outcome.escaped)
    if is_clear(outcome.doubtful) { break }
    spreading = clear_block()
  }

  outcome
}
