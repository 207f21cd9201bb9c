// Finds where a town has changed, and which sites that can matter to.
//
// Closing one bridge can make another vital, however far off it is. But suppose that the cells
// around a change are joined, within some window, by cells that could be reached both before and
// after. Then any walk through the change can go around it within the window instead. And if a door
// came or went, suppose that they're also joined there to one that stayed, or to the square. Then a
// building that's outside the window cuts a door off after the change just if it did before.
import ./bitboard { Bitboard }
import ./bits
import ./costs { Budget, OverBudget }
import ./geometry { Rect, Strip, is_in_any }
import ./grid { Grid }
import ./town { Layer, Town }

// `cells` has the cells that changed. `window` covers those, and is none if people's paths and the
// doors that they lead to are as they were there.
internal data Change { cells: Rect, window: Rect? }

// The sites that touch this have to be screened again.
internal fn Change.stale(self) -> Rect { @window else @cells }

// Returns rectangles that have every cell at which two towns of one size differ, in a layer or in
// whether it can be reached. There's a row between any two of them.
internal fn changed_cells(before: Town, after: Town) -> List<Rect> {
  proved require before.width == after.width and before.height == after.height
  claim every layer: Layer, x: Int, y: Int {
    if before.holds(layer, x, y) != after.holds(layer, x, y) { is_in_any(result, x, y) }
  }

  var found = List<Rect>()
  for at, layer in Layer.all {
    invariant every done: Layer, x: Int, y: Int {
      if Int(done) < at and before.holds(done, x, y) != after.holds(done, x, y) {
        is_in_any(found, x, y)
      }
    }

    after.layer(layer).find_differences(before.layer(layer), edit found)
  }

  after.reached.find_differences(before.reached, edit found)
  found.sort_by(cells => cells.top)
  merge_rows(found)
}

// Joins those that have no row between them. They have to be in order from the top.
inline fn merge_rows(rects: [Rect]) -> List<Rect> {
  claim every x: Int, y: Int {
    if is_in_any(rects, x, y) { is_in_any(result, x, y) }
  }

  var merged = List<Rect>()
  for cells in rects {
    if merged.last() is some(last) and cells.top <= last.bottom {
      merged[merged.size - 1] = last.joined(cells)
    } else {
      merged.push(cells)
    }
  }

  merged
}

// The towns have to have the same square, and `cells` has to be one of their `changed_cells`. It
// pays for each window before it floods it.
internal simd fn Change.new(before: Town, after: Town, cells: Rect, edit budget: Budget) -> Change
    fails OverBudget {
  claim if succeeds { result.cells == cells }

  map = after.rect()
  rim = Rim.new(before, after, cells.grown(1).within(map))
  if rim.cells.is_empty() { return Change { cells, window: none } }

  var margin = 1
  loop {
    window = cells.grown(margin).within(map)
    if window == map { return Change { cells, window } }
    budget.spend(costs.of_runs(runs_in(after.reached, window)))
    if rim.is_joined(before, after, window) { return Change { cells, window } }
    margin += margin / 2 + 1
  }
}

// Counts the runs of set cells in each word of a rectangle.
inline fn runs_in(board: Bitboard, rect: Rect) -> Int {
  var runs = 0
  board.each_strip(rect, (_, _, cells) => { runs += bits.count_runs(cells) })
  runs
}

// The cells that can be reached in both towns, and either have a door in just one or are beside a
// cell that can be reached in just one.
type Rim { cells: List<Strip>, have_doors_changed: Bool }

inline fn Rim.new(before: Town, after: Town, around: Rect) -> Rim {
  var changed = Grid.of(before.reached, around)
  changed.combine(after.reached, :mismatch)
  var rim = Rim { cells: [], have_doors_changed: false }
  after.reached.each_strip(around, (x, y, reached) => {
    index = changed.index(x, y)
    was_reached = reached ^ changed.words[index]
    doors = (before.layer(:door).bits_at(x, y) & was_reached)
      ^ (after.layer(:door).bits_at(x, y) & reached)
    cells = (changed.neighbors(x, y) | doors) & reached & was_reached
    if doors != 0 { rim.have_doors_changed = true }
    if cells != 0 { rim.cells.push(Strip.at(x, y, cells)) }
  })

  rim
}

inline fn Rim.is_joined(self, before: Town, after: Town, window: Rect) -> Bool {
  var unseen = Grid.of(before.reached, window), pending = List<Strip>(), joined = List<Strip>()
  unseen.combine(after.reached, :intersection)

  first = @cells[0].bounds()
  region = unseen.anywhere()
  unseen.flood_from(first.left, first.top, edit pending, edit joined, @have_doors_changed, region)
  is_anchored = not @have_doors_changed
    or joined.any(strip => (strip.bits & lasting_endpoints(before, after, strip)) != 0)
  is_anchored and @cells.all(strip => (strip.bits & unseen.bits_at(strip.x, strip.y)) == 0)
}

inline fn lasting_endpoints(before: Town, after: Town, strip: Strip) -> u64 {
  (x, y) = (Int(strip.x), Int(strip.y))
  (before.layer(:door).bits_at(x, y) & after.layer(:door).bits_at(x, y))
    | after.square.rect().bits_at(x, y)
}
