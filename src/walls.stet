// Decides whether a building would cut a door off, by the walls in a window around it.
//
// A building cuts a door off exactly when it closes a loop of wall (hazards.stet) that has the door
// on one side and the square on the other.
//
// To tell which loops do, each reachable door sends a ray to the right, on along the window's
// string of bits, and the square sends one that counts as minus all of them. A loop's tally is the
// rays that it crosses going down, less those that it crosses going up. But for its sign, that's
// the number of doors on the side away from the square. There are about 2^30 at most, so a tally
// that's kept modulo 2^32 is zero only if there are none.
//
// Loops run along the lines between cells. A *fence* is an unbroken horizontal line along the tops
// and bottoms of blocked cells, and crosses no ray. A *post* goes down the left side of a run of
// blocked cells, from one fence to another. A window's fences are joined once, which gives each its
// wall and its tally within that wall. A building then brings a few fences and posts of its own,
// and cuts a door off exactly when joining them to those that they touch gives a contradiction.
//
// A wall that reaches the window's edge is *loose*. Two loose walls may be one, so a building that
// touches two may need a larger window.
//
// The building's own doorways are somewhere else at each site, so no tally that's worked out ahead
// can count them. For one of those, only it and the square send a ray, to the end of its row, and a
// loop is between them if it crosses an odd number. A tour of the wall (tour.stet) gives that
// tally.
import ./bits
import ./costs { Budget, Cost }
import ./footprint { Footprint }
import ./forest { Forest, Link }
import ./geometry { Cell, Rect }
import ./grid { Grid }
import ./hazards { Hazards }
import ./plan { runs_of }
import ./ranks { Ranks }
import ./tour { Edge, Tour }

const first_margin = 8
const margin_growth = 3

// A corner of the grid has the position of the cell that's below it and to its right.
data Fence { y: u16, first: u16, last: u16 }

data Post { x: u16, y: u16, above: u32, below: u32 }

// The fences and posts of a footprint's barriers, and the box around them.
internal type Outline {
  box: Rect,
  internal readonly is_one_piece: Bool,
  internal readonly judging_cost: Cost,
  fences: List<Fence>,
  posts: List<Post>,
}

internal fn Outline.new(shape: Footprint, box: Rect) -> Outline {
  runs = runs_of(shape.tiles, tile => tile.role.is_barrier())
  sides = runs.flat_map(run => [run.y, run.y + 1].map(y => {
    Fence { y: u16(y), first: u16(run.x), last: u16(run.x + run.width) }
  }))

  var fences = List<Fence>()
  for side in sides.sorted_by(fence => (fence.y, fence.first)) {
    if fences.last() is some(previous) and side.y == previous.y and side.first <= previous.last {
      fences[fences.size - 1].last = max(previous.last, side.last)
    } else {
      fences.push(side)
    }
  }

  posts = runs.map(run => {
    (x, y) = (u16(run.x), u16(run.y))
    above = fences.partition_point(fence => (fence.y, fence.last) < (y, x))
    below = fences.partition_point(fence => (fence.y, fence.last) < (y + 1, x))
    Post { x, y, above: u32(above), below: u32(below) }
  })

  var pieces = Forest.new()
  pieces.reset(fences.size)
  for post in posts { _ = pieces.join(post.above, post.below, 0) }
  is_one_piece = pieces.flatten().all(link => link.parent == 0)
  judging_cost = costs.of_judging(fences.size, posts.size)
  Outline { box, is_one_piece, judging_cost, fences, posts }
}

// The square counts as a door too, which changes no tally. `square` is none if it's not in the
// window, and `total` counts the whole map.
type Rays { doors: Ranks, square: Size?, total: u32 }

// Returns the tally of a post that starts at this corner.
inline fn Rays.crossed(self, corner: Size) -> u32 {
  @doors.before(corner) -% (if @square is some(square) and square < corner { @total } else { 0 })
}

// The walls within a window, whose rows lie end to end, `pitch` bits apart. `ends` has a bit at
// each fence's first corner and at its last, which numbers the fences. `links` gives each one's
// wall, which is named by its first fence, and its tally there.
type Walls {
  window: Rect,
  pitch: Size,
  blocked: List<u64>,
  rays: Rays,
  ends: Ranks,
  links: List<Link>,
  is_loose: List<Bool>,
}

// The walls are the clear cells of `open`. The window may reach one cell past the edge of the map.
simd fn Walls.new(hazards: Hazards, open: Grid, window: Rect) -> Walls {
  // There's a clear row at each end, and a clear bit after each row.
  stride = window.width() / 64 + 1
  (pitch, size) = (stride * 64, (window.height() + 2) * stride)
  var blocked = List.filled(size, u64(0)), doors = List.filled(size, u64(0))
  for column in 0..window.width().ceil_div(64) {
    (x, cells) = (window.left + column * 64, bits.between(0, window.width() - column * 64))
    ground = open.column(x, window.top, window.height())
    endpoints = hazards.endpoints.column(x, window.top, window.height())
    for row in 0..window.height() {
      index = (row + 1) * stride + column
      blocked[index] = ~ground.word(row) & cells
      doors[index] = endpoints.word(row) & cells
    }
  }

  square = (hazards.square.y - window.top + 1) * pitch + hazards.square.x - window.left
  rays = Rays {
    doors: Ranks.new(size, index => doors[index]),
    square: if window.has(hazards.square) { square } else { none },
    total: u32(hazards.endpoint_count),
  }

  var carry: u64 = 0
  ends = Ranks.new(size, index => {
    fenced = if index < stride { 0 } else { blocked[index] | blocked[index - stride] }
    fenced ^ ((fenced <<% 1) | replace(edit carry, fenced >> 63))
  })

  var forest = Forest.new()
  forest.reset(ends.total / 2)
  for index in stride..size - stride {
    bits.each_set(index, bits.run_starts(blocked, index), corner => {
      (above, below) = (ends.before(corner) / 2, ends.before(corner + pitch) / 2)
      if not forest.join(above, below, rays.crossed(corner)) {
        panic("a wall is already between the square and a door that can be reached")
      }
    })
  }

  links = forest.flatten()
  is_loose = find_loose(blocked, ends, links, window, pitch)
  Walls { window, pitch, blocked, rays, ends, links, is_loose }
}

inline fn find_loose(
  blocked: [u64],
  ends: Ranks,
  links: [Link],
  window: Rect,
  pitch: Size,
) -> List<Bool> {
  var is_loose = List.filled(links.size, false)
  for link in links[..ends.before(2 * pitch) / 2] { is_loose[link.parent] = true }
  for link in links[ends.before((window.height() + 1) * pitch) / 2..] {
    is_loose[link.parent] = true
  }

  for row in 1..=window.height() {
    for cell in [row * pitch, row * pitch + window.width() - 1] {
      if bits.has(blocked, cell) { is_loose[links[ends.before(cell) / 2].parent] = true }
    }
  }

  is_loose
}

// The posts of a window's walls, numbered in reading order, and a tour whose edges they are.
type Posts { starts: Ranks, tour: Tour }

simd fn Posts.new(walls: Walls) -> Posts {
  var edges = List<Edge>()
  starts = Ranks.new(walls.blocked.size, index => {
    corners = if index == 0 { 0 } else { bits.run_starts(walls.blocked, index) }
    bits.each_set(index, corners, corner => {
      (above, below) = (walls.ends.before(corner) / 2, walls.ends.before(corner + walls.pitch) / 2)
      edges.push(Edge { from: above, to: below })
    })

    corners
  })

  Posts { starts, tour: Tour.new(walls.links.size, edges) }
}

// One cell's ray. It crosses the posts that start at the corners in `start..end`.
data Ray { start: Size, end: Size }

// A cell that's outside the window is outside all of its loops, so its ray is empty.
inline fn Walls.ray_from(self, cell: Cell) -> Ray {
  if not @window.has(cell) { return Ray { start: 0, end: 0 } }
  row = (cell.y - @window.top + 1) * @pitch
  Ray { start: row + cell.x - @window.left + 1, end: row + @pitch }
}

inline fn Ray.crosses(self, corner: Size) -> Bool { @start <= corner < @end }

// This differs for two fences of one wall just if the way between them crosses the ray an odd
// number of times.
inline fn Posts.side(self, fence: Size, ray: Ray) -> Bool {
  @tour.side(fence, @starts.before(ray.start), @starts.before(ray.end))
}

inline fn Posts.crossed_by(self, ray: Ray) -> Int {
  @starts.before(ray.end) - @starts.before(ray.start)
}

// Two of these add up to nothing, since tallies are modulo 2^32.
inline fn odd_tally(is_odd: Bool) -> u32 { u32(Int(is_odd)) << 31 }

// Where a building first touches a wall: its own fence, and that fence's tally in the wall.
data Contact { wall: u32, fence: u32, tally: u32 }

type Verdict = harmless | cuts_off_door | unknown

// Scratch space for trying sites. A wall has been touched if its slot leads to a contact that names
// it, so the slots never have to be cleared.
type Trial { forest: Forest, contacts: List<Contact> = [], slots: List<u32> = [] }

// The window has to have the building's box at this site, and the cells around that. The
// closures give the tally of a post that starts at a corner, and that of a fence within its wall.
inline fn Trial.run(
  edit self,
  walls: Walls,
  outline: Outline,
  x: Int,
  y: Int,
  post_tally: fn(Size) -> u32,
  fence_tally: fn(Size, Link) -> u32,
) -> Verdict {
  pitch = walls.pitch
  site = (y - walls.window.top + 1) * pitch + x - walls.window.left
  @forest.reset(outline.fences.size)
  for post in outline.posts {
    // A contradiction here means that the building has closed a loop by itself.
    gain = post_tally(site + post.y * pitch + post.x)
    if not @forest.join(post.above, post.below, gain) { return :cuts_off_door }
  }

  @contacts.clear()
  @slots.grow_to(walls.links.size, 0)
  for index, fence in outline.fences {
    row = site + fence.y * pitch
    first = walls.ends.before(row + fence.first) / 2
    end = (walls.ends.before(row + fence.last + 1) + 1) / 2
    for at, link in walls.links[first..end] {
      contact = Contact {
        wall: link.parent,
        fence: u32(index),
        tally: fence_tally(first + at, link),
      }

      if not @touch(contact) { return :cuts_off_door }
    }
  }

  if @contacts.count(contact => walls.is_loose[contact.wall]) < 2 { :harmless } else { :unknown }
}

// Returns false if this closes a loop that has a door on the far side.
inline fn Trial.touch(edit self, contact: Contact) -> Bool {
  if @contacts.get(@slots[contact.wall]) is some(earlier) and earlier.wall == contact.wall {
    return @forest.join(earlier.fence, contact.fence, contact.tally -% earlier.tally)
  }

  @slots[contact.wall] = u32(@contacts.size)
  @contacts.push(contact)
  true
}

// Keeps the last window, since suspects come in crowds. Its `posts` are only worked out if they're
// needed. A verdict fails with `OverBudget` if the budget can't pay for it.
internal type Judge {
  internal budget: Budget = Budget.unlimited(),
  walls: Walls? = none,
  posts: Posts? = none,
  // What the windows so far have cost, and what one of the whole map would.
  windows_cost: Cost = 0,
  whole_cost: Cost? = none,
  trial: Trial,
}

internal fn Judge.new() -> Judge { Judge { trial: Trial { forest: Forest.new() } } }

// This has to be called when the hazards change.
internal fn Judge.forget(edit self) {
  (@walls, @posts, @windows_cost, @whole_cost) = (none, none, 0, none)
}

// `open` has to be the same one of the hazards' grids each time, and its clear cells are the walls.
// The building has to be on the map at this site, with no barrier on an endpoint or the square.
internal inline fn Judge.cuts_off_door(
  edit self,
  hazards: Hazards,
  open: Grid,
  outline: Outline,
  x: Int,
  y: Int,
) -> Bool {
  @budget.spend(outline.judging_cost)
  @decide(hazards, open, outline.box.moved(x, y), false, (edit trial, walls, _) => {
    trial.run(walls, outline, x, y, corner => walls.rays.crossed(corner), (_, link) => link.gain)
  })
}

// The same, for one cell that can be reached now, and that the building doesn't cover.
internal inline fn Judge.cuts_off_cell(
  edit self,
  hazards: Hazards,
  open: Grid,
  outline: Outline,
  x: Int,
  y: Int,
  cell: Cell,
) -> Bool {
  var cost = outline.judging_cost
  is_cut_off = @decide(hazards, open, outline.box.moved(x, y), true, (edit trial, walls, known) => {
    posts = known else panic("the posts have been worked out")
    (own, square) = (walls.ray_from(cell), walls.ray_from(hazards.square))
    crossed = posts.crossed_by(own) + posts.crossed_by(square)
    trial.run(
      walls,
      outline,
      x,
      y,
      corner => odd_tally(own.crosses(corner) != square.crosses(corner)),
      (fence, _) => {
        cost += costs.of_asking_tour(crossed)
        odd_tally(posts.side(fence, own) != posts.side(fence, square))
      },
    )
  })

  @budget.spend(cost)
  is_cut_off
}

// Tries ever larger windows around a building's box, until one gives a verdict.
inline fn Judge.decide(
  edit self,
  hazards: Hazards,
  open: Grid,
  box: Rect,
  needs_posts: Bool,
  try_in: fn(edit Trial, Walls, Posts?) -> Verdict,
) -> Bool {
  var margin = first_margin
  if not (@walls is some(last) and last.window.surrounds(box)) {
    @look_at(hazards, open, box.grown(margin))
  }

  loop {
    if needs_posts and @posts is none { @find_posts() }
    walls = @walls else panic("a window has been looked at")
    verdict = try_in(edit @trial, walls, @posts)
    if verdict is not :unknown { return verdict is :cuts_off_door }
    if @sees(hazards.map.grown(1)) { panic("only one wall is loose in a window of the whole map") }

    while @sees(box.grown(margin).within(hazards.map.grown(1))) { margin *= margin_growth }
    @look_at(hazards, open, box.grown(margin))
  }
}

fn Judge.find_posts(edit self) {
  walls = @walls else panic("a window has been looked at")
  @budget.spend(costs.of_tour(walls.links.size))
  @posts = Posts.new(walls)
}

inline fn Judge.sees(self, cells: Rect) -> Bool {
  @walls is some(walls) and walls.window.covers(cells)
}

// Once the windows have cost as much as the whole map would, it takes that.
fn Judge.look_at(edit self, hazards: Hazards, open: Grid, cells: Rect) {
  whole = hazards.map.grown(1)

  // A row takes a whole number of words, with one bit to spare.
  var window = cells.widened(63 - cells.width() % 64).within(whole)
  var cost = window_cost(open, window)
  @windows_cost += cost

  // The whole map costs at least this much, so a few small windows needn't measure it.
  if @windows_cost > costs.of_runs(whole.size() / 64) {
    whole_cost = @whole_cost else window_cost(open, whole)
    @whole_cost = whole_cost
    if @windows_cost > whole_cost { (window, cost) = (whole, whole_cost) }
  }

  (@walls, @posts) = (none, none)
  @budget.spend(cost)
  @walls = Walls.new(hazards, open, window)
}

// It goes by the runs of wall as well as the area, since those may all be in one part of the map.
simd fn window_cost(open: Grid, window: Rect) -> Cost {
  var runs = 0
  open.each_word(window, (index, cells) => {
    runs += bits.count_runs(~open.words[index] & cells.bits)
  })

  costs.of_runs(window.size() / 64 + runs)
}
