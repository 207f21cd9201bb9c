// Keeps track of the cells that people can walk to from the square.
//
// An edit seldom matters far from where it's made. So each search looks at a window around the
// edit, and only tries a larger one if the answer depends on what's outside.
part of town

const first_margin = 3
const margin_growth = 4

// `reached` is what a flood of the whole map finds.
spec fn Town.is_intact(self) -> Bool { @reached == @flood_from_square() }

// Works out the cells that can be reached, without looking at `reached`.
simd fn Town.flood_from_square(self) -> Bitboard {
  claim result.width == @width and result.height == @height

  walkable = @walkable_in(@rect())
  var unseen = copy walkable, unlisted = List<Strip>()
  unseen.flood_from(@square.x, @square.y, edit unlisted, false, walkable.anywhere())
  Bitboard.of_words(@width, @height, (x, y) => {
    index = walkable.index(x, y)
    walkable.words[index] ^ unseen.words[index]
  })
}

// Brings `reached` up to date after an edit that may have let people onto some of these cells.
fn Town.open_up(edit self, edited: Rect) {
  claim identical(@layers, old @layers)

  if edited.size() > 1 { return @flood_around(edited) }

  // A map may be painted a cell at a time, so one cell is settled by its neighbors if it can be.
  (x, y) = (edited.left, edited.top)
  if not @is_out_of_reach(x, y) { return }
  var has_way_in = false, has_way_on = false
  for (across, down) in [(0, -1), (-1, 0), (1, 0), (0, 1)] {
    if @reached.has(x + across, y + down) {
      has_way_in = true
    } else if @is_out_of_reach(x + across, y + down) {
      has_way_on = true
    }
  }

  if not has_way_in { return }
  if has_way_on { @flood_around(edited) } else { @reached.flip(Strip.at(x, y, 1)) }
}

// Whether people could walk on a cell, but can't get to it.
inline fn Town.is_out_of_reach(self, x: Int, y: Int) -> Bool {
  (@layer(:land).has(x, y) or @layer(:road).has(x, y))
    and not @layer(:built).has(x, y)
    and not @reached.has(x, y)
}

// Adds what can be walked to from the reached cells in and around a rectangle.
simd fn Town.flood_around(edit self, edited: Rect) {
  claim identical(@layers, old @layers)

  var search = edited, margin = 1, pending = List<Strip>()
  while @reached.has_any(search.grown(1).within(@rect())) {
    window = search.grown(margin).within(@rect())
    reached = Grid.of(@reached, window)
    var unseen = @walkable_in(window), found = search
    unseen.subtract(reached)
    reached.each_word(window, (index, cells) => {
      seeds = reached.neighbors(cells.x, cells.y) & unseen.words[index]
      if seeds == 0 { return }
      var opened = List<Strip>()
      unseen.flood(
        Strip { ..cells, bits: seeds },
        edit pending,
        edit opened,
        true,
        unseen.anywhere(),
      )
      for strip in opened {
        @reached.flip(strip)
        found = found.joined(strip.bounds())
      }
    })

    if not @may_leave(found, window) { return }
    (search, margin) = (found, margin * margin_growth)
  }
}

// Brings `reached` up to date after an edit that may have shut people out of some of these cells.
fn Town.close_off(edit self, edited: Rect) {
  claim identical(@layers, old @layers)

  if not @reached.has_any(edited) { return }

  walkable = @walkable_in(edited)
  var closed = List<Strip>()
  @reached.each_strip(edited, (x, y, cells) => {
    lost = cells & ~walkable.words[walkable.index(x, y)]
    if lost != 0 { closed.push(Strip.at(x, y, lost)) }
  })

  for strip in @cut_off_by(closed) { @reached.flip(strip) }
  for strip in closed { @reached.flip(strip) }
}

// Returns the other cells that people could no longer reach if these were closed. They have to be
// on the map, and off the square.
simd fn Town.cut_off_by(self, closed: [Strip]) -> List<Strip> {
  first = closed.first() else return []
  var bounds = first.bounds()
  for strip in closed { bounds = bounds.joined(strip.bounds()) }

  if bounds.size() == 1 and @has_way_around(bounds.left, bounds.top) { return [] }

  var margin = first_margin
  loop {
    if @cut_off_within(closed, bounds, @window_around(bounds, margin)) is some(lost) { return lost }
    margin *= margin_growth
  }
}

// Whether those of a cell's eight neighbors that can be reached form one unbroken stretch.
inline fn Town.has_way_around(self, x: Int, y: Int) -> Bool {
  var ring: u8 = 0
  for (across, down) in [(-1, -1), (0, -1), (1, -1), (1, 0), (1, 1), (0, 1), (-1, 1), (-1, 0)] {
    ring = (ring <<% 1) | u8(Int(@reached.has(x + across, y + down)))
  }

  (ring & ~ring.rotate_left(1)).count_ones() <= 1
}

// Floods each region beside the closed cells. Returns none if the window doesn't show which of them
// lead to the square.
inline fn Town.cut_off_within(self, closed: [Strip], bounds: Rect, window: Rect) -> List<Strip>? {
  var unseen = Grid.of(@reached, window), removed = Grid.new(window)
  for strip in closed { removed.add(strip) }
  for index, word in unseen.words { removed.words[index] &= word }
  for index, word in removed.words { unseen.words[index] &= ~word }

  // Some region still leads to the square: the one that has it, or else one that leaves the window.
  var lost = List<Strip>(), pending = List<Strip>(), candidates = 0
  removed.each_word(bounds.grown(1), (index, cells) => {
    beside = removed.neighbors(cells.x, cells.y)
    while (beside & unseen.words[index]) != 0 and candidates < 2 {
      seed = Strip { ..cells, bits: bits.lowest(beside & unseen.words[index]) }
      var region = seed.bounds(), has_square = false
      start = lost.size
      unseen.flood(seed, edit pending, edit lost, true, unseen.anywhere())
      for strip in lost[start..] {
        region = region.joined(strip.bounds())
        has_square = has_square or strip.has(@square.x, @square.y)
      }

      if has_square or @may_leave(region, window) {
        candidates += 1
        lost.truncate(start)
      }
    }
  })

  if candidates < 2 { lost } else { none }
}

// The window is widened to a whole number of words, which costs nothing.
inline fn Town.window_around(self, cells: Rect, margin: Int) -> Rect {
  window = cells.grown(margin)
  spare = window.width().round_up(64) - window.width()
  window.widened(spare).within(@rect())
}

// Whether a region has a neighbor that's on the map, and outside the window.
inline fn Town.may_leave(self, region: Rect, window: Rect) -> Bool {
  not window.covers(region.grown(1).within(@rect()))
}

// People walk on land and roads that aren't built on, and on the square whatever its layers say.
inline fn Town.walkable_in(self, rect: Rect) -> Grid {
  var cells = Grid.of(@layer(:land), rect)
  cells.combine(@layer(:road), :union)
  cells.combine(@layer(:built), :difference)
  cells.fill(@square.rect())
  cells
}
