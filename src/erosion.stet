// Finds every site where a footprint has the ground that it needs, and nothing is in its way.
//
// A board that's ANDed with itself, shifted by n, turns "the next n cells are set" into "the next
// 2n are". So a rectangle takes about log2(width) + log2(height) passes, and a shape is cut into
// rectangles. They're taken from the smallest up, in all rotations together, so that each starts
// from the passes of the last. The passes don't know where rows end: the bits that wrapped around
// land on sites that hang over the edge, which the caller leaves out.
import cpu/simd512

import ./bitboard { Bitboard }
import ./bits
import ./geometry { Rect }
import ./grid { lanes }
import ./plan { Demand, Plan, Term }
import ./town { Town }

// Scratch space. Each list has some rows of the map end to end, `stride` words apart, from the word
// whose first cell is (`left`, `top`).
internal type Eroder {
  left: Int = 0,
  top: Int = 0,
  stride: Size = 0,
  // The cells that meet a demand, eroded across, and then those eroded down too.
  across: List<u64> = [],
  down: List<u64> = [],
  // The sites that each shape has left. Until it's started, its words are left over from before.
  sites: List<List<u64>> = [],
  is_started: List<Bool> = [],
}

internal fn Eroder.new() -> Eroder { Eroder {} }

// Lends the words of some rows of a shape's sites, from the last call of `erode`.
internal inline fn Eroder.rows(self, shape: Size, top: Int, bottom: Int) -> [u64] {
  @sites[shape][(top - @top) * @stride..(bottom - @top) * @stride]
}

// Returns one of those words, by the place of its first cell.
internal inline fn Eroder.word(self, shape: Size, x: Int, y: Int) -> u64 {
  @sites[shape][(y - @top) * @stride + ((x - @left) >> 6)]
}

// Works out a rectangle of sites for each shape. Only those that keep it on the map are right.
internal simd fn Eroder.erode(edit self, plan: Plan, town: Town, sites: Rect) {
  simd512.enable()
  cells = Rect {
    left: sites.left - sites.left % 64,
    top: sites.top,
    right: sites.right + plan.width - 1,
    bottom: sites.bottom + plan.height - 1,
  }.within(town.rect())

  stride = cells.width().ceil_div(64)
  (@left, @top, @stride) = (cells.left, cells.top, stride)

  // A pass works on whole blocks, and may read a row further than the cells that matter.
  size = (sites.height() * stride).round_up(lanes)
  room = (sites.height() + plan.height + 1) * stride + plan.width / 64 + 2 * lanes
  @across.grow_to(room, 0)
  @down.grow_to(room, 0)
  @sites.grow_to(plan.shape_count, [])
  for edit words in @sites[..plan.shape_count] { words.grow_to(size, 0) }
  @is_started.clear()
  @is_started.grow_to(plan.shape_count, false)
  for stage in plan.stages {
    @load(stage.demand, town, cells)
    @apply(stage.terms, cells.height(), size)
    if @sites[..plan.shape_count].all(words => words[..size].all(word => word == 0)) { return }
  }
}

// Puts the cells that meet a demand in `across`.
inline fn Eroder.load(edit self, demand: Demand, town: Town, cells: Rect) {
  edit words = @across[..cells.height() * @stride]
  combine(edit words, town.layer(:built), cells, (_, built) => ~built)
  if demand.needs.land {
    combine(edit words, town.layer(:land), cells, (a, b) => a & b)
  }

  if demand.needs.water {
    combine(edit words, town.layer(:water), cells, (a, b) => a & b)
  }

  if demand.needs.level {
    combine(edit words, town.layer(:level), cells, (a, b) => a & b)
  }

  if demand.needs.road {
    combine(edit words, town.layer(:road), cells, (a, b) => a & b)
  }

  if not demand.is_solid { return }

  combine(edit words, town.layer(:door), cells, (a, door) => a & ~door)
  square = town.square.rect().within(cells).moved(-cells.left, -cells.top)
  if square.is_empty() { return }
  for row in square.top..square.bottom {
    start = row * @stride * 64
    bits.fill(edit words, start + square.left, start + square.right, false)
  }
}

inline fn combine(edit words: [u64], board: Bitboard, cells: Rect, operation: fn(u64, u64) -> u64) {
  board.each_stretch(cells, (start, theirs) => {
    edit ours = words[start..][..theirs.size]
    for index in 0..theirs.size { ours[index] = operation(ours[index], theirs[index]) }
  })
}

// Clears the sites at which some term isn't all on the cells in `across`, which has that many rows.
inline fn Eroder.apply(edit self, terms: [Term], rows: Int, size: Size) {
  var width = 1, height = 1
  for term in terms {
    while width < term.area.width {
      more = doubling(width, term.area.width)
      erode_in_place(edit @across, rows * @stride, more)
      (width, height) = (width + more, 1)
    }

    while height < term.area.height {
      more = doubling(height, term.area.height)
      count = (rows - height - more + 1) * @stride
      if height == 1 {
        erode_into(edit @down, @across, count, @stride)
      } else {
        erode_in_place(edit @down, count, more * @stride * 64)
      }

      height += more
    }

    corner = term.area.y * @stride * 64 + term.area.x
    edit sites = @sites[term.shape][..size]
    eroded = if height == 1 { @across[..] } else { @down[..] }
    if not replace(edit @is_started[term.shape], true) {
      merge_shifted(edit sites, eroded, corner, (_, cells) => cells)
    } else {
      merge_shifted(edit sites, eroded, corner, (left, cells) => left & cells)
    }
  }
}

// Returns the next shift for stretching `covered` cells toward `length`.
inline fn doubling(covered: Int, length: Int) -> Int { min(covered, length - covered) }

inline fn erode_in_place(edit words: [u64], count: Int, shift: Size) {
  (ahead, within) = (shift >> 6, shift & 63)
  for start in 0..count by lanes {
    edit near = words[start..][..ahead + lanes + 1]
    var block = [u64(0); lanes]
    if within == 0 {
      for lane in 0..lanes { block[lane] = near[lane] & near[ahead + lane] }
    } else {
      for lane in 0..lanes {
        shifted = (near[ahead + lane] >> within) | (near[ahead + lane + 1] <<% (64 - within))
        block[lane] = near[lane] & shifted
      }
    }

    for lane in 0..lanes { near[lane] = block[lane] }
  }
}

inline fn erode_into(edit out: [u64], words: [u64], count: Int, ahead: Size) {
  for start in 0..count by lanes {
    near = words[start..][..ahead + lanes]
    edit eroded = out[start..][..lanes]
    for lane in 0..lanes { eroded[lane] = near[lane] & near[ahead + lane] }
  }
}

inline fn merge_shifted(edit sites: [u64], words: [u64], shift: Size, merge: fn(u64, u64) -> u64) {
  (source, within) = (words[shift >> 6..][..sites.size + 1], shift & 63)
  if within == 0 {
    each_in_blocks(sites.size, at => { sites[at] = merge(sites[at], source[at]) })
  } else {
    each_in_blocks(sites.size, at => {
      sites[at] = merge(sites[at], (source[at] >> within) | (source[at + 1] <<% (64 - within)))
    })
  }
}

// Visits the numbers below `size`, which has to be a whole number of blocks, so that no scalar loop
// is needed for the rest.
inline fn each_in_blocks(size: Size, visit: fn(Size)) {
  for start in 0..size - lanes + 1 by lanes {
    for lane in 0..lanes { visit(start + lane) }
  }
}
