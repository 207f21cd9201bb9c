// Finds every site where a footprint has the ground that it needs, and nothing is in its way.
//
// A board that's ANDed with itself, shifted by n, turns "the next n cells are set" into "the next
// 2n are". So a rectangle takes about log2(width) + log2(height) passes, and a shape is cut into
// rectangles. They're taken from the smallest up, in all rotations together, so that each starts
// from the passes of the last. The passes don't know where rows end: the bits that wrapped around
// land on sites that hang over the edge, which the caller leaves out.
part proofs/eroding

import cpu/simd512

import ./bitboard { cell_of, word_of }
import ./bits
import ./block { clear_block, lanes }
import ./footprint { Footprint, Tile }
import ./geometry { Area, Rect }
import ./plan { Demand, Plan, Stage, Term, are_in_order, has_room, is_part }
import ./town { Town }

// Scratch space. Each list has some rows of the map end to end, `stride` words apart, from the word
// whose first cell is (`left`, `top`).
internal type Eroder {
  left: Int = 0,
  top: Int = 0,
  stride: Size = 0,
  // The cells that meet a demand, eroded across, and then those eroded down too.
  across: List<u64> = [],
  down: List<u64> = [],
  // The sites that each shape has left. Until it's started, its words are left over from before.
  sites: List<List<u64>> = [],
  is_started: List<Bool> = [],
}

internal fn Eroder.new() -> Eroder { Eroder {} }

// Whether the last call of `erode` left a site to a shape.
internal spec fn Eroder.holds(self, shape: Int, x: Int, y: Int) -> Bool {
  0 <= shape < @sites.size and cell_of(@sites[shape], @stride, x - @left, y - @top)
}

// Of these sites, it has just those where each shape fits. That only goes for the sites which keep
// the shape on the map.
internal spec fn Eroder.has_fits(self, shapes: [Footprint], town: Town, sites: Rect) -> Bool {
  opaque
  every shape: Int, x: Int, y: Int {
    if is_on_map(shapes, town, sites, shape, x, y) {
      @holds(shape, x, y) == town.fits(shapes[shape].tiles, x, y)
    }
  }
}

internal spec fn is_on_map(
  shapes: [Footprint],
  town: Town,
  sites: Rect,
  shape: Int,
  x: Int,
  y: Int,
) -> Bool {
  0 <= shape < shapes.size
    and sites.holds(x, y)
    and 0 <= x <= town.width - shapes[shape].width
    and 0 <= y <= town.height - shapes[shape].height
}

// Lends some whole rows of a shape's sites, each of `stride` words.
internal inline fn Eroder.rows(self, shape: Size, top: Int, count: Size, stride: Size) -> [u64] {
  require @left == 0 and @stride == stride and top >= @top
  claim result.size == count * stride
  claim every x: Int, y: Int {
    cell_of(result, stride, x, y) == (0 <= y < count and @holds(shape, x, top + y))
  }

  words = @sites[shape][(top - @top) * stride..][..count * stride]

  words
}

// Returns one of those words, by the place of its first cell.
internal inline fn Eroder.word(self, shape: Size, x: Int, y: Int) -> u64 {
  require (x - @left) & 63 == 0 and 0 <= (x - @left) >> 6 < @stride and y >= @top
  claim every bit in 0..64 { has_bit(result, bit) == @holds(shape, x + bit, y) }

  @sites[shape][(y - @top) * @stride + ((x - @left) >> 6)]
}

// Works out a rectangle of sites for each shape.
internal simd fn Eroder.erode(edit self, plan: Plan, town: Town, sites: Rect) {
  require plan.map == town.rect() and town.rect().covers(sites) and not sites.is_empty()
  claim @has_fits(plan.shapes, town, sites)

  simd512.enable()
  cells = Rect {
    left: sites.left - sites.left % 64,
    top: sites.top,
    right: sites.right + plan.width - 1,
    bottom: sites.bottom + plan.height - 1,
  }.within(town.rect())

  stride = cells.width().ceil_div(64)
  (@left, @top, @stride) = (cells.left, cells.top, stride)

  // A pass works on whole blocks, and may read a row further than the cells that matter.
  size = (sites.height() * stride).round_up(lanes)
  room = (sites.height() + plan.height + 1) * stride + plan.width / 64 + 2 * lanes
  @across.grow_to(room, 0)
  @down.grow_to(room, 0)
  @sites.grow_to(plan.shape_count, [])
  for edit words in @sites[..plan.shape_count] { words.grow_to(size, 0) }
  @is_started.clear()
  @is_started.grow_to(plan.shape_count, false)
  for done, stage in plan.stages {
    spec before = self
    load(edit @across, stride, stage.demand, town, cells)
    spec loaded = self
    proof terms_are_inside(plan, stage)
    @apply(stage.terms, plan, cells.height(), sites.height(), size)
    proof stage_is_done(before, loaded, self, plan, done, town, sites, cells)
    if @has_none_left(size) {
      proof none_can_fit(self, plan, done + 1, town, sites, cells, size)
      return
    }
  }

  proof all_stages_are_done(self, plan, town, sites, cells)
}

inline fn Eroder.has_none_left(self, size: Size) -> Bool {
  claim if result {
    every shape in 0..@is_started.size { @is_empty(shape, size) }
  }

  for shape, is_started in @is_started {
    if not (is_started and @sites[shape][..size].all(word => word == 0)) { return false }
  }

  true
}

// Puts the cells that meet a demand in some rows of `stride` words.
inline fn load(edit words: [u64], stride: Size, demand: Demand, town: Town, cells: Rect) {
  proved require cells.right - cells.left <= stride * 64
  claim is_loaded(words, stride, demand, town, cells)

  // The words are left over from the last stage, and this is the only merge that overwrites them. A
  // possible door may be on a building, so for one of those `built` is put back, which sets them
  // all.
  town.layer(:built).merge_rows_into(edit words, stride, cells, :complement)
  if demand.allows_building {
    town.layer(:built).merge_rows_into(edit words, stride, cells, :union)
  }

  if demand.needs.land {
    town.layer(:land).merge_rows_into(edit words, stride, cells, :intersection)
  }

  if demand.needs.water {
    town.layer(:water).merge_rows_into(edit words, stride, cells, :intersection)
  }

  if demand.needs.level {
    town.layer(:level).merge_rows_into(edit words, stride, cells, :intersection)
  }

  if demand.needs.road {
    town.layer(:road).merge_rows_into(edit words, stride, cells, :intersection)
  }

  if not demand.is_barrier { return }
  town.layer(:door).merge_rows_into(edit words, stride, cells, :difference)
  clear(edit words, stride, town.square.rect().within(cells).moved(-cells.left, -cells.top))
}

inline fn clear(edit words: [u64], stride: Size, rect: Rect) {
  proved require rect.left >= 0 and rect.top >= 0 and rect.right <= stride * 64
  claim every x: Int, y: Int {
    cell_of(words, stride, x, y) == (cell_of(old words, stride, x, y) and not rect.holds(x, y))
  }

  if rect.is_empty() { return }
  for row in rect.top..rect.bottom {
    invariant every x: Int, y: Int {
      cell_of(words, stride, x, y)
        == (cell_of(old words, stride, x, y) and not (rect.holds(x, y) and y < row))
    }

    spec before = words
    start = row * stride * 64
    bits.fill(edit words, start + rect.left, start + rect.right, false)
    proof row_is_cleared(before, words, stride, row, rect.left, rect.right)
  }
}

// Clears the sites at which some term isn't all on the cells in `across`, which has that many rows.
// Each shape has `site_rows` rows of sites, in `size` words.
inline fn Eroder.apply(
  edit self,
  terms: [Term],
  plan: Plan,
  rows: Size,
  site_rows: Size,
  size: Size,
) {
  spec sheet = Sheet { words: old @across, stride: old @stride, rows }

  proved require are_in_order(terms) and are_inside(terms, plan.shapes)
  proved require site_rows * @stride <= size
    and size % lanes == 0
    and @is_started.size <= @sites.size
  claim @has_applied(old self, terms, plan.shapes, sheet, site_rows)

  var width = 1, height = 1
  for done, term in terms {
    @stretch(width, height, term.area, rows, proof_only(sheet))
    (width, height) = (term.area.width, term.area.height)
    spec before = self
    @merge(term, size, site_rows, proof_only(sheet))
    proof term_is_applied(old self, before, self, terms, done, plan.shapes, sheet, site_rows)
  }
}

// Goes on from an erosion by one size to that by the size of an area, which can't come before it.
inline fn Eroder.stretch(
  edit self,
  from_width: Int,
  from_height: Int,
  area: Area,
  rows: Size,
  sheet: ProofOnly<Sheet>,
) {
  proved require sheet.stride == @stride
    and sheet.rows == rows
    and @is_eroded_by(sheet, from_width, from_height)
  proved require from_width < area.width
    or (from_width == area.width and from_height <= area.height)
  claim @is_eroded_by(sheet, area.width, area.height)

  var width = from_width, height = from_height
  while width < area.width {
    invariant @is_eroded_by(sheet, width, height) and width <= area.width
    invariant width < area.width or height <= area.height

    spec before = @across
    more = doubling(width, area.width)
    erode_in_place(edit @across, rows * @stride, more)
    proof erodes_across(before, @across, sheet, width, more)
    (width, height) = (width + more, 1)
  }

  while height < area.height {
    spec before = if height == 1 { @across } else { @down }
    more = doubling(height, area.height)
    count = (rows - height - more + 1) * @stride
    if height == 1 {
      erode_into(edit @down, @across, count, @stride)
    } else {
      erode_in_place(edit @down, count, more * @stride * 64)
    }

    proof erodes_down(before, @down, sheet, width, height, more)
    height += more
  }
}

// Clears the sites of a term's shape at which the term has no room, once the erosion is by its
// size.
inline fn Eroder.merge(
  edit self,
  term: Term,
  size: Size,
  site_rows: Size,
  sheet: ProofOnly<Sheet>,
) {
  proved require sheet.stride == @stride and @is_eroded_by(sheet, term.area.width, term.area.height)
  proved require site_rows * @stride <= size
    and size % lanes == 0
    and term.area.x >= 0
    and term.area.y >= 0
  claim @has_merged(old self, term, sheet, site_rows)

  corner = term.area.y * @stride * 64 + term.area.x
  eroded = if term.area.height == 1 { @across[..] } else { @down[..] }
  if @is_started[term.shape] {
    merge_shifted(edit @sites[term.shape], size, eroded, corner, false)
  } else {
    merge_shifted(edit @sites[term.shape], size, eroded, corner, true)
  }

  proof shift_places_term(
    (old @sites)[term.shape],
    @sites[term.shape],
    size,
    eroded,
    not @is_started[term.shape],
    term.area,
    sheet,
    site_rows,
  )
  @is_started[term.shape] = true
}

// Returns the next shift for stretching `covered` cells toward `length`.
inline fn doubling(covered: Int, length: Int) -> Int { min(covered, length - covered) }

inline fn erode_in_place(edit words: [u64], count: Int, shift: Size) {
  claim is_shifted(words, old words, count, shift)

  (ahead, within) = (shift >> 6, shift & 63)
  for start in 0..count by lanes {
    invariant every at in start..words.size { words[at] == (old words)[at] }
    invariant start <= words.size and every at in 0..start {
      words[at] == (old words)[at] & word_from(old words, at, shift)
    }

    edit near = words[start..][..ahead + lanes + 1]
    var block = clear_block()
    if within == 0 {
      for lane in 0..lanes { block[lane] = near[lane] & near[ahead + lane] }
    } else {
      for lane in 0..lanes {
        shifted = (near[ahead + lane] >> within) | (near[ahead + lane + 1] <<% (64 - within))
        block[lane] = near[lane] & shifted
      }
    }

    prove every lane in 0..lanes {
      block[lane] == (old words)[start + lane] & word_from(old words, start + lane, shift)
    }

    for lane in 0..lanes { near[lane] = block[lane] }
  }
}

inline fn erode_into(edit out: [u64], words: [u64], count: Int, ahead: Size) {
  claim is_shifted(out, words, count, ahead * 64)

  for start in 0..count by lanes {
    invariant every at in 0..start { out[at] == words[at] & word_from(words, at, ahead * 64) }

    near = words[start..][..ahead + lanes]
    edit eroded = out[start..][..lanes]
    for lane in 0..lanes { eroded[lane] = near[lane] & near[ahead + lane] }
  }
}

// `size` has to be a whole number of blocks, so that no scalar loop is needed for the rest.
inline fn merge_shifted(
  edit all_sites: [u64],
  size: Size,
  words: [u64],
  shift: Size,
  is_first: Bool,
) {
  proved require size % lanes == 0
  claim every at in 0..size * 64 {
    bits.holds(all_sites, at)
      == ((is_first or bits.holds(old all_sites, at)) and bits.holds(words, at + shift))
  }

  edit sites = all_sites[..size]
  spec before = sites
  (source, within) = (words[shift >> 6..][..size + 1], shift & 63)
  kept = if is_first { bits.all_ones } else { 0 }
  if within == 0 {
    for block in 0..size / lanes {
      invariant has_merged_words(sites, before, words, shift, kept, block * lanes)

      for lane in 0..lanes {
        at = block * lanes + lane
        sites[at] = (sites[at] | kept) & source[at]
      }
    }
  } else {
    for block in 0..size / lanes {
      invariant has_merged_words(sites, before, words, shift, kept, block * lanes)

      for lane in 0..lanes {
        at = block * lanes + lane
        sites[at] =
          (sites[at] | kept) & ((source[at] >> within) | (source[at + 1] <<% (64 - within)))
      }
    }
  }
}
