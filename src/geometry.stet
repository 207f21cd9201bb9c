// Places on a map. x grows to the right and y grows downward.
import ./bits

// With this limit, the position of any cell in a bitboard fits in 31 bits.
pub const max_side = 32_768

// The width or height of a map or a footprint.
pub type Side = Int where 1 <= it <= max_side

// A coordinate that may be off the map, as a pointer's often is. With this limit, a squared
// distance fits in an Int.
pub type Coordinate = Int where -1_000_000_000 <= it <= 1_000_000_000

pub data Cell { x: Int, y: Int }

// Whether it comes before (x, y) in reading order.
pub spec fn Cell.is_before(self, x: Int, y: Int) -> Bool { @y < y or (@y == y and @x < x) }

// A rectangle of cells, given by its top left cell and its size.
pub data Area { x: Int, y: Int, width: Side = 1, height: Side = 1 }

// Whether all of the area is on a map of this size.
internal fn Area.is_within(self, width: Side, height: Side) -> Bool {
  claim result
    == (@x >= 0
      and @y >= 0
      and not any x: Int, y: Int { @holds(x, y) and (x >= width or y >= height) })

  prove @holds(@x, @y)
  prove if @x <= width and @y <= height { @holds(@x + @width - 1, @y + @height - 1) }
  0 <= @x <= width - @width and 0 <= @y <= height - @height
}

internal fn Area.has(self, x: Int, y: Int) -> Bool {
  @x <= x < @x + @width and @y <= y < @y + @height
}

// The same, for claims.
pub spec fn Area.holds(self, x: Int, y: Int) -> Bool {
  @x <= x < @x + @width and @y <= y < @y + @height
}

// The cells from `left` and `top` up to, but not including, `right` and `bottom`. Unlike an Area,
// it may be empty or larger than any map.
internal data Rect { left: Int, top: Int, right: Int, bottom: Int }

// Joining this with another rectangle gives that one.
internal const no_cells = Rect { left: 0, top: 0, right: 0, bottom: 0 }

internal inline fn Rect.at(x: Int, y: Int, width: Int, height: Int) -> Rect {
  Rect { left: x, top: y, right: x + width, bottom: y + height }
}

internal inline fn Area.rect(self) -> Rect { Rect.at(@x, @y, @width, @height) }

internal inline fn Cell.rect(self) -> Rect { Rect.at(@x, @y, 1, 1) }

internal inline fn Rect.width(self) -> Int { @right - @left }

internal inline fn Rect.height(self) -> Int { @bottom - @top }

internal inline fn Rect.size(self) -> Int { @width() * @height() }

internal inline fn Rect.is_empty(self) -> Bool { @left >= @right or @top >= @bottom }

internal inline fn Rect.has(self, cell: Cell) -> Bool {
  @left <= cell.x < @right and @top <= cell.y < @bottom
}

// The same, for claims.
internal spec fn Rect.holds(self, x: Int, y: Int) -> Bool {
  @left <= x < @right and @top <= y < @bottom
}

// Whether any of the rectangles has a cell.
internal spec fn is_in_any(rects: [Rect], x: Int, y: Int) -> Bool {
  any rect in rects { rect.holds(x, y) }
}

// Returns those of the 64 cells from (x, y) to the right that are in the rectangle.
internal inline fn Rect.bits_at(self, x: Int, y: Int) -> u64 {
  claim every bit in 0..64 { has_bit(result, bit) == @holds(x + bit, y) }

  if @top <= y < @bottom { bits.between(@left - x, @right - x) } else { 0 }
}

internal inline fn Rect.covers(self, other: Rect) -> Bool {
  @left <= other.left and other.right <= @right and @top <= other.top and other.bottom <= @bottom
}

// The same, with at least one cell to spare on each side.
internal inline fn Rect.surrounds(self, other: Rect) -> Bool {
  @left < other.left and other.right < @right and @top < other.top and other.bottom < @bottom
}

internal inline fn Rect.moved(self, x: Int, y: Int) -> Rect {
  Rect { left: @left + x, top: @top + y, right: @right + x, bottom: @bottom + y }
}

internal inline fn Rect.grown(self, margin: Int) -> Rect {
  Rect {
    left: @left - margin,
    top: @top - margin,
    right: @right + margin,
    bottom: @bottom + margin,
  }
}

// Adds some columns, half on each side.
internal inline fn Rect.widened(self, columns: Int) -> Rect {
  Rect { ..self, left: @left - columns / 2, right: @right + columns - columns / 2 }
}

// Returns its outermost rows and columns.
internal fn Rect.edges(self) -> [Rect; 4] {
  [
    Rect { ..self, bottom: @top + 1 },
    Rect { ..self, top: @bottom - 1 },
    Rect { ..self, right: @left + 1 },
    Rect { ..self, left: @right - 1 },
  ]
}

// Returns the sites at which a part of a footprint has a cell in this rectangle.
internal inline fn Rect.sites_touching(self, part: Rect) -> Rect {
  Rect {
    left: @left - part.right + 1,
    top: @top - part.bottom + 1,
    right: @right - part.left,
    bottom: @bottom - part.top,
  }
}

// Returns the cells that this part of a footprint has at any of some sites.
internal inline fn Rect.swept_over(self, sites: Rect) -> Rect {
  Rect {
    left: sites.left + @left,
    top: sites.top + @top,
    right: sites.right + @right - 1,
    bottom: sites.bottom + @bottom - 1,
  }
}

// Returns the cells that are in both.
internal inline fn Rect.within(self, other: Rect) -> Rect {
  Rect {
    left: max(@left, other.left),
    top: max(@top, other.top),
    right: min(@right, other.right),
    bottom: min(@bottom, other.bottom),
  }
}

// Returns the smallest rectangle around the cells of both, either of which may be empty.
internal inline fn Rect.joined(self, other: Rect) -> Rect {
  if @is_empty() { other } else if other.is_empty() { self } else { @stretched_to(other) }
}

// Moves each side out as far as the other's.
inline fn Rect.stretched_to(self, other: Rect) -> Rect {
  Rect {
    left: min(@left, other.left),
    top: min(@top, other.top),
    right: max(@right, other.right),
    bottom: max(@bottom, other.bottom),
  }
}

// Some of the 64 cells from (x, y) to the right: bit n stands for (x + n, y).
internal data Strip { x: i32, y: i32, bits: u64 }

internal inline fn Strip.at(x: Int, y: Int, bits: u64) -> Strip {
  Strip { x: i32(x), y: i32(y), bits }
}

internal inline fn Strip.has(self, x: Int, y: Int) -> Bool {
  claim result == @holds(x, y)

  y == @y and 0 <= x - @x < 64 and ((@bits >> (x - @x)) & 1) == 1
}

// The same, for claims.
internal spec fn Strip.holds(self, x: Int, y: Int) -> Bool { y == @y and has_bit(@bits, x - @x) }

// Adds its cells to a list, from left to right.
internal inline fn Strip.list(self, edit cells: List<Cell>) {
  claim every cell: Cell {
    cells.has(cell) == ((old cells).has(cell) or @holds(cell.x, cell.y))
  }

  var rest = @bits
  while rest != 0 {
    invariant every bit in 0..64 {
      if has_bit(rest, bit) { has_bit(@bits, bit) }
    }

    invariant every cell: Cell {
      cells.has(cell)
        == ((old cells).has(cell) or (@holds(cell.x, cell.y) and not has_bit(rest, cell.x - @x)))
    }

    cells.push(Cell { x: @x + rest.trailing_zeros(), y: @y })
    rest &= rest - 1
  }
}

// Whether any of the strips has a cell.
internal spec fn is_listed(strips: [Strip], x: Int, y: Int) -> Bool {
  any strip in strips { strip.holds(x, y) }
}

// Returns the smallest rectangle around its cells, of which it has to have one.
internal inline fn Strip.bounds(self) -> Rect {
  claim every x: Int, y: Int {
    if @holds(x, y) { result.holds(x, y) }
  }

  (x, y) = (Int(@x), Int(@y))
  Rect { left: x + @bits.trailing_zeros(), top: y, right: x + @bits.bit_width(), bottom: y + 1 }
}

// Returns the smallest rectangle around this one and some strips, none of which may be empty.
internal inline fn Rect.joined_with(self, strips: [Strip]) -> Rect {
  claim result.left <= @left
    and result.top <= @top
    and @right <= result.right
    and @bottom <= result.bottom
  claim every x: Int, y: Int {
    if is_listed(strips, x, y) { result.holds(x, y) }
  }

  var all = self
  for strip in strips { all = all.stretched_to(strip.bounds()) }

  all
}

// An edit reached past the edge of the map.
pub data OffMap { area: Area }

OffMap is Shown {
  fn text(self) -> Text {
    "the {@area.width} by {@area.height} area at ({@area.x}, {@area.y}) isn't all on the map"
  }
}
