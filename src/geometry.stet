// Places on a map. x grows to the right and y grows downward.

// With this limit, the position of any cell in a bitboard fits in 31 bits.
pub const max_side = 32_768

// The width or height of a map or a footprint.
pub type Side = Int where 1 <= it <= max_side

// A coordinate that may be off the map, as a pointer's often is. With this limit, a squared
// distance fits in an Int.
pub type Coordinate = Int where -1_000_000_000 <= it <= 1_000_000_000

pub data Cell { x: Int, y: Int }

// A rectangle of cells, given by its top left cell and its size.
pub data Area { x: Int, y: Int, width: Side = 1, height: Side = 1 }

// Whether all of the area is on a map of this size.
internal fn Area.is_within(self, width: Side, height: Side) -> Bool {
  0 <= @x <= width - @width and 0 <= @y <= height - @height
}

internal fn Area.has(self, x: Int, y: Int) -> Bool {
  @x <= x < @x + @width and @y <= y < @y + @height
}

// The rows from `top` up to, but not including, `end`.
internal data Rows { top: Size, end: Size }

// An edit reached past the edge of the map.
pub data OffMap { area: Area }

OffMap is Shown {
  fn text(self) -> Text {
    "the {@area.width} by {@area.height} area at ({@area.x}, {@area.y}) isn't all on the map"
  }
}
