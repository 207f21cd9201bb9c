// The shape of a building, and what each of its cells needs from the ground.
import ./geometry { Side, Strip, max_side }

// A cell needs all the layers that are true here.
pub data Needs { land: Bool = false, water: Bool = false, level: Bool = false, road: Bool = false }

// A solid cell is built on. An open one, such as a yard or a frontage, stays as it is. A door is an
// open cell that becomes one of the town's doors.
pub type Role = solid | open | door

pub type Offset = Int where 0 <= it < max_side

// One cell of a footprint.
pub data Tile { x: Offset, y: Offset, needs: Needs = Needs {}, role: Role = :solid }

// The direction that the top of a footprint faces, so east is a quarter turn clockwise.
pub type Rotation = north | east | south | west

// The width and height are those of the smallest box around the tiles, which are in reading order.
pub type Footprint {
  pub readonly width: Side,
  pub readonly height: Side,
  pub readonly tiles: List<Tile>,
}
  // So a footprint whose box is on the map has no tile off it.
  claim every tile in @tiles { tile.x < @width and tile.y < @height }

Footprint is Equal

pub type BadFootprint = empty | too_large | repeated_tile(Tile) | unknown_symbol(Char)

BadFootprint is Shown {
  fn text(self) -> Text {
    match self {
      :empty => "a footprint needs at least one tile"
      :too_large => "a footprint can't be more than {max_side} cells across"
      :repeated_tile(tile) => "the footprint has two tiles at ({tile.x}, {tile.y})"
      :unknown_symbol(symbol) => "'{symbol}' isn't one of a footprint's symbols"
    }
  }
}

// Makes a footprint from tiles in any order, and moves them up and left as far as they go. They
// don't have to touch each other.
pub fn Footprint.new(tiles: [Tile]) -> Footprint fails BadFootprint {
  if tiles.is_empty() { fail :empty }

  ordered = in_reading_order(tiles)
  var left = ordered[0].x, right = ordered[0].x, top = ordered[0].y, bottom = ordered[0].y
  for index, tile in ordered {
    invariant every seen in ordered[..index] { left <= seen.x <= right and top <= seen.y <= bottom }

    if index > 0 and (tile.x, tile.y) == (ordered[index - 1].x, ordered[index - 1].y) {
      fail :repeated_tile(tile)
    }

    (left, right) = (min(left, tile.x), max(right, tile.x))
    (top, bottom) = (min(top, tile.y), max(bottom, tile.y))
  }

  Footprint {
    width: right - left + 1,
    height: bottom - top + 1,
    tiles: ordered.map(tile => Tile { ..tile, x: tile.x - left, y: tile.y - top }),
  }
}

// Reads a footprint from a picture with a line for each row, and a symbol for each cell:
//     needs        nothing  land  level land  water  road
//     solid        #        L     F           W      R
//     open         _        l     f           w      r
//     door                  d                        e
// A dot or a space is no part of the footprint. For any other mix of needs, use `Footprint.new`.
pub fn Footprint.parse(picture: Str) -> Footprint fails BadFootprint {
  var tiles = List<Tile>()
  for row, line in picture.lines() {
    for column, symbol in line.char_list() {
      if symbol is '.' | ' ' { continue }
      needs = needs_of(symbol) else fail :unknown_symbol(symbol)
      x = Offset.of(column) else fail :too_large
      y = Offset.of(row) else fail :too_large
      tiles.push(Tile { x, y, needs, role: role_of(symbol) })
    }
  }

  Footprint.new(tiles)
}

table needs_of(symbol: Char) -> Needs? {
  '#' or '_'        => Needs {}
  'L' or 'l' or 'd' => Needs { land: true }
  'F' or 'f'        => Needs { land: true, level: true }
  'W' or 'w'        => Needs { water: true }
  'R' or 'r' or 'e' => Needs { road: true }
  else              => none
}

table role_of(symbol: Char) -> Role {
  '#' or 'A'..='Z' => :solid
  'd' or 'e'       => :door
  else             => :open
}

// Returns the footprint as it lies on the map in this rotation.
pub fn Footprint.turned(self, rotation: Rotation) -> Footprint {
  claim result.tiles.size == @tiles.size

  match rotation {
    :north => self
    :east => @quarter_turned()
    :south => @half_turned()
    :west => @half_turned().quarter_turned()
  }
}

fn Footprint.half_turned(self) -> Footprint {
  claim result.tiles.size == @tiles.size

  last = @tiles.size - 1
  tiles = List.filled_by(@tiles.size, index => {
    tile = @tiles[last - index]
    Tile { ..tile, x: @width - 1 - tile.x, y: @height - 1 - tile.y }
  })

  Footprint { width: @width, height: @height, tiles }
}

// Each column becomes a row, so counting the tiles in each says where they go, with no sort.
fn Footprint.quarter_turned(self) -> Footprint {
  claim result.tiles.size == @tiles.size

  var ends = List.filled(@width, 0)
  for tile in @tiles { ends[tile.x] += 1 }
  for column in 1..@width { ends[column] += ends[column - 1] }

  var tiles = List.filled(@tiles.size, Tile { x: 0, y: 0 })
  for tile in @tiles {
    ends[tile.x] -= 1
    tiles[ends[tile.x]] = Tile { ..tile, x: @height - 1 - tile.y, y: tile.x }
  }

  Footprint { width: @height, height: @width, tiles }
}

// Returns the solid cells, in reading order. Each strip starts at a multiple of 64.
internal fn Footprint.solids(self) -> List<Strip> {
  var solids = List<Strip>(), strip = Strip.at(0, 0, 0)
  solids.reserve(@height)
  for tile in @tiles {
    if tile.role is not :solid { continue }
    x = tile.x - tile.x % 64
    if strip.x != x or strip.y != tile.y {
      if strip.bits != 0 { solids.push(strip) }
      strip = Strip.at(x, tile.y, 0)
    }

    strip.bits |= u64(1) << (tile.x % 64)
  }

  if strip.bits != 0 { solids.push(strip) }
  solids
}

fn in_reading_order(tiles: [Tile]) -> List<Tile> { tiles.sorted_by(tile => (tile.y, tile.x)) }
