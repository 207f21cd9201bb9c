// The shape of a building, and what each of its cells needs from the ground.
part proofs/turning

import ./geometry { Cell, Rect, Side, Strip, is_listed, max_side, no_cells }

// A cell needs all the layers that are true here.
pub data Needs { land: Bool = false, water: Bool = false, level: Bool = false, road: Bool = false }

// A solid cell is built on. An open one, such as a yard or a frontage, stays as it is. A door is an
// open cell that becomes one of the town's doors, and an entrance is a door that people have to be
// able to walk to once the building stands. A possible door is one of several places where such a
// door could go. The building takes the first that serves, and the others prevent nothing. A
// dug cell becomes water, as a pond or a moat does.
pub type Role = solid | open | door | entrance | possible_door | dug

// A barrier is a cell that nobody can walk on once the building stands.
internal inline fn Role.is_barrier(self) -> Bool { self is :solid | :dug }

pub type Offset = Int where 0 <= it < max_side

// One cell of a footprint.
pub data Tile { x: Offset, y: Offset, needs: Needs = Needs {}, role: Role = :solid }

internal inline fn Tile.cell(self) -> Cell { Cell { x: @x, y: @y } }

// The direction that the top of a footprint faces, so east is a quarter turn clockwise.
pub type Rotation = north | east | south | west

// The width and height are those of the smallest box around the tiles, which are in reading order.
pub type Footprint {
  pub readonly width: Side,
  pub readonly height: Side,
  pub readonly tiles: List<Tile>,
}
  // So a footprint whose box is on the map has no tile off it.
  claim every tile in @tiles { tile.x < @width and tile.y < @height }
  claim touches_every_side(@tiles, @width, @height)
  claim is_in_reading_order(@tiles)

spec fn touches_every_side(tiles: [Tile], width: Int, height: Int) -> Bool {
  opaque
  (any tile in tiles { tile.x == 0 })
    and (any tile in tiles { tile.x == width - 1 })
    and (any tile in tiles { tile.y == 0 })
    and (any tile in tiles { tile.y == height - 1 })
}

// So no two are on one cell.
spec fn is_in_reading_order(tiles: [Tile]) -> Bool {
  opaque
  every later in 0..tiles.size, at in 0..later {
    tiles[at].y < tiles[later].y or (tiles[at].y == tiles[later].y and tiles[at].x < tiles[later].x)
  }
}

Footprint is Equal

pub type BadFootprint = empty | too_large | repeated_tile(Tile) | unknown_symbol(Char)

BadFootprint is Shown {
  fn text(self) -> Text {
    match self {
      :empty => "a footprint needs at least one tile"
      :too_large => "a footprint can't be more than {max_side} cells across"
      :repeated_tile(tile) => "the footprint has two tiles at ({tile.x}, {tile.y})"
      :unknown_symbol(symbol) => "'{symbol}' isn't one of a footprint's symbols"
    }
  }
}

// Makes a footprint from tiles in any order, and moves them up and left as far as they go. They
// don't have to touch each other.
pub fn Footprint.new(tiles: [Tile]) -> Footprint fails BadFootprint {
  claim fails == (tiles.is_empty() or not are_apart(tiles))
  claim if succeeds {
    result.tiles.size == tiles.size and any corner: Cell { are_moved(tiles, result.tiles, corner) }
  }

  if tiles.is_empty() { fail :empty }

  ordered = in_reading_order(tiles)
  prove are_apart(ordered) == are_apart(tiles)
  var left = ordered[0].x, right = ordered[0].x, top = ordered[0].y, bottom = ordered[0].y
  for index, tile in ordered {
    invariant every seen in ordered[..index] { left <= seen.x <= right and top <= seen.y <= bottom }
    invariant (any seen in ordered { seen.x == left }) and any seen in ordered { seen.x == right }
    invariant (any seen in ordered { seen.y == top }) and any seen in ordered { seen.y == bottom }
    invariant is_in_reading_order(ordered[..index])

    if index > 0 and (tile.x, tile.y) == (ordered[index - 1].x, ordered[index - 1].y) {
      fail :repeated_tile(tile)
    }

    (left, right) = (min(left, tile.x), max(right, tile.x))
    (top, bottom) = (min(top, tile.y), max(bottom, tile.y))
  }

  moved = ordered.map(tile => Tile { ..tile, x: tile.x - left, y: tile.y - top })
  prove are_moved(tiles, moved, Cell { x: left, y: top })
  Footprint { width: right - left + 1, height: bottom - top + 1, tiles: moved }
}

// No two are on one cell.
pub spec fn are_apart(tiles: [Tile]) -> Bool {
  every later in 0..tiles.size, at in 0..later {
    tiles[at].x != tiles[later].x or tiles[at].y != tiles[later].y
  }
}

// Each tile is among the others, but counted from a corner.
pub spec fn are_moved(tiles: [Tile], others: [Tile], corner: Cell) -> Bool {
  every tile in tiles {
    any other in others {
      other.x == tile.x - corner.x
        and other.y == tile.y - corner.y
        and other.needs == tile.needs
        and other.role == tile.role
    }
  }
}

// Reads a footprint from a picture with a line for each row, and a symbol for each cell:
//     needs          nothing  land  level land  water  road
//     solid          #        L     F           W      R
//     open           _        l     f           w      r
//     door                    d                        e
//     entrance       !
//     possible door  *                                 +
//     dug                     ~
// A dot or a space is no part of the footprint. For any other mix of needs, use `Footprint.new`.
pub fn Footprint.parse(picture: Str) -> Footprint fails BadFootprint {
  var tiles = List<Tile>()
  for row, line in picture.lines() {
    for column, symbol in line.char_list() {
      if symbol is '.' | ' ' { continue }
      needs = needs_of(symbol) else fail :unknown_symbol(symbol)
      x = Offset.of(column) else fail :too_large
      y = Offset.of(row) else fail :too_large
      tiles.push(Tile { x, y, needs, role: role_of(symbol) })
    }
  }

  Footprint.new(tiles)
}

table needs_of(symbol: Char) -> Needs? {
  '#' or '_' or '!' or '*' => Needs {}
  'L' or 'l' or 'd' or '~' => Needs { land: true }
  'F' or 'f'               => Needs { land: true, level: true }
  'W' or 'w'               => Needs { water: true }
  'R' or 'r' or 'e' or '+' => Needs { road: true }
  else                     => none
}

table role_of(symbol: Char) -> Role {
  '#' or 'A'..='Z' => :solid
  'd' or 'e'       => :door
  '!'              => :entrance
  '*' or '+'       => :possible_door
  '~'              => :dug
  else             => :open
}

// Returns the footprint as it lies on the map in this rotation.
pub fn Footprint.turned(self, rotation: Rotation) -> Footprint {
  claim result.tiles.size == @tiles.size
  claim @turns_into(result, rotation)
  claim if rotation is :north { result == self }

  match rotation {
    :north => self
    :east => @quarter_turned()
    :south => @half_turned()
    :west => @half_turned().quarter_turned()
  }
}

// The other footprint has each of this one's tiles where the rotation puts it, and no more.
pub spec fn Footprint.turns_into(self, other: Footprint, rotation: Rotation) -> Bool {
  opaque
  (other.width, other.height)
      == (if rotation is :north | :south { (@width, @height) } else { (@height, @width) })
    and (every tile in @tiles {
      any moved in other.tiles { @moves(tile, moved, rotation) }
    })
    and every moved in other.tiles {
      any tile in @tiles { @moves(tile, moved, rotation) }
    }
}

pub spec fn Footprint.moves(self, tile: Tile, moved: Tile, rotation: Rotation) -> Bool {
  (from_right, from_bottom) = (@width - 1 - tile.x, @height - 1 - tile.y)
  moved.needs == tile.needs and moved.role == tile.role and match rotation {
    :north => moved.x == tile.x and moved.y == tile.y
    :east => moved.x == from_bottom and moved.y == tile.x
    :south => moved.x == from_right and moved.y == from_bottom
    :west => moved.x == tile.y and moved.y == from_right
  }
}

fn Footprint.half_turned(self) -> Footprint {
  claim result.tiles.size == @tiles.size
  claim @turns_into(result, :south)

  last = @tiles.size - 1
  tiles = List.filled_by(@tiles.size, index => {
    tile = @tiles[last - index]
    Tile { ..tile, x: @width - 1 - tile.x, y: @height - 1 - tile.y }
  })

  Footprint { width: @width, height: @height, tiles }
}

// Each column becomes a row, so counting the tiles in each says where they go, with no sort.
fn Footprint.quarter_turned(self) -> Footprint {
  claim result.tiles.size == @tiles.size
  claim @turns_into(result, :east)

  var ends = List.filled(@width, 0)
  for at, tile in @tiles {
    // So far `ends` only counts the tiles in each column.
    invariant every column in 0..@width { ends[column] == in_column(@tiles[..at], column) }

    ends[tile.x] += 1
  }

  for column in 1..@width {
    invariant every each in 0..@width {
      ends[each] == if each < column { left_of(@tiles, each + 1) } else { in_column(@tiles, each) }
    }

    ends[column] += ends[column - 1]
  }

  var tiles = List.filled(@tiles.size, Tile { x: 0, y: 0 })
  for at, tile in @tiles {
    invariant every column in 0..@width {
      ends[column] == left_of(@tiles, column + 1) - in_column(@tiles[..at], column)
    }

    invariant every done in 0..at { @moves(@tiles[done], tiles[new_place(@tiles, done)], :east) }

    prove every done in 0..at { new_place(@tiles, done) != new_place(@tiles, at) } by {
      places_are_in_order(@tiles, done, at)
    }

    ends[tile.x] -= 1
    tiles[ends[tile.x]] = Tile { ..tile, x: @height - 1 - tile.y, y: tile.x }
  }

  proof placed_tiles_are_turned(self, tiles)
  proof sides_stay_touched(self, tiles, :east)
  Footprint { width: @height, height: @width, tiles }
}

pub spec fn has_role_at(tiles: [Tile], role: Role, x: Int, y: Int) -> Bool {
  any tile in tiles { tile.role == role and tile.x == x and tile.y == y }
}

// Returns the cells of the chosen tiles, in reading order. Each strip starts at a multiple of 64.
internal fn Footprint.strips_of(self, is_chosen: fn(Tile) -> Bool) -> List<Strip> {
  claim every x: Int, y: Int {
    is_listed(result, x, y)
      == any tile in @tiles { is_chosen(tile) and tile.x == x and tile.y == y }
  }

  var strips = List<Strip>(), strip = Strip.at(0, 0, 0)
  strips.reserve(@height)
  for at, tile in @tiles {
    invariant every x: Int, y: Int {
      (is_listed(strips, x, y) or strip.holds(x, y))
        == any done in @tiles[..at] { is_chosen(done) and done.x == x and done.y == y }
    }

    if not is_chosen(tile) { continue }
    x = tile.x - tile.x % 64
    if strip.x != x or strip.y != tile.y {
      if strip.bits != 0 { strips.push(strip) }
      strip = Strip.at(x, tile.y, 0)
    }

    strip.bits |= u64(1) << (tile.x % 64)
  }

  if strip.bits != 0 { strips.push(strip) }
  strips
}

// Returns the smallest rectangle around its barriers, which is empty if it has none.
internal fn Footprint.barrier_box(self) -> Rect {
  var box = no_cells
  for tile in @tiles {
    if tile.role.is_barrier() { box = box.joined(tile.cell().rect()) }
  }

  box
}

fn in_reading_order(tiles: [Tile]) -> List<Tile> { tiles.sorted_by(tile => (tile.y, tile.x)) }
