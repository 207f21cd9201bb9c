// A map's layers and its town square.
part paths, placement

import ./bitboard { Bitboard }
import ./bits
import ./footprint { Footprint, Rotation, Tile }
import ./geometry { Area, Cell, Coordinate, OffMap, Rect, Side, Strip }
import ./grid { Grid }

// The layers are independent, so a road over water is a bridge, and a cell with neither land nor
// water is a cliff. `built` has the cells under buildings, and `door` those that people stand on to
// enter one.
pub type Layer = land | water | level | road | built | door

pub type Town {
  pub readonly width: Side,
  pub readonly height: Side,
  pub readonly square: Area,
  // These are in the order of Layer's cases.
  layers: List<Bitboard>,
  // The cells that people can walk to. Every edit keeps it exact.
  internal readonly reached: Bitboard,
}

Town is Equal

// A layer wasn't the size of the map.
pub data WrongSize { width: Side, height: Side }

WrongSize is Shown {
  fn text(self) -> Text {
    "a layer of {@width} by {@height} cells isn't the size of the map"
  }
}

// Returns a town whose layers are all empty.
pub fn Town.new(width: Side, height: Side, square: Area) -> Town fails OffMap {
  if not square.is_within(width, height) { fail OffMap { area: square } }
  empty = Bitboard.new(width, height)
  var reached = copy empty
  reached.fill_within(square, true)
  Town { width, height, square, layers: Layer.all.map(_ => empty), reached }
}

pub fn Town.layer(self, layer: Layer) -> read Bitboard { @layers[Int(layer)] }

// Replaces a whole layer.
pub fn Town.set_layer(edit self, layer: Layer, take cells: Bitboard) fails WrongSize {
  if cells.width != @width or cells.height != @height {
    fail WrongSize { width: cells.width, height: cells.height }
  }

  may_move_paths = layer is :land | :road | :built and cells != @layer(layer)
  @layers[Int(layer)] = cells
  if may_move_paths { @reached = @flood_from_square() }
}

// Adds an area to a layer. Like any change to the terrain, this may cut doors off.
pub fn Town.paint(edit self, layer: Layer, area: Area) fails OffMap {
  @layers[Int(layer)].fill(area, true)
  match layer {
    :land | :road => @open_up(area.rect())
    :built => @close_off(area.rect())
    :water | :level | :door => {}
  }
}

// Removes an area from a layer.
pub fn Town.erase(edit self, layer: Layer, area: Area) fails OffMap {
  @layers[Int(layer)].fill(area, false)
  match layer {
    :land | :road => @close_off(area.rect())
    :built => @open_up(area.rect())
    :water | :level | :door => {}
  }
}

// Returns the cells that people can walk to from the square.
pub fn Town.reachable(self) -> Bitboard { @reached }

// Returns the doors that people can walk to from the square, which are those that are protected.
pub fn Town.reachable_doors(self) -> Bitboard {
  Bitboard.of_words(@width, @height, (x, y) => @reached.word(x, y) & @layer(:door).word(x, y))
}

internal inline fn Town.rect(self) -> Rect { Rect.at(0, 0, @width, @height) }
