// A map's layers and its town square.
part placement

import ./bitboard { Bitboard }
import ./bits
import ./footprint { Footprint, Needs, Rotation, Tile, has_role_at, tiles_are_in_order }
import ./geometry { Area, Cell, Coordinate, OffMap, Rect, Side, Strip, is_listed }
import ./paths { Ground, cut_off_by, ground_changed, is_exact, walkable_cells }
import ./walks { Cells, cells_where, is_reached, largest_map, same_ground }

// The layers are independent, so a road over water is a bridge, and a cell with neither land nor
// water is a cliff. `built` has the cells under buildings, and `door` those that people stand on to
// enter one.
pub type Layer = land | water | level | road | built | door

pub type Town {
  pub readonly width: Side,
  pub readonly height: Side,
  pub readonly square: Area,
  // These are in the order of Layer's cases.
  layers: List<Bitboard>,
  // The cells that people can walk to. Every edit keeps it exact.
  internal readonly reached: Bitboard,
}
  claim @square.is_within(@width, @height)
  claim @layers.size == 6
  claim every cells in @layers { cells.width == @width and cells.height == @height }
  claim @reached.width == @width and @reached.height == @height
  claim is_exact(@reached, ground_in(@layers, @square), @square)
  claim every method {
    @width == old @width and @height == old @height and @square == old @square
  }

Town is Equal

// Whether a layer has a cell.
pub spec fn Town.holds(self, layer: Layer, x: Int, y: Int) -> Bool {
  @layers[Int(layer)].holds(x, y)
}

// Whether people can walk to a cell from the square. This is defined by the layers alone.
pub spec fn Town.can_reach(self, cell: Cell) -> Bool {
  is_reached(ground_in(@layers, @square), @square, cell)
}

// The cells that people can stand on.
pub spec fn ground_in(layers: [Bitboard], square: Area) -> Cells {
  require layers.size == 6

  walkable_cells(layers[Int(Layer.land)], layers[Int(Layer.road)], layers[Int(Layer.built)], square)
}

// This takes a town's fields, since it's needed in the middle of an edit.
inline fn ground_of(layers: [Bitboard], square: Area) -> Ground {
  proved require layers.size == 6
    and paths.is_on(square, layers[0])
    and every cells in layers { cells.is_size_of(layers[0]) }

  Ground.new(layers[Int(Layer.land)], layers[Int(Layer.road)], layers[Int(Layer.built)], square)
}

// It has the layers of the earlier town, but for an area of one of them that's all set or all
// clear.
pub spec fn Town.is_edit_of(self, before: Town, edited: Layer, area: Area, is_set: Bool) -> Bool {
  every layer: Layer, x: Int, y: Int {
    @holds(layer, x, y)
      == if layer == edited and area.holds(x, y) { is_set } else { before.holds(layer, x, y) }
  }
}

// A layer wasn't the size of the map.
pub data WrongSize { width: Side, height: Side }

WrongSize is Shown {
  fn text(self) -> Text {
    "a layer of {@width} by {@height} cells isn't the size of the map"
  }
}

// Returns a town whose layers are all empty.
pub fn Town.new(width: Side, height: Side, square: Area) -> Town fails OffMap {
  claim fails == not square.is_within(width, height)
  claim if succeeds {
    result.width == width and result.height == height and result.square == square
  }

  claim if succeeds {
    every layer: Layer, x: Int, y: Int { not result.holds(layer, x, y) }
  }

  if not square.is_within(width, height) { fail OffMap { area: square } }
  empty = Bitboard.new(width, height)
  var reached = copy empty
  reached.fill_within(square, true)
  layers = List.filled(Layer.all.size, empty)
  proof paths.only_the_square(reached, ground_in(layers, square), square)
  Town { width, height, square, layers, reached }
}

pub fn Town.layer(self, layer: Layer) -> read Bitboard {
  claim result.width == @width and result.height == @height
  claim every x: Int, y: Int { result.holds(x, y) == @holds(layer, x, y) }

  @layers[Int(layer)]
}

// Replaces a whole layer.
pub fn Town.set_layer(edit self, layer: Layer, take cells: Bitboard) fails WrongSize {
  claim fails == (cells.width != @width or cells.height != @height)
  claim if fails { identical(self, old self) }
  claim if succeeds {
    every other: Layer, x: Int, y: Int {
      @holds(other, x, y)
        == if other == layer { cells.holds(x, y) } else { (old self).holds(other, x, y) }
    }
  }

  if cells.width != @width or cells.height != @height {
    fail WrongSize { width: cells.width, height: cells.height }
  }

  may_move_paths = layer is :land | :road | :built and cells != @layer(layer)
  @layers[Int(layer)] = cells
  if may_move_paths { @reached = ground_of(@layers, @square).flood_from_square() }
}

// Adds an area to a layer. Like any change to the terrain, this may cut doors off.
pub fn Town.paint(edit self, layer: Layer, area: Area) fails OffMap {
  claim fails == not area.is_within(@width, @height)
  claim if fails { identical(self, old self) } else { @is_edit_of(old self, layer, area, true) }

  @layers[Int(layer)].fill(area, true)
  ground = ground_of(@layers, @square)
  proof ground_changed(
    @reached,
    ground_in(old @layers, @square),
    ground.cells(),
    @square,
    area.rect(),
  )
  match layer {
    :land | :road => ground.open_up(edit @reached, area.rect())
    :built => ground.close_off(edit @reached, area.rect())
    :water | :level | :door => {}
  }
}

// Removes an area from a layer.
pub fn Town.erase(edit self, layer: Layer, area: Area) fails OffMap {
  claim fails == not area.is_within(@width, @height)
  claim if fails { identical(self, old self) } else { @is_edit_of(old self, layer, area, false) }

  @layers[Int(layer)].fill(area, false)
  ground = ground_of(@layers, @square)
  proof ground_changed(
    @reached,
    ground_in(old @layers, @square),
    ground.cells(),
    @square,
    area.rect(),
  )
  match layer {
    :land | :road => ground.close_off(edit @reached, area.rect())
    :built => ground.open_up(edit @reached, area.rect())
    :water | :level | :door => {}
  }
}

// Returns the cells that people can walk to from the square.
pub fn Town.reachable(self) -> Bitboard {
  claim every cell: Cell { result.holds(cell.x, cell.y) == @can_reach(cell) }

  @reached
}

// Returns the doors that people can walk to from the square, which are those that are protected.
pub fn Town.reachable_doors(self) -> Bitboard {
  claim every cell: Cell {
    result.holds(cell.x, cell.y) == (@holds(:door, cell.x, cell.y) and @can_reach(cell))
  }

  Bitboard.of_words(@width, @height, (x, y) => @reached.word(x, y) & @layer(:door).word(x, y))
}

internal inline fn Town.rect(self) -> Rect { Rect.at(0, 0, @width, @height) }
