// Why counting the tiles in each column puts a quarter turn's tiles in reading order.
part of footprint

spec fn in_column(tiles: [Tile], column: Int) -> Int { tiles.count(tile => tile.x == column) }

spec fn left_of(tiles: [Tile], column: Int) -> Int { tiles.count(tile => tile.x < column) }

// Where a tile goes in the list: after those to its left, and those below it in its column.
spec fn new_place(tiles: [Tile], at: Int) -> Int {
  require 0 <= at < tiles.size
  claim left_of(tiles, tiles[at].x) <= result < left_of(tiles, tiles[at].x + 1)
  claim 0 <= result < tiles.size

  columns_add_up(tiles, tiles[at].x)
  left_of(tiles, tiles[at].x + 1) - in_column(tiles[..at], tiles[at].x) - 1
}

proof fn columns_add_up(tiles: [Tile], column: Int) {
  about in_column(tiles, column)
  claim left_of(tiles, column + 1) == left_of(tiles, column) + in_column(tiles, column)
}

proof fn places_are_in_order(tiles: [Tile], at: Int, later: Int) {
  require 0 <= at < later < tiles.size
  claim if tiles[at].x < tiles[later].x {
    new_place(tiles, at) < new_place(tiles, later)
  } else {
    new_place(tiles, at) > new_place(tiles, later)
  }

  prove in_column(tiles[..at], tiles[at].x) < in_column(tiles[..later], tiles[at].x)
}

proof fn every_place_is_taken(tiles: [Tile]) {
  claim every place in 0..tiles.size {
    any at in 0..tiles.size { new_place(tiles, at) == place }
  }

  prove every later in 0..tiles.size, at in 0..later {
    new_place(tiles, at) != new_place(tiles, later)
  } by {
    places_are_in_order(tiles, at, later)
  }

  places =
    range_list(0, tiles.size).map(at => if 0 <= at < tiles.size { new_place(tiles, at) } else { 0 })
  prove every place in places { range_list(0, tiles.size).has(place) } by {
    prove range_list(0, tiles.size)[place] == place
  }

  pigeonhole(places, place => place, range_list(0, tiles.size))
}

proof fn placed_tiles_are_turned(footprint: Footprint, placed: [Tile]) {
  spec tiles = footprint.tiles

  require placed.size == tiles.size
  require every at in 0..tiles.size {
    footprint.moves(tiles[at], placed[new_place(tiles, at)], :east)
  }

  claim every tile in tiles {
    any moved in placed { footprint.moves(tile, moved, :east) }
  }

  claim every moved in placed {
    any tile in tiles { footprint.moves(tile, moved, :east) }
  }

  claim is_in_reading_order(placed)

  every_place_is_taken(tiles)
  prove every a in 0..tiles.size, b in 0..tiles.size {
    if new_place(tiles, a) < new_place(tiles, b) {
      tiles[a].x < tiles[b].x or (tiles[a].x == tiles[b].x and tiles[a].y > tiles[b].y)
    }
  } by {
    if a < b { places_are_in_order(tiles, a, b) }
    if b < a { places_are_in_order(tiles, b, a) }
  }
}

proof fn sides_stay_touched(footprint: Footprint, placed: [Tile], rotation: Rotation) {
  require every tile in footprint.tiles {
    any moved in placed { footprint.moves(tile, moved, rotation) }
  }

  claim if rotation is :north | :south {
    touches_every_side(placed, footprint.width, footprint.height)
  } else {
    touches_every_side(placed, footprint.height, footprint.width)
  }
}

internal proof fn box_is_tight(footprint: Footprint) {
  claim (any tile in footprint.tiles { tile.x == 0 })
    and any tile in footprint.tiles { tile.x == footprint.width - 1 }
  claim (any tile in footprint.tiles { tile.y == 0 })
    and any tile in footprint.tiles { tile.y == footprint.height - 1 }
}

internal proof fn tiles_are_in_order(footprint: Footprint) {
  spec tiles = footprint.tiles

  claim every later in 0..tiles.size, at in 0..later {
    tiles[at].y < tiles[later].y or (tiles[at].y == tiles[later].y and tiles[at].x < tiles[later].x)
  }
}

// There's only one way to turn a footprint.
internal proof fn turns_agree(
  footprint: Footprint,
  a: Footprint,
  b: Footprint,
  rotation: Rotation,
) {
  require footprint.turns_into(a, rotation), footprint.turns_into(b, rotation)
  claim a.width == b.width and a.height == b.height
  claim (every tile in a.tiles { b.tiles.has(tile) })
    and every tile in b.tiles { a.tiles.has(tile) }
}
