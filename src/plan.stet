// Cuts a footprint's shapes into rectangles whose cells all ask the same of the map.
import ./footprint { Footprint, Needs, Tile }
import ./geometry { Area, Rect }

// Covers the chosen tiles with rectangles, each a stack of equal runs. They're fewest if the tiles
// are in reading order.
internal fn rectangles_of(tiles: [Tile], is_chosen: fn(Tile) -> Bool) -> List<Area> {
  claim every x: Int, y: Int {
    is_covered(result, x, y)
      == any tile in tiles { is_chosen(tile) and tile.x == x and tile.y == y }
  }

  var rectangles = List<Area>(), latest = Map<(Int, Int), Size>()
  runs = runs_of(tiles, is_chosen)
  for at, run in runs {
    invariant every x: Int, y: Int { is_covered(rectangles, x, y) == is_covered(runs[..at], x, y) }
    invariant every key, index in latest {
      index < rectangles.size and key.0 == rectangles[index].x and key.1 == rectangles[index].width
    }

    columns: (Int, Int) = (run.x, run.width)
    if latest.get(columns) is some(index)
        and rectangles[index].y + rectangles[index].height == run.y {
      rectangles[index].height += 1
    } else {
      latest[columns] = rectangles.size
      rectangles.push(run)
    }
  }

  rectangles
}

// Joins the chosen tiles that are side by side into areas of one row.
internal fn runs_of(tiles: [Tile], is_chosen: fn(Tile) -> Bool) -> List<Area> {
  claim every run in result { run.height == 1 }
  claim every x: Int, y: Int {
    is_covered(result, x, y)
      == any tile in tiles { is_chosen(tile) and tile.x == x and tile.y == y }
  }

  var runs = List<Area>()
  for tile in tiles {
    if not is_chosen(tile) { continue }
    if runs.last() is some(run) and run.y == tile.y and run.x + run.width == tile.x {
      runs[runs.size - 1].width += 1
    } else {
      runs.push(Area { x: tile.x, y: tile.y })
    }
  }

  runs
}

spec fn is_covered(areas: [Area], x: Int, y: Int) -> Bool {
  any area in areas { area.holds(x, y) }
}

// What a tile asks of the cell that it lies on, for its footprint to fit. A possible door asks
// nothing, not even that there's no building.
internal data Demand { needs: Needs, is_barrier: Bool, allows_building: Bool }

inline fn Demand.of(tile: Tile) -> Demand {
  claim every demand: Demand { demand.is_of(tile) == (demand == result) }

  allows_building = tile.role is :possible_door
  needs = if allows_building { Needs {} } else { tile.needs }
  Demand { needs, is_barrier: tile.role.is_barrier(), allows_building }
}

internal spec fn Demand.is_of(self, tile: Tile) -> Bool {
  @needs == (if tile.role is :possible_door { Needs {} } else { tile.needs })
    and @is_barrier == (tile.role is :solid | :dug)
    and @allows_building == (tile.role is :possible_door)
}

// A rectangle of one of a plan's shapes.
internal data Term { area: Area, shape: Size }

// All the rectangles whose cells have one demand, by width and then by height.
internal data Stage { demand: Demand, terms: List<Term> }

// `width` and `height` are the greatest of any shape.
internal type Plan {
  internal readonly map: Rect,
  internal readonly shapes: ProofOnly<List<Footprint>>,
  internal readonly shape_count: Size,
  internal readonly width: Int,
  internal readonly height: Int,
  internal readonly stages: List<Stage>,
}
  claim @shape_count == @shapes.size and @width >= 1 and @height >= 1
  claim every shape in @shapes {
    if has_room(@map, shape) { shape.width <= @width and shape.height <= @height }
  }
  claim every stage in @stages { stage.is_cut_from(@shapes, @map) }
  claim has_every_demand(@stages, @shapes, @map)

internal spec fn has_room(map: Rect, shape: Footprint) -> Bool {
  shape.width <= map.right - map.left and shape.height <= map.bottom - map.top
}

// Each tile's demand has a stage.
internal spec fn has_every_demand(stages: [Stage], shapes: [Footprint], map: Rect) -> Bool {
  opaque
  every shape in shapes, tile in shape.tiles {
    if has_room(map, shape) {
      any stage in stages { stage.demand.is_of(tile) }
    }
  }
}

// Its terms are in order, and cover just the tiles that have its demand.
internal spec fn Stage.is_cut_from(self, shapes: [Footprint], map: Rect) -> Bool {
  opaque
  are_in_order(@terms) and are_cut_from(@terms, @demand, shapes, map)
}

internal spec fn are_in_order(terms: [Term]) -> Bool {
  every at in 1..terms.size {
    (earlier, area) = (terms[at - 1].area, terms[at].area)
    earlier.width < area.width or (earlier.width == area.width and earlier.height <= area.height)
  }
}

internal spec fn are_cut_from(
  terms: [Term],
  demand: Demand,
  shapes: [Footprint],
  map: Rect,
) -> Bool {
  (every term in terms {
    term.shape < shapes.size
      and has_room(map, shapes[term.shape])
      and is_part(term.area, shapes[term.shape], demand)
  })
    and every index, shape in shapes {
      if has_room(map, shape) { covers_tiles(terms, index, shape, demand) }
    }
}

// Each cell of the area is a tile with this demand.
internal spec fn is_part(area: Area, shape: Footprint, demand: Demand) -> Bool {
  opaque
  0 <= area.x <= shape.width - area.width
    and 0 <= area.y <= shape.height - area.height
    and every x: Int, y: Int {
      if area.holds(x, y) {
        any tile in shape.tiles { demand.is_of(tile) and tile.x == x and tile.y == y }
      }
    }
}

internal spec fn covers_tiles(terms: [Term], index: Int, shape: Footprint, demand: Demand) -> Bool {
  every tile in shape.tiles {
    if demand.is_of(tile) {
      any term in terms { term.shape == index and term.area.holds(tile.x, tile.y) }
    }
  }
}

// It leaves out any shape that's too large for the map.
internal fn Plan.new(shapes: [Footprint], map: Rect) -> Plan {
  claim result.map == map and result.shapes == shapes

  var demands = List<Demand>(), width = 1, height = 1
  for index, shape in shapes {
    invariant every done in shapes[..index] {
      if has_room(map, done) {
        done.width <= width and done.height <= height and are_listed(done.tiles, demands)
      }
    }

    if not is_small_enough(shape, map) { continue }
    (width, height) = (max(width, shape.width), max(height, shape.height))
    list_demands(shape.tiles, edit demands)
  }

  // Water and roads are likeliest to rule out all the sites, and save the rest of the work.
  demands.sort_by(demand => (not demand.needs.water, not demand.needs.road))

  var stages = List<Stage>()
  for at, demand in demands {
    invariant stages.size == at and every index, stage in stages {
      stage.demand == demands[index] and stage.is_cut_from(shapes, map)
    }

    stages.push(Stage.new(demand, shapes, map))
  }

  Plan { map, shapes: proof_only(shapes), shape_count: shapes.size, width, height, stages }
}

inline fn is_small_enough(shape: Footprint, map: Rect) -> Bool {
  shape.width <= map.width() and shape.height <= map.height()
}

spec fn are_listed(tiles: [Tile], demands: [Demand]) -> Bool {
  every tile in tiles {
    any demand in demands { demand.is_of(tile) }
  }
}

inline fn list_demands(tiles: [Tile], edit demands: List<Demand>) {
  claim are_listed(tiles, demands) and every demand in old demands { demands.has(demand) }

  for tile in tiles { demands.push_unique(Demand.of(tile)) }
}

fn Stage.new(demand: Demand, shapes: [Footprint], map: Rect) -> Stage {
  claim result.demand == demand and result.is_cut_from(shapes, map)

  var terms = List<Term>()
  for index, shape in shapes {
    invariant are_cut_from(terms, demand, shapes[..index], map)

    if not is_small_enough(shape, map) { continue }
    more = terms_of(shape, index, demand)
    terms.extend(more)
  }

  terms.sort_by(term => (term.area.width, term.area.height))
  Stage { demand, terms }
}

inline fn terms_of(shape: Footprint, index: Size, demand: Demand) -> List<Term> {
  claim every term in result { term.shape == index and is_part(term.area, shape, demand) }
  claim covers_tiles(result, index, shape, demand)

  areas = rectangles_of(shape.tiles, tile => Demand.of(tile) == demand)
  prove every area in areas { is_part(area, shape, demand) } by {
    prove is_covered(areas, area.x, area.y)
    prove is_covered(areas, area.x + area.width - 1, area.y + area.height - 1)
  }

  terms = areas.map(area => Term { area, shape: index })
  terms
}
