// Rules out the sites where a building would cut a door off from the square.
//
// Most sites are cleared in bulk, by a test that only a harmless site can pass. The rest are the
// suspects, and walls.stet judges each of those exactly.
import ./bitboard { Bitboard }
import ./bits
import ./erosion { Eroder, rectangles_of }
import ./footprint { Footprint }
import ./geometry { Area, Cell, Rows }
import ./town { Town }
import ./walls { Outline, Trial, Walls }

// The solid cells of a turned footprint, in the forms that the tests need.
internal type Mass { internal readonly rectangles: List<Area>, outline: Outline }

internal fn Mass.new(turned: Footprint, pitch: Size) -> Mass {
  rectangles = rectangles_of(turned.tiles, tile => tile.role is :solid)
  Mass { rectangles, outline: Outline.new(turned, pitch) }
}

// What's known about a town's paths. It holds for any footprint.
internal type Access {
  reached: Bitboard,
  // One way from the square to each door that can be reached.
  routes: Bitboard,
  walls: Walls,
  // The rest is scratch space.
  trial: Trial,
  eroder: Eroder,
  off_routes: List<u64>,
}

internal fn Access.new(town: Town) -> Access {
  flood = town.flood(town.walkable())
  var doors = copy town.layer(:door)
  doors.keep_only(flood.reached)
  walls = Walls.new(flood.reached, doors, Cell { x: town.square.x, y: town.square.y })
  Access {
    routes: flood.routes(doors),
    reached: take flood.reached,
    trial: Trial.new(walls),
    walls,
    eroder: Eroder.new(),
    off_routes: [],
  }
}

// `sites` has the words of `rows`, with a bit for each site where the building fits. This clears
// those where it would cut a door off.
internal simd fn Access.screen(edit self, edit sites: [u64], rows: Rows, mass: Mass) {
  // A building that stays off the routes leaves every door its way to the square.
  @off_routes.clear()
  @off_routes.extend(sites)
  @eroder.erode(edit @off_routes, rows, mass.rectangles, @routes, :clear)

  start = @reached.row_start(rows.top)
  for index in 0..sites.size {
    suspects = sites[index] & ~@off_routes[index]
    bits.each_set(start + index, suspects, site => {
      if @trial.cuts_off_door(@walls, mass.outline, site) {
        sites[index] &= ~(u64(1) << (site & 63))
      }
    })
  }
}
