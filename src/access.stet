// Rules out the sites where a building would cut a door off from the square.
//
// Most sites are cleared in bulk, by two tests that only a harmless site can pass. The rest are the
// suspects, and walls.stet judges each of those exactly.
import ./bitboard { Bitboard }
import ./bits
import ./erosion { Eroder, rectangles_of }
import ./footprint { Footprint }
import ./geometry { Area, Cell, Rows }
import ./islands
import ./ring { Ring, lanes }
import ./town { Town }
import ./walls { Outline, Trial, Walls }

// The solid cells of a turned footprint, in the forms that the tests need.
internal type Mass { internal readonly rectangles: List<Area>, ring: Ring?, outline: Outline }

internal fn Mass.new(turned: Footprint, pitch: Size) -> Mass {
  rectangles = rectangles_of(turned.tiles, tile => tile.role is :solid)
  Mass { rectangles, ring: Ring.around(rectangles, pitch), outline: Outline.new(turned, pitch) }
}

// What's known about a town's paths. It holds for any footprint.
internal type Access {
  // The cells that can be reached, and the islands that can't get in anyone's way.
  open: Bitboard,
  // One way from the square to each door that can be reached.
  routes: Bitboard,
  // The square, and the doors that can be reached.
  endpoints: Bitboard,
  walls: Walls,
  // The rest is scratch space.
  trial: Trial,
  eroder: Eroder,
  off_routes: List<u64>,
  no_endpoint: List<u64>,
}

internal fn Access.new(town: Town) -> Access {
  flood = town.flood(town.walkable())
  var doors = copy town.layer(:door)
  doors.keep_only(flood.reached)
  walls = Walls.new(flood.reached, doors, Cell { x: town.square.x, y: town.square.y })
  routes = flood.routes(doors)
  doors.fill_within(town.square, true)
  Access {
    open: islands.open_up(flood.reached, walls, doors),
    routes,
    endpoints: doors,
    trial: Trial.new(walls),
    walls,
    eroder: Eroder.new(),
    off_routes: [],
    no_endpoint: [],
  }
}

// `sites` has the words of `rows`, with a bit for each site where the building fits. This clears
// those where it would cut a door off.
internal simd fn Access.screen(edit self, edit sites: [u64], rows: Rows, mass: Mass) {
  ring = mass.ring else return  // With no solid cells, it's in nobody's way.

  // A building that stays off the routes leaves every door its way to the square.
  @off_routes.clear()
  @off_routes.extend(sites)
  @eroder.erode(edit @off_routes, rows, mass.rectangles, @routes, :clear)

  // So does one that people can walk around, unless some walk has to start or end in its box.
  @no_endpoint.clear()
  @no_endpoint.extend(sites)
  @eroder.erode(edit @no_endpoint, rows, [ring.box], @endpoints, :clear)

  start = @open.row_start(rows.top)
  for first in 0..sites.size by lanes {
    end = min(first + lanes, sites.size)
    if sites[first..end] == @off_routes[first..end] { continue }

    broken = ring.broken(@open.words, start + first)
    for index in first..end {
      bypassed = @no_endpoint[index] & ~broken[index - first]
      suspects = sites[index] & ~@off_routes[index] & ~bypassed
      bits.each_set(start + index, suspects, site => {
        if @trial.cuts_off_door(@walls, mass.outline, site) {
          sites[index] &= ~(u64(1) << (site & 63))
        }
      })
    }
  }
}
