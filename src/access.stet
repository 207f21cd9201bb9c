// Rules out the sites where a building would cut a door off from the square.
import ./bitboard { Bitboard }
import ./bits
import ./geometry { Cell, Rows }
import ./town { Town }
import ./walls { Outline, Trial, Walls }

// What's known about a town's paths. It holds for any footprint.
internal type Access { reached: Bitboard, walls: Walls, trial: Trial }

internal fn Access.new(town: Town) -> Access {
  reached = town.reachable()
  var doors = copy town.layer(:door)
  doors.keep_only(reached)
  walls = Walls.new(reached, doors, Cell { x: town.square.x, y: town.square.y })
  Access { reached, trial: Trial.new(walls), walls }
}

// `sites` has the words of `rows`, with a bit for each site where the building fits. This clears
// those where it would cut a door off.
internal simd fn Access.screen(edit self, edit sites: [u64], rows: Rows, outline: Outline) {
  start = @reached.row_start(rows.top)
  for index in 0..sites.size {
    bits.each_set(start + index, sites[index], site => {
      if @trial.cuts_off_door(@walls, outline, site) { sites[index] &= ~(u64(1) << (site & 63)) }
    })
  }
}
