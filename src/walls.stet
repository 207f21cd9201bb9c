// Decides whether a building would cut a door off, without searching the map.
//
// Call a cell blocked if it can't be reached from the square. Blocked cells that touch, even at a
// corner, make up a wall, and the outside of the map is blocked too. A building cuts a door off
// exactly when it closes a loop of wall that has the door on one side and the square on the other.
//
// To tell which loops do, each reachable door sends a ray to the right, on along the bitboard's
// string of bits, and the square sends one that counts as minus all of them. A loop's tally is the
// rays that it crosses going down, less those that it crosses going up. But for its sign, that's
// the number of doors on the side away from the square. There are at most 2^30, so a tally that's
// kept modulo 2^32 is zero only if there are none.
//
// Loops run along the lines between cells. A *fence* is an unbroken horizontal line along the tops
// and bottoms of blocked cells, and crosses no ray. A *post* goes down the left side of a run of
// blocked cells, from one fence to another. The map's fences are joined once, which gives each its
// wall and its tally within that wall. A building then brings a few fences and posts of its own,
// and cuts a door off exactly when joining them to those that they touch gives a contradiction.
import ./bitboard { Bitboard }
import ./bits
import ./erosion { runs_of }
import ./footprint { Shape }
import ./forest { Forest, Link }
import ./geometry { Cell }
import ./ranks { Ranks }

// A corner of the grid has the position of the cell that's below it and to its right.
data Fence { first: u32, last: u32 }

data Post { corner: u32, above: u32, below: u32 }

// The fences and posts of a footprint's solid cells, with corners counted from its site.
internal type Outline { fences: List<Fence>, posts: List<Post> }

internal fn Outline.new(shape: Shape, pitch: Size) -> Outline {
  runs = runs_of(shape.tiles, tile => tile.role is :solid)
  sides = runs.flat_map(run => [run.y, run.y + 1].map(y => {
    Fence { first: u32(y * pitch + run.x), last: u32(y * pitch + run.x + run.width) }
  }))

  var fences = List<Fence>()
  for side in sides.sorted_by(fence => fence.first) {
    if fences.last() is some(previous) and side.first <= previous.last {
      fences[fences.size - 1].last = max(previous.last, side.last)
    } else {
      fences.push(side)
    }
  }

  posts = runs.map(run => {
    corner = run.y * pitch + run.x
    above = fences.partition_point(fence => fence.last < corner)
    below = fences.partition_point(fence => fence.last < corner + pitch)
    Post { corner: u32(corner), above: u32(above), below: u32(below) }
  })

  Outline { fences, posts }
}

type Rays { doors: Ranks, square: Size }

// Returns the tally of a post that starts at this corner.
inline fn Rays.crossed(self, corner: Size) -> u32 {
  @doors.before(corner) -% (if @square < corner { @doors.total } else { 0 })
}

// `ends` has a bit at each fence's first corner and at its last, which numbers the fences. `links`
// gives each one's wall, which is named by its first fence, and its tally there.
internal type Walls { rays: Rays, ends: Ranks, links: List<Link> }

// `square` is any one cell of the square, and `doors` has only those that can be reached.
internal simd fn Walls.new(reached: Bitboard, doors: Bitboard, square: Cell) -> Walls {
  (words, stride, pitch) = (reached.words[..], reached.stride(), reached.pitch())
  rays = Rays {
    doors: Ranks.new(words.size, index => doors.words[index]),
    square: reached.position(square.x, square.y),
  }

  var carry: u64 = 0
  ends = Ranks.new(words.size, index => {
    fenced = if index < stride { bits.all_ones } else { ~(words[index] & words[index - stride]) }
    fenced ^ ((fenced <<% 1) | replace(edit carry, fenced >> 63))
  })

  // The last fence goes on to the end of the board, so it has only one bit.
  var forest = Forest.new()
  forest.reset(ends.total / 2 + 1)
  for index in 1..words.size {
    bits.each_set(index, bits.gap_starts(words, index), corner => {
      (above, below) = (ends.before(corner) / 2, ends.before(corner + pitch) / 2)
      if not forest.join(above, below, rays.crossed(corner)) {
        panic("a wall is already between the square and a door that can be reached")
      }
    })
  }

  Walls { rays, ends, links: forest.flatten() }
}

// Where a building first touches a wall: its own fence, and that fence's tally in the wall.
data Contact { wall: u32, fence: u32, tally: u32 }

// Scratch space for trying sites. A wall has been touched if its slot leads to a contact that names
// it, so the slots never have to be cleared.
internal type Trial { forest: Forest, contacts: List<Contact>, slots: List<u32> }

internal fn Trial.new(walls: Walls) -> Trial {
  Trial { forest: Forest.new(), contacts: [], slots: List.filled(walls.links.size, u32(0)) }
}

// `site` is a position in the bitboard. The building has to be on the map there, with no solid cell
// on a door or the square.
internal inline fn Trial.cuts_off_door(
  edit self,
  walls: Walls,
  outline: Outline,
  site: Size,
) -> Bool {
  @forest.reset(outline.fences.size)
  for post in outline.posts {
    // A contradiction here means that the building has closed a loop by itself.
    gain = walls.rays.crossed(site + post.corner)
    if not @forest.join(post.above, post.below, gain) { return true }
  }

  @contacts.clear()
  for index, fence in outline.fences {
    first = walls.ends.before(site + fence.first) / 2
    end = (walls.ends.before(site + fence.last + 1) + 1) / 2
    for link in walls.links[first..end] {
      contact = Contact { wall: link.parent, fence: u32(index), tally: link.gain }
      if not @touch(contact) { return true }
    }
  }

  false
}

// Returns false if this closes a loop that has a door on the far side.
inline fn Trial.touch(edit self, contact: Contact) -> Bool {
  if @contacts.get(@slots[contact.wall]) is some(earlier) and earlier.wall == contact.wall {
    return @forest.join(earlier.fence, contact.fence, contact.tally -% earlier.tally)
  }

  @slots[contact.wall] = u32(@contacts.size)
  @contacts.push(contact)
  true
}
