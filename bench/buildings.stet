// A dozen odd-shaped footprints, from 1 by 1 to 24 by 16.
import sitefit { Footprint, Needs, Tile }

const castle_picture: Str = """
  LLL..................LLL
  LLLLLLLLLLLLLLLLLLLLLLLL
  LLL..................LLL
  .L......FFFFFFFF......L.
  .L......FFFFFFFF......L.
  .L......FFFFFFFF......L.
  .L......FFFFFFFF......L.
  .L.........d..........L.
  .L....................L.
  .L....................L.
  .L....................L.
  .L....................L.
  .L....................L.
  LLL..................LLL
  LLLLLLLLLLLllLLLLLLLLLLL
  LLL.......LllL.......LLL
  """

const pictures: [Str; 12] = [
  // A cottage.
  "FFF\nFFF\n.d.",
  // A well.
  "L",
  // An inn.
  "FFFFF\nFFFFF\nFF.d.\nFF...",
  // A dock.
  "LLWWWW\ndL...W",
  // A shop, which faces a road.
  "FFFF\nFFFF\nrerr",
  // A gatehouse, which stands over one.
  "LLrLL\nLLrLL\nLLrLL\nd....",
  // A mill, with its wheel in the water.
  ".LLL.\ndLLLW\n.LLLW\nll..w",
  // A farm and its yard.
  """
    LLLLLlll
    LLLLLlll
    LLdlllll
    LLllllLL
    llllllLL
    """,
  // A keep.
  """
    LLLLLLLLLLLL
    LLLLLLLLLLLL
    LL........LL
    LL........LL
    LL........LL
    LLLLL.dLLLLL
    """,
  // A market, whose stalls stand apart.
  """
    LL.LL.LL.
    LL.LL.LL.
    lllldllll
    LL.LL.LL.
    LL.LL.LL.
    """,
  // A cloister.
  """
    ..FFFFFFFFFF..
    LLLLLLLLLLLLLL
    LL..........LL
    LL...llll...LL
    LL...llll...LL
    LL....d.....LL
    LL..........LL
    LLLLLLllLLLLLL
    .....LllL.....
    """,
  castle_picture,
]

// With ways in, their doors are entrances, but for the shop's, which is a possible door on a road.
// The well then has four possible doors.
pub type Style = plain | ways_in | moats

pub fn footprints(style: Style) -> List<Footprint> {
  pictures.map(picture => styled(picture, style))
}

// It's the largest of them.
pub fn castle(style: Style) -> Footprint { styled(castle_picture, style) }

fn styled(picture: Str, style: Style) -> Footprint {
  match style {
    :plain => Footprint.parse(picture)
    :ways_in => with_ways_in(picture)
    :moats => with_moat(Footprint.parse(picture))
  }
}

fn with_ways_in(picture: Str) -> Footprint {
  if picture == "L" { return Footprint.parse(".*.\n*L*\n.*.") }
  Footprint.parse(picture.replace("d", "!").replace("e", "+"))
}

// The moat is one cell away from the box, and has a causeway to the south.
fn with_moat(footprint: Footprint) -> Footprint {
  var tiles = footprint.tiles.map(tile => Tile { ..tile, x: tile.x + 2, y: tile.y + 2 })
  (right, bottom) = (footprint.width + 3, footprint.height + 3)
  for y in 0..=bottom {
    for x in 0..=right {
      is_rim = x == 0 or y == 0 or x == right or y == bottom
      if is_rim and (x, y) != (right / 2, bottom) {
        tiles.push(Tile { x, y, needs: Needs { land: true }, role: :dug })
      }
    }
  }

  Footprint.new(tiles)
}
