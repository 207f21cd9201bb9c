// A dozen odd-shaped footprints, from 1 by 1 to 24 by 16.
import sitefit { Footprint }

pub const pictures: [Str; 12] = [
  // A cottage.
  "FFF\nFFF\n.d.",
  // A well.
  "L",
  // An inn.
  "FFFFF\nFFFFF\nFF.d.\nFF...",
  // A dock.
  "LLWWWW\ndL...W",
  // A shop, which faces a road.
  "FFFF\nFFFF\nrerr",
  // A gatehouse, which stands over one.
  "LLrLL\nLLrLL\nLLrLL\nd....",
  // A mill, with its wheel in the water.
  ".LLL.\ndLLLW\n.LLLW\nll..w",
  // A farm and its yard.
  """
    LLLLLlll
    LLLLLlll
    LLdlllll
    LLllllLL
    llllllLL
    """,
  // A keep.
  """
    LLLLLLLLLLLL
    LLLLLLLLLLLL
    LL........LL
    LL........LL
    LL........LL
    LLLLL.dLLLLL
    """,
  // A market, whose stalls stand apart.
  """
    LL.LL.LL.
    LL.LL.LL.
    lllldllll
    LL.LL.LL.
    LL.LL.LL.
    """,
  // A cloister.
  """
    ..FFFFFFFFFF..
    LLLLLLLLLLLLLL
    LL..........LL
    LL...llll...LL
    LL...llll...LL
    LL....d.....LL
    LL..........LL
    LLLLLLllLLLLLL
    .....LllL.....
    """,
  // A castle.
  """
    LLL..................LLL
    LLLLLLLLLLLLLLLLLLLLLLLL
    LLL..................LLL
    .L......FFFFFFFF......L.
    .L......FFFFFFFF......L.
    .L......FFFFFFFF......L.
    .L......FFFFFFFF......L.
    .L.........d..........L.
    .L....................L.
    .L....................L.
    .L....................L.
    .L....................L.
    .L....................L.
    LLL..................LLL
    LLLLLLLLLLLllLLLLLLLLLLL
    LLL.......LllL.......LLL
    """,
]

// If they need ways in, their doors are entrances, but for the shop's, which is a possible door on
// a road. The well then has four possible doors.
pub fn footprints(need_ways_in: Bool) -> List<Footprint> {
  pictures.map(picture => {
    if not need_ways_in { return Footprint.parse(picture) }
    if picture == "L" { return Footprint.parse(".*.\n*L*\n.*.") }
    Footprint.parse(picture.replace("d", "!").replace("e", "+"))
  })
}
