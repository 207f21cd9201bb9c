# sitefit

A Stet package for settlement games. It finds every site on a map where an odd-shaped building can go, in all four rotations, and leaves out those that would cut an existing door off from the town square.

Add it with `stet add DIR games/sitefit`, where DIR is this folder.

```stet
import games/sitefit { Area, Footprint, Survey, Town }

fn main() {
  var town = Town.new(64, 64, square: Area { x: 10, y: 10, width: 4, height: 4 })
  town.paint(:land, Area { x: 0, y: 0, width: 40, height: 64 })
  town.paint(:water, Area { x: 40, y: 0, width: 24, height: 64 })

  pier = Footprint.parse("dLWWW\n.L..W")
  var survey = Survey.new(town, pier)
  Console.print("{survey.sites(:north).count()} sites face north")  // 63

  site = survey.nearest(30, 20) else return
  town.build(pier, site)
  survey.refresh(town)
  Console.print("{town.obstacles(pier, site)[0].reason}")  // occupied
}
```

demo/main.stet draws a village as it's built up: `stet build demo/main.stet -o tmp/demo && tmp/demo`.

## The map
A `Town` has a rectangular square and six independent layers: `land`, `water`, `level`, `road`, `built` and `door`. Load one with `set_layer(layer, Bitboard.of(width, height, (x, y) => …))`, and edit it with `paint` and `erase`. A side can be up to 32,768 cells.

People walk up, down, left and right, on the square, and on land or road that isn't built on. A door is the cell that they stand on to enter a building. `reachable()` and `reachable_doors()` say where they can get to.

## Footprints
`Footprint.parse` reads a picture, in which a dot or a space is no part of the building. For other mixes of needs, give `Footprint.new` a list of tiles.

| The cell needs | nothing | land | level land | water | road |
|-|-|-|-|-|-|
| and is built on | `#` | `L` | `F` | `W` | `R` |
| and stays open | `_` | `l` | `f` | `w` | `r` |
| and becomes a door | | `d` | | | `e` |

A footprint may have courtyards and separate parts. None of its cells may be on a building, and those that are built on may not be on a door or the square. A `Site` is a rotation, and the top left cell of the box around the turned footprint.

## Calls
| Call | What it does |
|-|-|
| `Survey.new(town, footprint)` | Finds all the sites. |
| `survey.sites(rotation)` | Returns their mask, which has `has(x, y)`, `count()`, `cells()`, and `row(y)` for the raw words. |
| `survey.fitting(rotation)` | The same, but with the sites that would cut a door off too. |
| `survey.nearest(x, y)` | Returns the site that centers the building nearest to a cell. A third argument lists the rotations to try. |
| `survey.refresh(town)` | Catches up with any edits. Until then, a survey describes the town as it was. |
| `survey.choose(footprint)` | Changes to another building, and reuses what's known about the paths. |
| `town.obstacles(footprint, site)` | Lists the cells that prevent a placement, each with its reason. |
| `town.build(footprint, site)` | Builds, or fails with those cells. It checks the town as it is now. |

## Speed
Each layer is eroded by the footprint with doubling shifts (src/erosion.stet). Two bulk tests then clear most sites of blocking anyone (src/access.stet). The rest are judged by the loops of wall that they would close, in a time that doesn't grow with the map (src/walls.stet).

These are milliseconds on one core of an AMD EPYC, for a map of 1024 by 1024, all four rotations, and footprints from 1 by 1 to 12 by 6. To time your own machine, run `stet build bench/main.stet -o tmp/bench && tmp/bench`.

| Map | A new survey, or a refresh after paths or doors change | A refresh after another small edit | `nearest` | `obstacles` |
|-|-|-|-|-|
| Lakes, woods and villages, 2,000 doors | 4 to 8 | 0.1 to 0.3 | under 0.1 | 1.5 |
| Scattered trees, 4,000 doors | 3 to 13 | 0.1 to 0.6 | under 0.1 | 1.3 |
| A maze, 5,000 doors | 10 to 13 | 0.1 to 0.3 | under 0.1 | 5 to 10 |

The time grows with the map's area: 2048 by 2048 takes about four times as long, and the largest map took 9 seconds and under 8 GB. A very large footprint that may be built over woods and lakes is slower too, at 70 ms for 64 by 40 on the first map.

## What's proved and what's tested
These are proved, for calls that return:
- `build` succeeds exactly when `obstacles` lists nothing, and a refused building changes nothing.
- When `obstacles` lists nothing, every cell of the turned footprint is on the map, has the layers that it needs, and has nothing in its way. That the turning is right, and that a bitboard reads back what was written, is only tested.

The rest is only tested:
- That a survey offers exactly the right sites, that none wraps around an edge, that no accepted building cuts a door off, and that `nearest` and `obstacles` give the right answers. These are compared with a model that works a cell at a time (src/model.tests), on random towns and footprints.
- That a refresh matches a full recalculation, over random lists of edits.
- On maps of 1024 by 1024, test/large_maps.stet builds and refreshes, and checks samples of the sites against a flood of the whole map.

Indexes and sums that the compiler couldn't prove safe are checked at run time.
