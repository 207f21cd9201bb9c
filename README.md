# sitefit

A Stet package for settlement games. It finds every site on a map where an odd-shaped building can go, in all four rotations, and leaves out those that would cut an existing door off from the town square. A footprint can also require a way in, and is then offered only where people could walk to its door. It can dig its own pond or moat, too.

Add it with `stet add DIR games/sitefit`, where DIR is this folder.

```stet
import games/sitefit { Area, Footprint, Survey, Town }

fn main() {
  var town = Town.new(64, 64, square: Area { x: 10, y: 10, width: 4, height: 4 })
  town.paint(:land, Area { x: 0, y: 0, width: 40, height: 64 })
  town.paint(:water, Area { x: 40, y: 0, width: 24, height: 64 })

  pier = Footprint.parse("dLWWW\n.L..W")
  var survey = Survey.new(town, pier)
  Console.print("{survey.sites(:north).count()} sites face north")  // 63

  site = survey.nearest(30, 20) else return
  town.build(pier, site)
  survey.refresh(town)
  Console.print("{town.obstacles(pier, site)[0].reason}")  // occupied
}
```

demo/main.stet draws a village as it's built up: `stet build demo/main.stet -o tmp/demo && tmp/demo`.

## The map
A `Town` has a rectangular square and six independent layers: `land`, `water`, `level`, `road`, `built` and `door`. Load one with `set_layer(layer, Bitboard.of(width, height, (x, y) => …))`, and edit it with `paint` and `erase`. A side can be up to 32,768 cells.

People walk up, down, left and right, on the square, and on land or road that isn't built on. A door is the cell that they stand on to enter a building. `reachable()` and `reachable_doors()` say where they can get to.

## Footprints
`Footprint.parse` reads a picture, in which a dot or a space is no part of the building. For other mixes of needs, give `Footprint.new` a list of tiles.

| The cell needs | nothing | land | level land | water | road |
|-|-|-|-|-|-|
| and is built on | `#` | `L` | `F` | `W` | `R` |
| and stays open | `_` | `l` | `f` | `w` | `r` |
| and becomes a door | | `d` | | | `e` |
| and is an entrance | `!` | | | | |
| and is a possible door | `*` | | | | `+` |
| and is dug | | `~` | | | |

A footprint may have courtyards and separate parts. None of its cells may be on a building, apart from possible doors, and those that are built on or dug may not be on a door or the square. A `Site` is a rotation, and the top left cell of the box around the turned footprint.

A plain door needn't be reachable. To require a way in, use either or both of these, which in a list of tiles have the roles `entrance` and `possible_door`:
- An **entrance** is a door that people must be able to walk to from the square once the building stands.
- A **possible door** is one of several places where the door could go. It *serves* if it has the terrain that it needs, isn't on a building, and can be walked to once the building stands. At least one must, and the first in reading order on the map becomes the door. The others only have to be on the map, so houses such as `*L*` can stand wall to wall.

A site that lacks its way in has obstacles with the reason `no_way_in`.

A **dug** cell is part of a pond or a moat, as in `LL~`. Building turns it into ordinary water, which isn't land, level, road or built. In a list of tiles it has the role `dug` and any needs, which are judged before building, so a moat that needs nothing can run into a river. It may not be on the square, or on any door, even one that's cut off. Nobody can walk on it afterward, so a site is refused if its dug cells would cut off a door or its way in.

## Calls
| Call | What it does |
|-|-|
| `Survey.new(town, footprint)` | Finds all the sites. |
| `survey.sites(rotation)` | Returns their mask, which has `has(x, y)`, `count()`, `cells()`, and `row(y)` for the raw words. |
| `survey.fitting(rotation)` | The same, but with the sites that would cut a door off, or have no way in, too. |
| `survey.nearest(x, y)` | Returns the site that centers the building nearest to a cell. A third argument lists the rotations to try. |
| `survey.refresh(town)` | Catches up with any edits. Until then, a survey describes the town as it was. |
| `survey.choose(footprint)` | Changes to another building. It reuses what's known about the paths, and about buildings that were chosen lately. |
| `town.obstacles(footprint, site)` | Lists the cells that prevent a placement, each with its reason. |
| `town.preview(footprint, site)` | Lists the cells that the building would have as its doors, in reading order. It's empty if the site would be refused. |
| `town.build(footprint, site)` | Builds, or fails with those cells. It checks the town as it is now. |

## Speed
The footprint is cut into rectangles (src/plan.stet), and the layers are eroded by those with doubling shifts (src/erosion.stet). Two bulk tests then settle whether most sites block anyone (src/access.stet), and the rest are judged by the loops of wall that they would close (src/walls.stet). For a way in, the sites whose doorways are out of reach already are sifted out (src/entry.stet), and a small flood settles most others (src/approach.stet), before the loops do. A wide footprint, or one with many doorways, has its whole box flooded at once (src/basin.stet). A town keeps its reachable cells up to date (src/paths.stet). A refresh looks only at a window around each change (src/changes.stet), screens each site in those once (src/patches.stet), and starts again if that's quicker.

These times are for one core of an Intel Xeon with AVX-512, on a map of 2048 by 2048. They're the best runs on a shared machine, where others took up to 1.7 times as long. With AVX2 alone they're about a tenth longer. To time your own machine, run `stet build bench/play.stet -o tmp/play && tmp/play`, or bench/main.stet for single calls.

| | Lakes, woods and villages, 8,000 doors | Scattered trees, 16,000 doors |
|-|-|-|
| A spell of 500 turns, with a dozen footprints up to 24 by 16 (bench/spell.stet) | 105 ms | 70 ms |
| Loading the town | 3.5 ms | 0.7 ms |
| A new survey | 4 to 15 ms | 1 to 8 ms |
| `choose`, the first time for a footprint | 1 to 12 ms | 0.2 to 7 ms |
| `choose`, after that | 0.1 to 2 ms | 0.1 to 2 ms |
| `refresh` after one edit | 15 µs | 12 µs |
| `obstacles` | 1.5 µs | 1.2 µs |
| `nearest` | 0.6 µs | 0.6 µs |

That whole program peaks at 14 MB. Reading every word of all four masks in each turn adds about 25 ms to a spell. A survey of the largest map took 2 seconds and under 2 GB.

Footprints that need a way in take longer to survey, and their refreshes keep to the same limits. These times are for the same dozen with entrances or possible doors (`tmp/play 20 ways-in`), on one core of an AMD EPYC with AVX-512, where the spells above take 112 and 79 ms.

| With a way in | Lakes, woods and villages | Scattered trees |
|-|-|-|
| A spell of 500 turns | 300 ms | 225 ms |
| A new survey | 7 to 26 ms, and 39 for the 24 by 16 castle | 1 to 24 ms |
| `choose`, the first time for a footprint | 3 to 22 ms, and 35 for the castle | 0.1 to 23 ms |
| `choose`, after that | 0.5 to 3 ms | 0.1 to 3 ms |
| `refresh` after one edit | 24 µs | 18 µs |
| `refresh` after a bridge opens half the map | 7 to 31 ms, and 45 for the castle | 1 to 31 ms |
| `obstacles` | 1.6 µs | 1.3 µs |
| `preview` | 0.1 to 2 µs | 0.1 to 3 µs |
| `nearest` | 0.7 µs | 0.7 µs |

On an open meadow of that size, such a bridge takes 4 ms to refresh for `LL/!.`. On the largest map it took up to 2 seconds, and that program peaked at 4 GB.

A dug cell costs as much to survey as a solid one, and refreshes keep to the same limits. These times are for the first dozen with a moat around each (`tmp/play 20 moats`), on a busy Intel Xeon where the spells without moats took 167 and 114 ms.

| With a moat | Lakes, woods and villages | Scattered trees |
|-|-|-|
| A spell of 500 turns | 220 ms | 190 ms |
| A new survey | 7 to 15 ms | 1 to 14 ms |
| `choose`, for a footprint that's remembered | 0.7 to 2 ms | 0.2 to 2 ms |
| `refresh` after one edit | 33 µs | 25 µs |
| `obstacles` | 5 µs | 4 µs |

Copies of a map with more cells than 1024 by 1024 share their memory until they're edited, so **such a bitboard, town or survey can't be a `const`**. A smaller one can, and its refresh takes up to 0.1 ms, to compare the towns word by word.

These are slower:
- A refresh after many edits, or after one that matters far away, such as a river's second bridge, can take as long as a new survey and about half a frame more. A `choose` can take twice as long as a new survey and about half a frame more, after any number of edits. Both hold however the buildings and the edits are spread over the map.
- Where nearly every site needs the exact check, a survey takes far more than a frame. In a maze it's 80 ms for 1 by 1, and 700 ms for a small footprint that may be built over the walls. A refresh there can take as long, even after an edit to one cell. A footprint of 64 by 40 with a courtyard, which may be built over anything, takes seconds. With an entrance, a maze takes 0.7 seconds for `L!`, and 1.5 for `##/#!`.
- A way in that leads along a narrow path inside a moat or a wall needs the exact check at many sites. With ways in, those moated footprints take up to 0.4 seconds to survey, and 0.6 if their moats need nothing. `~~~~~/~LLL~/~LLL~/~~!~~` takes under 30 ms.
- A walled yard of 24 by 16 that needs nothing takes 1.5 seconds among lakes and woods, with one possible door or with 68. A moated keep of that size takes 0.2 seconds with one entrance, and 0.4 with 24 possible doors. Going back to either takes 5 to 15 ms.
- A footprint whose box has room for other people's doors takes longer as the box grows. Among scattered houses, a diagonal wall takes 0.2 seconds at 30 or 31 cells, 0.25 at 40, and 1.2 at 100. **There's one step, from 30 cells across to 31,** or up to four cells later for a courtyard. Among lakes or trees, that wall goes from 60 ms to about 200 there.
- A very large moat or canal that needs no terrain fits nearly everywhere, and is slow to judge. A moat of 40 by 40 around a keep with an entrance takes up to 1.7 seconds to survey, and 10 to 90 ms to refresh after one is built, even on a meadow. A canal of 500 cells takes up to 4 seconds, and up to 0.8 to refresh.
- `obstacles` takes about 1 ms for a site on one of a river's two distant bridges, and up to 9 ms in a maze.
- `nearest` takes 0.3 ms from the far side of half a map whose sites fit but have no way in.
- A survey has limited room for the sites that it has withheld. A footprint that often blocks its own way in, as a narrow gateway among trees does, may crowd out the others. Of those that need more than all the room, it remembers only the last, and works the others out again when they're chosen.
- An edit to `land`, `road` or `built` also updates the reachable cells. That's at least 40 ns for one cell, and a flood of the map if it opens or cuts off much of it. So load a map with `set_layer`.

## What's proved and what's tested
`stet prove` proves the following for every town, footprint and order of calls. The proofs are about calls that return. It's only tested that no call panics or runs forever.

**Towns**
- No building that `build` accepts cuts a door off: each door that people could walk to from the square, they still can. A walk is defined a step at a time (src/walks.stet), from the layers alone.
- `reachable()` has exactly the cells that people can walk to, after any edits, and `reachable_doors()` exactly the doors among them.
- `obstacles` lists every obstacle, including the doors that would be cut off and the ways in that are missing, and no false one. It's only tested that they're in order, with none listed twice.
- `build` succeeds exactly when there's no obstacle. It then adds the solid cells to `built` and just the cells of its preview to `door`, makes each dug cell water and takes it out of `land`, `level` and `road`, and leaves the layers otherwise alone. A refused building changes nothing, and comes with its obstacles.
- `build` never changes the terrain of the square, of a cell that's already built on, or of one that has a door, even if that's cut off.
- Once `build` accepts a building, each of its entrances is a door that people can walk to. If it has possible doors, it took one, and people can walk to that too.
- `preview` lists just the plain doors, the entrances and the first possible door that serves, in reading order, or nothing if there's an obstacle.
- `paint`, `erase` and `set_layer` change just the cells that they're given. They refuse exactly what doesn't fit the map, and then change nothing.

**Surveys**
- `fitting` has exactly the sites where every cell of the turned footprint has what it needs and nothing is in the way. For this, a possible door only has to be on the map.
- After any `refresh` or `choose`, `fitting` matches a full recalculation for the town that the survey last saw.
- Every site that's offered is in `fitting`, so none hangs over an edge or wraps around one.
- `nearest` returns an offered site, no offered site in the rotations that were asked for is nearer, and ties go as NOTES.md says. It returns none only if none is offered.

**Footprints and bitboards**
- `turned` puts each tile where the rotation should, and adds none. `Footprint.new` keeps the tiles that it's given, and refuses only an empty list or two tiles on one cell. Reading a picture is only tested.
- A bitboard of any size reads back what was written, and `count`, `cells` and `row` agree with `has`.
- `Bitboard.of` sets just the cells that its closure picks. That's proved for this repository's closures that change nothing, and not for yours.

**It's only tested that a survey offers a site exactly when `build` would accept it.** The unproved part is which fitting sites it withholds because they'd cut off a door or have no way in, whether the survey is new or has had a `refresh` or a `choose`. A mistake there would light up a site that `build` then refuses, or hide one that it would accept. It couldn't cut a door off, or let in a building with no way in, since `build` reads nothing of a survey. These tests check it:
- On small random towns, the masks are compared with a model that works a cell at a time (src/model.tests), and with a new survey after random edits.
- test/long_games.stet plays 24 games of 200 turns, on maps of up to 330 by 330 and one of 1100 by 960, with footprints of up to 24 by 16. It plays 12 more with ways in, of which the one on the large map has 30 turns. test/digging_games.stet plays 12 like those with dug cells, and test/doorway_games.stet 6 with dozens of doorways. In each turn they compare all the masks with a new survey's, and an area of them with `obstacles`. To play more, give any of those scripts their number.
- On maps of 1024 by 1024, test/large_maps.stet builds and refreshes, and checks samples of the sites against a plain flood of the whole map. test/large_moats.stet does the same for a pond and a moat.
- On maps of 2048 by 2048, test/spells.stet plays the benchmark's spell, and compares a digest of its answers with that of the package's first version.

Speed is only tested. These scripts only compare times with each other, and give a late call up to seven tries, so no test checks that a call fits in a frame:
- On maps of 2048 by 2048, test/upheaval_times.sh plays games with floods, rivers and walls, with and without ways in or moats. It holds each `refresh` and `choose` to the limits above, with an eighth of a new survey's time more for a refresh, to allow for noise. test/quarter_times.sh does the same where one quarter of the map is busy, with up to 8,192 edits at a time.
- test/survey_times.sh holds the yard and the keep to four times their forms with one doorway, and walls of 31 and 40 cells to four times one of 30. On smaller maps it does much the same for random walled compounds, and for five kinds of wall as they grow.

Indexes, sums and the `require` lines of helpers are checked at run time, where the compiler couldn't prove them safe. The longer lemmas are in src/proofs/, and `stet doc FILE --code` prints a file without its proofs.
