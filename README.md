# sitefit

This is a Stet package for settlement games, which lights up all the places where a chosen building can go. It finds every site on a map that suits an odd-shaped footprint, in all four rotations, and leaves out those that would cut an existing door off from the town square. A footprint can also require a way in, and is then offered only where people could walk to its door. It can dig its own pond or moat, too.

## Placing a building
Describe your map as a `Town`, and your building as a `Footprint`. A `Survey` then has all the sites, and you refresh it whenever the town has changed.

To try it, run `stet add DIR games/sitefit` in your project, where DIR is this folder. Save this program there as pier.stet, and run `stet run pier.stet`.

```stet
import games/sitefit { Area, Footprint, Survey, Town }

fn main() {
  // The west of the map is land, and the east is water.
  var town = Town.new(64, 64, square: Area { x: 10, y: 10, width: 4, height: 4 })
  town.paint(:land, Area { x: 0, y: 0, width: 40, height: 64 })
  town.paint(:water, Area { x: 40, y: 0, width: 24, height: 64 })

  // A pier has a door, two cells on land and four over water.
  pier = Footprint.parse("dLWWW\n.L..W")
  var survey = Survey.new(town, pier)
  Console.print("{survey.sites(:north).count()} sites face north")

  // The player points at (30, 20), and builds at the nearest site.
  site = survey.nearest(30, 20) else return
  town.build(pier, site)
  survey.refresh(town)
  reason = town.obstacles(pier, site)[0].reason
  Console.print("built at ({site.x}, {site.y}), which is now {reason}")
}
```

It prints:

```
63 sites face north
built at (38, 19), which is now occupied
```

For a longer example, `stet run demo/main.stet` in this folder draws a village as it's built up. NOTES.md has the finer rules, such as how to demolish a building.

## The map
A `Town` has a rectangular square and six independent layers: `land`, `water`, `level`, `road`, `built` and `door`. Load one with `set_layer(layer, Bitboard.of(width, height, (x, y) => …))`, and edit it with `paint` and `erase`. A side can be up to 32,768 cells.

People walk up, down, left and right, on the square, and on land or road that isn't built on. A door is the cell that they stand on to enter a building. `reachable()` and `reachable_doors()` say where they can get to.

## Footprints
`Footprint.parse` reads a picture, in which a dot or a space is no part of the building. For other mixes of needs, give `Footprint.new` a list of tiles.

| The cell needs | nothing | land | level land | water | road |
|-|-|-|-|-|-|
| and is built on | `#` | `L` | `F` | `W` | `R` |
| and stays open | `_` | `l` | `f` | `w` | `r` |
| and becomes a door | | `d` | | | `e` |
| and is an entrance | `!` | | | | |
| and is a possible door | `*` | | | | `+` |
| and is dug | | `~` | | | |

A footprint may have courtyards and separate parts. None of its cells may be on a building, apart from possible doors, and those that are built on or dug may not be on a door or the square. A `Site` is a rotation, and the top left cell of the box around the turned footprint.

A plain door needn't be reachable. To require a way in, use either or both of these, which in a list of tiles have the roles `entrance` and `possible_door`:
- An **entrance** is a door that people must be able to walk to from the square once the building stands.
- A **possible door** is one of several places where the door could go. It *serves* if it has the terrain that it needs, isn't on a building, and can be walked to once the building stands. At least one must, and the first in reading order on the map becomes the door. The others only have to be on the map, so houses such as `*L*` can stand wall to wall.

A site that lacks its way in has obstacles with the reason `no_way_in`.

A **dug** cell is part of a pond or a moat, as in `LL~`. Building turns it into ordinary water, which isn't land, level, road or built. In a list of tiles it has the role `dug` and any needs, which are judged before building, so a moat that needs nothing can run into a river. It may not be on the square, or on any door, even one that's cut off. Nobody can walk on it afterward, so a site is refused if its dug cells would cut off a door or its way in.

## Calls
| Call | What it does |
|-|-|
| `Survey.new(town, footprint)` | Finds all the sites. |
| `survey.sites(rotation)` | Returns their mask, which has `has(x, y)`, `count()`, `cells()`, and `row(y)` for the raw words. |
| `survey.fitting(rotation)` | Returns a mask that also has the sites which would cut a door off, or have no way in. |
| `survey.nearest(x, y)` | Returns the site that centers the building nearest to a cell. A third argument lists the rotations to try. |
| `survey.refresh(town)` | Catches up with any edits. Until then, a survey describes the town as it was. |
| `survey.choose(footprint)` | Changes to another building. It reuses what's known about the paths, and about buildings that were chosen lately. |
| `town.obstacles(footprint, site)` | Lists the cells that prevent a placement, each with its reason. |
| `town.preview(footprint, site)` | Lists the cells that the building would have as its doors, in reading order. It's empty if the site would be refused. |
| `town.build(footprint, site)` | Builds, or fails with those cells. It checks the town as it is now. |

## What fits in a frame
Here a frame is 16 ms on one core, and a large map is 2048 by 2048 cells. For ordinary buildings on such a map:
- **What a game does in every frame takes microseconds.** That's `nearest`, `obstacles`, `preview`, and a `refresh` after a building or a small edit.
- **Going back to a building that was chosen lately fits easily.**
- **A new survey, or choosing a building for the first time, takes up to about a frame.** If the building needs a way in, it can take three or four.

Two limits hold for any footprint, after any number of edits, however the buildings and the edits are spread over the map:
- A `refresh` takes at most a new survey's time and about half a frame more. It can take that long after many edits, or after one that matters far away, such as a river's second bridge.
- A `choose` takes at most twice a new survey's time and about half a frame more.

The table covers a dozen footprints of up to 24 by 16, on two large maps. One has lakes, woods and 8,000 doors, and the other has scattered trees and 16,000 doors. It's for a busy Intel Xeon with AVX-512. A quiet one has taken about 40% less time, and AVX2 alone takes about a tenth more.

| Call | Plain | With a way in | With a moat |
|-|-|-|-|
| `nearest` | up to 2 µs | up to 2 µs | up to 3 µs |
| `obstacles` or `preview` | up to 5 µs | up to 4 µs | up to 9 µs |
| `refresh` after one building | 10 to 70 µs | 10 to 110 µs | 25 to 100 µs |
| `choose`, for a footprint that's remembered | 0.1 to 2 ms | 0.2 to 6 ms | 0.1 to 3 ms |
| `choose`, the first time | 0.2 to 14 ms | 0.2 to 47 ms | 0.2 to 14 ms |
| `Survey.new` | 1 to 17 ms | 1 to 56 ms | 1 to 17 ms |
| `refresh` after a bridge opens half the map | 1 to 23 ms | 1 to 53 ms | 1 to 23 ms |

Loading a town takes up to 6 ms, and reading every word of all four masks about 0.1 ms. To time your own machine, run `stet build bench/play.stet -o tmp/play && tmp/play`, which plays long spells of building. `tmp/play 20 ways-in` and `tmp/play 20 moats` play the other two columns, and bench/main.stet times single calls.

### What doesn't fit
These times are for large maps too, and are only rough.

**A maze** is slow for any building, since nearly every site needs an exact check. A survey there takes 80 ms for one cell, 0.7 seconds for `L!` or for a small footprint that may be built over the walls, and 1.5 seconds for `##/#!`. A refresh can take as long, even after an edit to one cell.

**Some footprints** are slow to survey on any map, above all if they're large, hollow and need no terrain.

| Footprint | Its survey takes | Also |
|-|-|-|
| A moated or walled building whose way in is a narrow path inside | up to 0.4 s, or 0.6 s if the moat needs nothing | `~~~~~/~LLL~/~LLL~/~~!~~` has no such path, and takes under 30 ms. |
| A moated keep of 24 by 16 | 0.2 s with one entrance, or 0.4 s with 24 possible doors | Going back to it takes 5 to 15 ms. |
| A long diagonal wall, or any box with room for other people's doors | 0.2 s at 30 or 31 cells, 0.25 s at 40 and 1.2 s at 100, among scattered houses | Among lakes or trees **there's a step from 30 cells across to 31,** from 60 ms to about 200. For a courtyard it's up to four cells later. |
| A walled yard of 24 by 16 that needs nothing | 1.5 s among lakes and woods, with one possible door or with 68 | Going back to it takes 5 to 15 ms. |
| A moat of 40 by 40 that needs nothing, around a keep with an entrance | up to 1.7 s | A refresh after one is built takes 10 to 90 ms, even on a meadow. |
| A courtyard of 64 by 40 that may be built over anything | seconds | |
| A canal of 500 cells that needs nothing | up to 4 s | A refresh takes up to 0.8 s. |

**Some quick calls** are slow in a few places:
- `obstacles` takes about 1 ms for a site on one of a river's two distant bridges, and up to 9 ms in a maze.
- `nearest` takes 0.3 ms from the far side of half a map whose sites fit but have no way in.
- An edit to `land`, `road` or `built` also updates the reachable cells. That takes at least 40 ns for one cell, and a flood of the map if it opens or cuts off much of it. So load a map with `set_layer`.
- `choose` has to start again for a footprint that the survey has forgotten. It has limited room for the sites that it has withheld, and a footprint that often blocks its own way in, as a narrow gateway among trees does, may crowd out the others. Of those that need more than all the room, it remembers only the last.

### Memory
The benchmark's whole program peaks at 14 MB. On the largest map, a survey took 2 seconds and under 2 GB. With a way in, a refresh there after a bridge took 2 to 4 seconds, and the program peaked at 4 GB.

Copies of a map with more cells than 1024 by 1024 share their memory until they're edited, so **such a bitboard, town or survey can't be a `const`**. A smaller one can, and its refresh takes up to 0.1 ms, to compare the towns word by word.

## What's proved and what's tested
`stet prove` proves the following for every town, footprint and order of calls. The proofs are about calls that return. It's only tested that no call panics or runs forever.

**Towns**
- No building that `build` accepts cuts a door off: each door that people could walk to from the square, they still can. A walk is defined a step at a time (src/walks.stet), from the layers alone.
- `reachable()` has exactly the cells that people can walk to, after any edits, and `reachable_doors()` exactly the doors among them.
- `obstacles` lists every obstacle, including the doors that would be cut off and the ways in that are missing, and no false one. It's only tested that they're in order, with none listed twice.
- `build` succeeds exactly when there's no obstacle. It then adds the solid cells to `built` and just the cells of its preview to `door`, makes each dug cell water and takes it out of `land`, `level` and `road`, and leaves the layers otherwise alone. A refused building changes nothing, and comes with its obstacles.
- `build` never changes the terrain of the square, of a cell that's already built on, or of one that has a door, even if that's cut off.
- Once `build` accepts a building, each of its entrances is a door that people can walk to. If it has possible doors, it took one, and people can walk to that too.
- `preview` lists just the plain doors, the entrances and the first possible door that serves, in reading order, or nothing if there's an obstacle.
- `paint`, `erase` and `set_layer` change just the cells that they're given. They refuse exactly what doesn't fit the map, and then change nothing.

**Surveys**
- `fitting` has exactly the sites where every cell of the turned footprint has what it needs and nothing is in the way. For this, a possible door only has to be on the map.
- After any `refresh` or `choose`, `fitting` matches a full recalculation for the town that the survey last saw.
- Every site that's offered is in `fitting`, so none hangs over an edge or wraps around one.
- `nearest` returns an offered site, no offered site in the rotations that were asked for is nearer, and ties go as NOTES.md says. It returns none only if none is offered.

**Footprints and bitboards**
- `turned` puts each tile where the rotation should, and adds none. `Footprint.new` keeps the tiles that it's given, and refuses only an empty list or two tiles on one cell. Reading a picture is only tested.
- A bitboard of any size reads back what was written, and `count`, `cells` and `row` agree with `has`.
- `Bitboard.of` sets just the cells that its closure picks. That's proved for this repository's closures that change nothing, and not for yours.

**It's only tested that a survey offers a site exactly when `build` would accept it.** The unproved part is which fitting sites it withholds because they'd cut off a door or have no way in, whether the survey is new or has had a `refresh` or a `choose`. A mistake there would light up a site that `build` then refuses, or hide one that it would accept. It couldn't cut a door off, or let in a building with no way in, since `build` reads nothing of a survey. These tests check it:
- On small random towns, the masks of every kind of footprint are compared with a model that works a cell at a time (src/model.tests), and with a new survey after random edits.
- test/long_games.stet plays 24 games of 200 turns, on maps of up to 330 by 330 and one of 1100 by 960, with footprints of up to 24 by 16. It plays 12 more with ways in, of which the one on the large map has 30 turns. test/digging_games.stet plays 12 like those with dug cells, and test/doorway_games.stet 6 with dozens of doorways. In each turn they compare all the masks with a new survey's, and an area of them with `obstacles`. To play more, give any of those scripts their number.
- On maps of 1024 by 1024, test/large_maps.stet builds and refreshes, and checks samples of the sites against a plain flood of the whole map. test/large_moats.stet does the same for a pond and a moat.
- On maps of 2048 by 2048, test/spells.stet plays the benchmark's spell, and compares a digest of its answers with that of the package's first version.

Speed is only tested. These scripts only compare times with each other, and give a late call up to seven tries, so no test checks that a call fits in a frame:
- On maps of 2048 by 2048, test/upheaval_times.sh plays games with floods, rivers and walls, with and without ways in or moats. It holds each `refresh` and `choose` to the limits above, with an eighth of a new survey's time more for a refresh, to allow for noise. test/quarter_times.sh does the same where one quarter of the map is busy, with up to 8,192 edits at a time.
- test/survey_times.sh holds the yard and the keep to four times their forms with one doorway, and walls of 31 and 40 cells to four times one of 30. On smaller maps it does much the same for random walled compounds, and for five kinds of wall as they grow.

Indexes, sums and the `require` lines of helpers are checked at run time, where the compiler couldn't prove them safe.

## Working on the package
Start at src/survey.stet, whose heading says what each part does. The longer lemmas are in src/proofs/, and `stet doc FILE --code` prints a file without its proofs. The programs in bench/ only measure. Those in speed_tests/ pass or fail, and the scripts in test/ build and run them. `stet test --thorough --scripts` runs every test.
