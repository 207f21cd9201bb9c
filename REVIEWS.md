# Reviews

## 2027-01-09, at a3f2136
I found no wrong answer and no panic, and one bug of speed. The times are for maps of 2048 by 2048, on a machine that took about twice as long as README.md says.

### Bug: a walled yard with many possible doors takes minutes to survey
**Input.** The town is `maps.make(:country, 2048)` from bench/maps.stet. The footprint is a yard of 24 by 16, the size of the benchmark's castle. It has one gateway, and its door may be anywhere along the inside of the wall. The third row is there 12 times:

```
########################
#**********************#
#*....................*#
#**********************#
############_###########
```

**The right answer** is the same masks within a few seconds. SPEC.md asks for a large map within a frame, and the worst that README.md warns of is that a much larger courtyard "takes seconds". This yard takes 3.7 s with only the first `*`, and 0.3 s with a plain door there.

**What it did.**
- `Survey.new` took 65 to 72 s, and the same yard at 40 by 24 took 139 s. The masks for 24 by 16 were right.
- Choosing `L` and then the yard again, with no edit between, took another 71 s.
- A refresh after one building took 33 ms at the median, and up to 0.5 s.
- With a moat that needs nothing in place of the wall, the survey took 75 s. With only the top row of `*` it took 27 s, and with a wall of `L`, 1.7 s.
- A likelier shape is slow too. A moat of 24 by 16 that needs nothing, with one gap, around a keep of 8 by 4, took 5.5 s with `*` along the keep's four sides, and 0.5 s with one `!`.

### For the owner to decide
README.md or NOTES.md allows each of these. I tried them all, and each could hurt a player.
1. **A large moat that needs nothing misses the frame on ordinary maps.** The ticket suggests such moats, for running into a river. Take one of 40 by 40 with one gap, around a keep of 5 by 3 with an entrance. On an empty meadow a survey takes 21 ms, but each refresh after building one takes about 150 ms. On the thicket map a survey takes 11 s. A straight canal of 500 cells takes 0.3 s a refresh on the country map. NOTES.md excuses a refresh where a new survey is as slow, and SPEC.md makes no exception.
2. **A door can be dug while it's cut off, and is then lost for good.** Build `Ld` at (2, 1) on a meadow of 6 by 3, flood the column x = 1, build `~` at (3, 1), and restore the land. The door stays under water. `W` is refused there with `covers_door`, though the ticket calls a pond "ordinary water, on which a boathouse can stand". This is NOTES.md's open question.
3. **A building may moat its own plain door.** `~~~/~d~/~L~` is accepted, and nobody can reach its door. Only `!`, `*` and `+` prevent that.
4. **Digging removes roads that others use, unless a door depends on them.** `~` dug both `r` cells of the shop `FFF/rer`. A dug cell that needs nothing took out a river's only bridge, since the far bank had no door yet.
5. **The town doesn't count who shares a door.** With `L!` at (2, 1) and `!L` at (3, 1), erasing the first house and its door lets `L` be built on the second's entrance. A game has to track that itself.

### What I tried
- 11,500 random games of 40 turns, with edits, undo, `refresh` and `choose`. The maps were 1 to 192 cells a side, with rings, diagonal walls, bridges and squares of up to 20 by 20. The footprints were up to 140 cells long, with nested moats, scattered parts and distant doorways. Every turn's masks matched a new survey's, and 130 million sites matched the proved `obstacles`.
- Every fitting site of two slow footprints on maps of 2048 by 2048, which is 19 million more.
- Maps and footprints 32,768 long, and a footprint of 1040 by 1030, with dug cells and ways in.
- Coordinates of ±1,000,000,000, an area at the ends of Int, and `Bitboard.of` with a closure that keeps a count.
- Pictures that are empty, or have CR LF, a tab, a byte order mark or an unknown letter.
- A refresh against a new survey after each building, for seven footprints with dug cells. All kept to README.md's limit.

## 2027-01-09, again, at 3f22bd2
I found no wrong answer and no panic, and two more bugs of speed. Both are smaller than the yard's above, which isn't fixed yet. They show where one part of the map is busy and the rest is empty. The masks were right in both.

A meadow here is 2048 by 2048 cells of level land, with a square of 4 by 4 at (1024, 1024). The times are from two runs, each the best of seven tries. On this machine, the "half a frame" that test/frame_times.sh allows came to 7 or 8 ms.

### Bug: a refresh after 16 small edits misses a frame that a new survey fits
**Input.** On a meadow, lay out rows of houses along lanes that are closed at one end:
- For y = 100, 104, … 416, paint `built` on the 320 by 2 area at (100, y), and `door` at (x, y + 2) for x = 101, 105, … 417.
- Paint `built` on the 1 by 320 area at (99, 100).

Make a survey. Then open 16 alleys, by erasing `built` from the 1 by 2 area at (262, y) for y = 100, 120, … 400, and refresh once.

**The right answer** is a refresh within 16 ms. SPEC.md asks for a frame, and NOTES.md excuses only a map where a new survey wouldn't fit one. README.md's limit is "as long as a new survey and about half a frame more".

**What it did.** It took five or six times as long as a new survey. The last two rows also break test/frame_times.sh's looser limit, and miss the frame with only the first 8 alleys.

| Footprint | `refresh` | `Survey.new` on the edited town |
|-|-|-|
| `LL/!.` | 20 to 21 ms | 3.8 ms |
| `LL/!~` | 34 ms | 5.4 ms |
| `##/#!` | 34 ms | 5.2 ms |

### Bug: going back to a footprint takes up to 50 times as long as a new survey
**Input.** On a meadow, build `LL/!.` at each (x, y) where both are among 100, 112, … 184, which makes 64 houses. Survey the benchmark's castle, `buildings.footprints(style)[11]`, and choose `LL/!.`. Make one of these runs of edits, with a refresh after each edit, and then choose the castle again.
- *Streets.* Paint `road` a cell at a time, for x = 100 to 195, along y = 103, 109, … 193. That's 1,536 edits, and changes none of the castle's sites.
- *A gate.* Paint `built` at (142, 142) and erase it, in turn. The town ends as it began.

**The right answer** is about 5 to 25 ms. README.md says that a `choose` can take as long as a new survey and half a frame, "or twice as long for a footprint that was last chosen thousands of edits ago".

**What it did.** The time grew with each edit. For the moated castle, it was back to a new survey's by 5,000 edits of the gate.

| | `:plain` | `:moats` |
|-|-|-|
| `Survey.new` | 3 ms | 3 to 6 ms |
| `choose` after the streets | 22 ms | 38 to 50 ms |
| `choose` after 500 edits of the gate | 11 ms | 21 to 26 ms |
| `choose` after 4,000 | 81 to 93 ms | 166 to 216 ms |

### For the owner to decide
1. **A footprint that's one cell wider can take ten times as long to survey.** Build `LLL/LLL/.d.` on a meadow wherever x and y are among 10, 34, … 2026. A diagonal wall of 30 `L` cells then takes 0.2 s to survey, and one of 31 takes 2 to 3 s. On the country map it's 60 to 70 ms against 350 to 480. With such houses scattered at random, a round wall with a gap went from 0.2 s at 30 across to 5 s at 31. The diagonal wall's refresh after one building still fit a frame. README.md warns of seconds only for 64 by 40 that may be built over anything.
2. **`obstacles` can take a thousand times as long as README.md's tables say.** On one of a river's two distant bridges it took 1 to 3 ms, and in the maze up to 7 ms. One call fits a frame, but a game that asks about a screenful of sites might not. README.md's list of what's slower leaves it out.

### What I tried
- 10,000 random games of 60 turns on small maps of streets, rings, rooms and cups, with building crowded around the square. Two surveys were copied over each other, and refreshed from three unrelated towns, one with another square and sometimes another width. A fifth of the footprints were 28 to 36 wide. Every turn's masks matched a new survey's, and 400 million sites matched the proved `obstacles`.
- In those games, 12 million lists of obstacles were in order, with none listed twice.
- Up to 17,000 houses crowded around the square of a large map, and walled towns whose gate was shut and opened 1,000 times. The masks matched a new survey's at each check, and no refresh after one edit took over 16 ms.
- Loading each benchmark map a cell at a time, by painting and by erasing. The slowest was the maze, at 1.5 s.
- `stet add` into a new project, where README.md's example printed what it says. A `const` survey of 1024 by 1024 was copied and refreshed correctly there.
- A caller builds with `--lib js` and `--lib wasm`. I didn't run those builds.
