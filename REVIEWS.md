# Reviews

## 2027-01-09, at a3f2136
I found no wrong answer and no panic, and one bug of speed. The times are for maps of 2048 by 2048, on a machine that took about twice as long as README.md says.

### Bug: a walled yard with many possible doors takes minutes to survey
**Input.** The town is `maps.make(:country, 2048)` from bench/maps.stet. The footprint is a yard of 24 by 16, the size of the benchmark's castle. It has one gateway, and its door may be anywhere along the inside of the wall. The third row is there 12 times:

```
########################
#**********************#
#*....................*#
#**********************#
############_###########
```

**The right answer** is the same masks within a few seconds. SPEC.md asks for a large map within a frame, and the worst that README.md warns of is that a much larger courtyard "takes seconds". This yard takes 3.7 s with only the first `*`, and 0.3 s with a plain door there.

**What it did.**
- `Survey.new` took 65 to 72 s, and the same yard at 40 by 24 took 139 s. The masks for 24 by 16 were right.
- Choosing `L` and then the yard again, with no edit between, took another 71 s.
- A refresh after one building took 33 ms at the median, and up to 0.5 s.
- With a moat that needs nothing in place of the wall, the survey took 75 s. With only the top row of `*` it took 27 s, and with a wall of `L`, 1.7 s.
- A likelier shape is slow too. A moat of 24 by 16 that needs nothing, with one gap, around a keep of 8 by 4, took 5.5 s with `*` along the keep's four sides, and 0.5 s with one `!`.

### For the owner to decide
README.md or NOTES.md allows each of these. I tried them all, and each could hurt a player.
1. **A large moat that needs nothing misses the frame on ordinary maps.** The ticket suggests such moats, for running into a river. Take one of 40 by 40 with one gap, around a keep of 5 by 3 with an entrance. On an empty meadow a survey takes 21 ms, but each refresh after building one takes about 150 ms. On the thicket map a survey takes 11 s. A straight canal of 500 cells takes 0.3 s a refresh on the country map. NOTES.md excuses a refresh where a new survey is as slow, and SPEC.md makes no exception.
2. **A door can be dug while it's cut off, and is then lost for good.** Build `Ld` at (2, 1) on a meadow of 6 by 3, flood the column x = 1, build `~` at (3, 1), and restore the land. The door stays under water. `W` is refused there with `covers_door`, though the ticket calls a pond "ordinary water, on which a boathouse can stand". This is NOTES.md's open question.
3. **A building may moat its own plain door.** `~~~/~d~/~L~` is accepted, and nobody can reach its door. Only `!`, `*` and `+` prevent that.
4. **Digging removes roads that others use, unless a door depends on them.** `~` dug both `r` cells of the shop `FFF/rer`. A dug cell that needs nothing took out a river's only bridge, since the far bank had no door yet.
5. **The town doesn't count who shares a door.** With `L!` at (2, 1) and `!L` at (3, 1), erasing the first house and its door lets `L` be built on the second's entrance. A game has to track that itself.

### What I tried
- 11,500 random games of 40 turns, with edits, undo, `refresh` and `choose`. The maps were 1 to 192 cells a side, with rings, diagonal walls, bridges and squares of up to 20 by 20. The footprints were up to 140 cells long, with nested moats, scattered parts and distant doorways. Every turn's masks matched a new survey's, and 130 million sites matched the proved `obstacles`.
- Every fitting site of two slow footprints on maps of 2048 by 2048, which is 19 million more.
- Maps and footprints 32,768 long, and a footprint of 1040 by 1030, with dug cells and ways in.
- Coordinates of ±1,000,000,000, an area at the ends of Int, and `Bitboard.of` with a closure that keeps a count.
- Pictures that are empty, or have CR LF, a tab, a byte order mark or an unknown letter.
- A refresh against a new survey after each building, for seven footprints with dug cells. All kept to README.md's limit.
