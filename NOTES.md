# Notes

## Open questions
None.

## Rules that must always hold
1. A site is offered exactly when every cell of the footprint has what it needs there, nothing is in the way, no door would be cut off, and the building would have its way in. That's exactly when building there would succeed.
2. No building that's accepted cuts an existing door off from the town square.
3. A footprint never hangs over an edge of the map, or wraps around one.
4. After any edit, the refreshed sites are the ones that a full recalculation gives.
5. The nearest site is one that's offered, and no offered site is nearer.
6. A site that's refused comes with the cells to blame, and a refused building changes nothing.
7. Once a building is accepted, people can walk from the square to all its entrances, and to the possible door that it took.
8. The preview names exactly the doors that building at that site gives it.
9. An accepted building turns exactly its dug cells into water, and leaves the terrain of every other cell as it was. A refused building digs nothing.
10. The square is never dug.
11. No accepted building digs a cell that has a door, whether or not people can reach it.
12. A refresh takes at most a new survey's time and about half a frame more, and a change of building at most twice a new survey's and about half a frame more. That holds after any number of edits, however they and the buildings are spread.

## Other rules
- A building has its way in if, once it stands, people can walk to every entrance, and at least one of its possible doors serves, if it has any. One serves if it has the terrain that it needs, isn't on a building, and can be walked to.
- A possible door has to be on the map. Apart from that, one that doesn't serve prevents nothing.
- Every entrance becomes an ordinary door, and so does the first possible door that serves, in reading order on the map. The other possible doors aren't reserved.
- `no_way_in` is given for each entrance on the map that couldn't be reached, and for each possible door on the map if none serves. It's judged as if the building stood, whatever else is wrong there. These come last, together in reading order.
- Nobody can walk on a dug cell, even where it was a road or a bridge. So a pond or a moat counts like a wall in judging which doors would be cut off, and whether the building has its way in.
- A plain door (`d` or `e`) needn't be reachable, so `build` accepts a house whose plain door is walled in.
- A door that's already cut off refuses no site, apart from those that would put a solid or a dug cell on it. So a door can be walled in during a flood, and stay cut off after it.
- Buildings may share a door, and the town doesn't count how many do.
- Only `build` protects doors. `paint`, `erase` and `set_layer` do as they're told, even if that cuts one off.
- To demolish a building, erase its cells from `built` and its doors from `door`, but keep any door that another building shares. The town doesn't remember which possible door a building took, so keep its preview from just before it was built. Its dug cells stay water until they're repainted.
- A building that needs land may stand on a road that has land under it. To keep roads clear, leave the land out there.
- People can walk on the square whatever its layers say. A footprint's open cells and doors may lie on it, or on another door.
- Nothing reserves a building's open cells afterward, apart from its doors.
- Blank rows and columns around a footprint's picture are dropped.
- Of sites that are equally near, `nearest` takes the first in reading order, and then the first rotation that was asked for.
- An edit that's partly off the map is refused whole.
- Level ground is a layer that the caller supplies, and not a comparison of heights.
- A large map is 2048 by 2048 cells, and a frame is 16 ms on one core.
- A refresh needn't fit in a frame where a new survey wouldn't, as in a maze. It's never spread over several frames.
- A bitboard, town or survey of more than 1024 by 1024 cells can't be a `const`.
