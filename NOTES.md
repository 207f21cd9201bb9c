# Notes

## Open questions
None.

## Rules that must always hold
1. A site is offered exactly when every cell of the footprint has what it needs there, nothing is in the way, no door would be cut off, and the building would have its way in. That's exactly when building there would succeed.
2. No building that's accepted cuts an existing door off from the town square.
3. A footprint never hangs over an edge of the map, or wraps around one.
4. After any edit, the refreshed sites are the ones that a full recalculation gives.
5. The nearest site is one that's offered, and no offered site is nearer. Of those that are equally near, it's the first in reading order, and then the first rotation that was asked for.
6. A site that's refused comes with the cells to blame, and a refused building changes nothing.
7. An accepted building gets exactly the doors that its preview named. People can then walk from the square to all its entrances, and to the possible door that it took.
8. An accepted building turns exactly its dug cells into water, and changes no other terrain. It never digs the square, or a cell that has a door, whether or not people can reach that door.
9. A refresh takes at most a new survey's time and about half a frame more, and a change of building at most twice a new survey's and about half a frame more. That holds after any number of edits, however they and the buildings are spread. So a refresh needn't fit in a frame where a new survey wouldn't, as in a maze, and it's never spread over several frames.

## Other rules
- `no_way_in` is given for each entrance on the map that couldn't be reached, and for each possible door on the map if none serves. It's judged as if the building stood, whatever else is wrong there. These come last, together in reading order.
- A door that's already cut off refuses no site, apart from those that would put a solid or a dug cell on it. So a door can be walled in during a flood, and stay cut off after it.
- Only `build` protects doors. `paint`, `erase` and `set_layer` do as they're told, even if that cuts one off.
- A footprint's open cells and doors may lie on the square, or on another door. The town doesn't count how many buildings share a door.
- Once a building stands, its doors are ordinary doors. Nothing reserves its open cells, or the possible doors that it didn't take.
- To demolish a building, erase its cells from `built` and its doors from `door`, but keep any door that another building shares. The town doesn't remember which possible door a building took, so keep its preview from just before it was built. Its dug cells stay water until they're repainted.
- A building that needs land may stand on a road that has land under it. To keep roads clear, leave the land out there.
- People can walk on the square whatever its layers say.
- Blank rows and columns around a footprint's picture are dropped.
- Level ground is a layer that the caller supplies, and not a comparison of heights.
