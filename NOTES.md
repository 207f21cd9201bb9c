# Notes

## Open questions
SPEC.md leaves these open. Each has the answer that the package gives today.
- **Must every refresh fit in a frame, on any map and for any footprint?** It doesn't where a new survey wouldn't. In a maze of 2048 by 2048, changing one cell can take 70 ms to refresh, and the 24 by 16 castle can take 25 ms on the country map after a large change. To bound those, a refresh would have to be spread over several frames, with some sites out of date in between.
- **May two buildings share a door?** Yes, but the town doesn't count them. A game that demolishes one and erases its doors takes the other's door too, and the next building may then cover that cell. The alternatives are to refuse a door on a door, or to count them and offer a `demolish`.
- **May a map of more than 1024 by 1024 cells be a `const`?** Not since the tuning, though it could before. That's the one way in which a caller's code can stop compiling. Copies of such a map share their rows through `Frozen`, which a constant can't hold, and that's how a refresh finds the edits without reading the whole map. Raising `most_owned_cells` in src/bitboard.stet allows it again, but the ticket's spell then takes 400 ms in place of 70 to 105.
- **Does a new building's own door have to be reachable?** No. The spec protects existing doors, and offers a site exactly when its requirements hold. So `build` accepts a house whose door is walled in. A game can ask for a road at the doorstep, or look in `reachable_doors()`.
- **What about a door that's already cut off?** It refuses no site, apart from those that would cover it. Otherwise one flooded house would stop all building. So a door can be walled in during a flood, and stay cut off after it.
- **Is level ground a layer, or a comparison of heights?** A layer, which the caller supplies.
- **How large is a large map, and how long is a frame?** 2048 by 2048 cells, and 16 ms on one core.

## Rules that must always hold
1. A site is offered exactly when every cell of the footprint has what it needs there, nothing is in the way, and no door would be cut off.
2. No building that's accepted cuts an existing door off from the town square.
3. A footprint never hangs over an edge of the map, or wraps around one.
4. After any edit, the refreshed sites are the ones that a full recalculation gives.
5. The nearest site is one that's offered, and no offered site is nearer.
6. A site that's refused comes with the cells to blame, and a refused building changes nothing.

## Other rules
- Only `build` protects doors. `paint`, `erase` and `set_layer` do as they're told, even if that cuts one off.
- To demolish a building, erase its cells from `built` and its doors from `door`, but keep any door that another building shares.
- A building that needs land may stand on a road that has land under it. To keep roads clear, leave the land out there.
- People can walk on the square whatever its layers say. A footprint's open cells and doors may lie on it, or on another door.
- Nothing reserves a building's open cells afterward, apart from its doors.
- Blank rows and columns around a footprint's picture are dropped.
- Of sites that are equally near, `nearest` takes the first in reading order, and then the first rotation that was asked for.
- An edit that's partly off the map is refused whole.
