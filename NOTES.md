# Notes

## Open questions
SPEC.md leaves these open. Each has the answer that the package gives today.
- **Does a new building's own door have to be reachable?** No. The spec protects existing doors, and offers a site exactly when its requirements hold. A game can ask for a road at the doorstep.
- **What about a door that's already cut off?** It refuses no site, apart from those that would cover it. Otherwise one flooded house would stop all building.
- **Is level ground a layer, or a comparison of heights?** A layer, which the caller supplies.
- **How large is a large map, and how long is a frame?** 1024 by 1024 cells, and 16 ms on one core.

## Rules that must always hold
1. A site is offered exactly when every cell of the footprint has what it needs there, nothing is in the way, and no door would be cut off.
2. No building that's accepted cuts an existing door off from the town square.
3. A footprint never hangs over an edge of the map, or wraps around one.
4. After any edit, the refreshed sites are the ones that a full recalculation gives.
5. The nearest site is one that's offered, and no offered site is nearer.
6. A site that's refused comes with the cells to blame, and a refused building changes nothing.
