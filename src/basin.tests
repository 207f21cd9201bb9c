import random

import ./block { full_block }
import ./samples { random_footprint, random_town_of }

// Floods a rectangle of the map a cell at a time, from some of the cells that can be walked on.
fn plain_flood(rect: Rect, is_ground: fn(Cell) -> Bool, is_seed: fn(Cell) -> Bool) -> Set<Cell> {
  var wet = Set<Cell>(), pending = cells_in(rect).filter(cell => is_seed(cell))
  while pending.pop() is some(cell) {
    if not rect.has(cell) or not is_ground(cell) or wet.has(cell) { continue }
    wet.add(cell)
    for (across, down) in [(-1, 0), (1, 0), (0, -1), (0, 1)] {
      pending.push(Cell { x: cell.x + across, y: cell.y + down })
    }
  }

  wet
}

fn cells_in(rect: Rect) -> List<Cell> {
  List.filled_by(rect.size(), at => {
    Cell { x: rect.left + at % rect.width(), y: rect.top + at / rect.width() }
  })
}

test "a basin's flood goes where a plain one does, first from open ground and then from cups" (
  seed: u64,
) {
  var rng = random.new(seed)
  (town, shape) = (random_town_of(edit rng, 140, 20), random_footprint(edit rng))
  (hazards, box) = (Hazards.new(town), Rect.at(0, 0, shape.width + rng.below(70), shape.height))
  basin = Basin.new(shape, box, box.grown(1)) else panic("it's small")
  (top, row, x) = (rng.below(8), rng.below(lanes), rng.below(64))
  barriers = shape.tiles.filter(tile => tile.role.is_barrier()).map(tile => (tile.x, tile.y))

  var flood = BasinFlood.new()
  flood.start(basin, hazards, 0, top, full_block())
  for has_cups in [false, true] {
    if has_cups { flood.add_cups(basin, full_block()) }
    expected = plain_flood(
      basin.rect,
      cell => town.reached.has(x + cell.x, top + row + cell.y)
        and not barriers.any(((a, b)) => a == cell.x and b == cell.y),
      cell => not box.has(cell)
        and (has_cups or not hazards.cupped.has(x + cell.x, top + row + cell.y)),
    )

    for cell in cells_in(basin.rect) {
      expect (((flood.wet_at(cell)[row] >> x) & 1) == 1) == expected.has(cell)
    }
  }
}
