import random

import ./bitboard { Bitboard }
import ./footprint { Rotation }
import ./geometry { Area }
import ./samples { random_footprint }
import /test/support/ground { random_area }

test "each site that touches a rectangle is in just one patch, which is within a word" (seed: u64) {
  var rng = random.new(seed)
  (width, height, footprint) = (5 + rng.below(200), 5 + rng.below(200), random_footprint(edit rng))
  empty = Bitboard.new(width, height)
  masks = Rotation.all.map(rotation => Sites.new(footprint.turned(rotation), empty))
  stale = List.filled_by(rng.below(12), _ => random_area(edit rng, width, height, 80).rect())
  rows = patches_touching(masks, stale)
  for shape, sites in masks {
    var covered = copy empty
    for row in rows {
      for column, patch in row.of_shape(shape) {
        if patch.is_empty() { continue }
        expect Rect.at(row.bounds.left + 64 * column, row.bounds.top, 64, patch_height)
          .covers(patch)
        expect row.bounds.covers(patch) and sites.on_map().covers(patch)
        expect not covered.has_any(patch)
        covered.fill(area_of(patch))
      }
    }

    count = covered.count()
    for cells in stale { covered.fill(area_of(sites.touching(cells))) }
    expect covered.count() == count
  }
}

fn area_of(rect: Rect) -> Area {
  Area { x: rect.left, y: rect.top, width: rect.width(), height: rect.height() }
}
