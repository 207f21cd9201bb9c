// The comparisons that are the same for every kind of footprint, on random towns. Each kind has a
// test of its own, since the choices of an `each` would have to share one test's number of inputs.
import random

import ./bitboard { Bitboard }
import ./footprint { Rotation }
import ./model
import ./samples { Kind, random_footprint, random_site, random_town, random_town_of }
import ./survey { Survey }
import ./town { Layer, Site }
import /test/support/ground { random_area }

fn compare_fitting(kind: Kind, seed: u64) {
  var rng = random.new(seed)
  town = random_town(edit rng)
  footprint = random_footprint(edit rng, kind)
  survey = Survey.new(town, footprint)
  for rotation in Rotation.all {
    expect survey.fitting(rotation) == Bitboard.of(town.width, town.height, (x, y) => {
      model.fits(town, footprint, Site { x, y, rotation })
    })
  }
}

test "the fitting sites of a plain footprint are those that the model finds" (seed: u64) {
  compare_fitting(:plain, seed)
}

test "the fitting sites of a footprint with ways in are those that the model finds" (seed: u64) {
  compare_fitting(:with_ways_in, seed)
}

test "the fitting sites of a footprint with dug cells are those that the model finds" (seed: u64) {
  compare_fitting(:with_dug_cells, seed)
}

fn compare_offered(kind: Kind, seed: u64) {
  var rng = random.new(seed)
  town = random_town(edit rng)
  (footprint, rotation) = (random_footprint(edit rng, kind), Rotation.all[rng.below(4)])
  expect Survey.new(town, footprint).sites(rotation)
    == Bitboard.of(town.width, town.height, (x, y) => {
      model.is_offered(town, footprint, Site { x, y, rotation })
    })
}

test "the offered sites of a plain footprint are those that the model finds" (seed: u64) {
  compare_offered(:plain, seed)
}

test "the offered sites of a footprint with ways in are those that the model finds" (seed: u64) {
  compare_offered(:with_ways_in, seed)
}

test "the offered sites of a footprint with dug cells are those that the model finds" (seed: u64) {
  compare_offered(:with_dug_cells, seed)
}

fn compare_obstacles(kind: Kind, seed: u64) {
  var rng = random.new(seed)
  town = random_town(edit rng)
  for _ in 0..10 {
    (footprint, site) = (random_footprint(edit rng, kind), random_site(edit rng, town))
    expect town.obstacles(footprint, site) == model.obstacles(town, footprint, site)
    expect town.preview(footprint, site) == model.preview(town, footprint, site)
  }
}

test "the obstacles and preview of a plain footprint are the model's" (seed: u64) {
  compare_obstacles(:plain, seed)
}

test "the obstacles and preview of a footprint with ways in are the model's" (seed: u64) {
  compare_obstacles(:with_ways_in, seed)
}

test "the obstacles and preview of a footprint with dug cells are the model's" (seed: u64) {
  compare_obstacles(:with_dug_cells, seed)
}

fn compare_after_edits(kind: Kind, seed: u64) {
  var rng = random.new(seed)
  var town = random_town_of(edit rng, 20 + rng.below(10), 20 + rng.below(10))
  footprints = List.filled_by(2, _ => random_footprint(edit rng, kind))
  var survey = Survey.new(town, footprints[0])
  for _ in 0..6 {
    area = random_area(edit rng, town.width, town.height, 1 + rng.below(6))
    layer = Layer.all[rng.below(6)]
    match rng.below(3) {
      0 => town.paint(layer, area)
      1 => town.erase(layer, area)
      else => if survey.nearest(area.x, area.y) is some(site) { town.build(survey.footprint, site) }
    }

    survey.refresh(town)
    survey.choose(footprints[rng.below(2)])
  }

  rotation = Rotation.all[rng.below(4)]
  expect survey.sites(rotation) == Bitboard.of(town.width, town.height, (x, y) => {
    town.obstacles(survey.footprint, Site { x, y, rotation }).is_empty()
  })
}

test "after edits, a plain footprint is offered just where it has no obstacles" (seed: u64) {
  compare_after_edits(:plain, seed)
}

test "after edits, a footprint with ways in is offered just where it has no obstacles" (seed: u64) {
  compare_after_edits(:with_ways_in, seed)
}

test "after edits, a footprint with dug cells is offered just where it has no obstacles" (
  seed: u64,
) {
  compare_after_edits(:with_dug_cells, seed)
}
