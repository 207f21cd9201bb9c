// Plain ground, and random parts of towns and footprints, for the tests in src/ and the scripts in
// test/ alike.
import random
import sitefit { Area, Layer, Role, Town }

// It's all level land, with nothing on it.
pub fn meadow(width: Int, height: Int, square: Area = Area { x: 0, y: 0 }) -> Town {
  var town = Town.new(width, height, square)
  for layer in [Layer.land, Layer.level] { town.paint(layer, Area { x: 0, y: 0, width, height }) }
  town
}

// Returns an area that's all on a map. It can be as tall as it's wide, unless `tallest` is given.
pub fn random_area(
  edit rng: random.Rng,
  map_width: Int,
  map_height: Int,
  widest: Int,
  tallest: Int? = none,
  shortest: Int = 1,
) -> Area {
  width = rng.between(shortest, min(widest, map_width))
  height = rng.between(shortest, min(tallest else widest, map_height))
  Area { x: rng.below(map_width - width + 1), y: rng.below(map_height - height + 1), width, height }
}

// Returns a role that's neither a way in nor dug.
pub fn random_plain_role(edit rng: random.Rng) -> Role {
  [Role.solid, Role.open, Role.door][rng.below(3)]
}
