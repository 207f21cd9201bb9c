// Made-up maps of any size, which are the same on every run.
import random
import sitefit { Area, Bitboard, Town }

// A country has lakes, hills, woods, roads and villages. A thicket has a tree on one cell in 25 and
// doors all over. In a maze every cell is in a corridor, which is the hardest case.
pub type Kind = country | thicket | maze

pub fn make(kind: Kind, side: Int) -> Town {
  var town = Town.new(side, side, middle_of(side))
  var rng = random.new(1)
  match kind {
    :country => lay_country(edit town, edit rng)
    :thicket => lay_thicket(edit town, edit rng)
    :maze => lay_maze(edit town, edit rng)
  }

  town
}

// Where the square of a map is.
pub fn middle_of(side: Int) -> Area { Area { x: side / 2, y: side / 2, width: 4, height: 4 } }

fn lay_country(edit town: Town, edit rng: random.Rng) {
  side = town.width
  heights = Noise.new(side, 40, edit rng)
  bumps = Noise.new(side, 7, edit rng)
  woods = Noise.new(side, 24, edit rng)
  water = Bitboard.of(side, side, (x, y) => heights.at(x, y) + bumps.at(x, y) * 0.15 < 0.35)
  land = Bitboard.of(side, side, (x, y) => {
    not water.has(x, y) and not (woods.at(x, y) > 0.65 and rng.chance(0.25))
  })

  town.set_layer(:water, water)
  town.set_layer(:land, land)
  town.set_layer(:level, Bitboard.of(side, side, (x, y) => bumps.at(x, y) < 0.8))
  town.set_layer(:road, Bitboard.of(side, side, (x, y) => x % 64 == 0 or y % 64 == 0))
  for y in 1..side - 5 by 8 {
    for x in 1..side - 5 by 8 {
      if woods.at(x, y) < 0.35 and land.has(x, y) and rng.chance(0.6) {
        house = Area { x, y, width: rng.between(3, 5), height: rng.between(2, 4) }
        town.paint(:built, house)
        town.paint(:door, Area { x: x + 1, y: y + house.height })
      }
    }
  }
}

fn lay_thicket(edit town: Town, edit rng: random.Rng) {
  side = town.width
  town.set_layer(:land, Bitboard.of(side, side, (_, _) => not rng.chance(0.04)))
  town.set_layer(:door, Bitboard.of(side, side, (_, _) => rng.chance(0.004)))
  town.paint(:level, Area { x: 0, y: 0, width: side, height: side })
}

fn lay_maze(edit town: Town, edit rng: random.Rng) {
  side = town.width
  for y in 0..side by 2 {
    for x in 0..side by 2 {
      goes_left = x > 0 and (y == 0 or rng.chance(0.5))
      town.paint(:land, Area { x, y })
      town.paint(:land, if goes_left { Area { x: x - 1, y } } else { Area { x, y: max(y - 1, 0) } })
      if rng.chance(0.02) { town.paint(:door, Area { x, y }) }
    }
  }
}

// Random values from 0 to 1 on a coarse grid, blended in between.
type Noise { spacing: Int, columns: Int, values: List<F64> }

fn Noise.new(side: Int, spacing: Int, edit rng: random.Rng) -> Noise {
  columns = side / spacing + 2
  Noise { spacing, columns, values: List.filled_by(columns * columns, _ => rng.float()) }
}

fn Noise.at(self, x: Int, y: Int) -> F64 {
  corner = y / @spacing * @columns + x / @spacing
  (across, down) = (F64(x % @spacing) / F64(@spacing), F64(y % @spacing) / F64(@spacing))
  top = blend(@values[corner], @values[corner + 1], across)
  blend(top, blend(@values[corner + @columns], @values[corner + @columns + 1], across), down)
}

fn blend(a: F64, b: F64, share: F64) -> F64 { a + (b - a) * share }
