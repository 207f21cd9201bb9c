// Plays long games on crowded maps, with footprints of up to 24 by 16. One survey lives through
// each game, so its windows, patches and remembered footprints have time to go stale. An argument
// gives the number of games, and there are half as many again in which most footprints need a way
// in.
import random
import sitefit { Area, Bitboard, Footprint, Layer, Needs, Role, Rotation, Site, Survey, Tile, Town }

import ./support/arguments { number_of_games }
import ./support/checks { Mismatch, check_against_new_survey }
import ./support/ground { random_area, random_plain_role }

// Long walls are what make a change matter far away.
fn random_wall(edit rng: random.Rng, town: Town) -> Area {
  (widest, tallest) = if rng.chance(0.5) { (150, 2) } else { (2, 150) }
  random_area(edit rng, town.width, town.height, widest, tallest)
}

fn random_town(edit rng: random.Rng, width: Int, height: Int) -> Town {
  square = Area { x: rng.below(width - 3), y: rng.below(height - 3), width: 3, height: 2 }
  var town = Town.new(width, height, square)
  (clutter, doors) = (rng.float() * rng.float() * 0.25, rng.float() * rng.float() * 0.02)
  town.set_layer(:land, Bitboard.of(width, height, (_, _) => not rng.chance(clutter)))
  town.set_layer(:door, Bitboard.of(width, height, (_, _) => rng.chance(doors)))
  town.set_layer(:level, Bitboard.of(width, height, (_, _) => rng.chance(0.995)))
  for _ in 0..rng.below(width * height / 1000) {
    river = random_wall(edit rng, town)
    town.erase(:land, river)
    town.paint(:water, river)
    town.paint(:road, random_wall(edit rng, town))
  }

  town
}

// It's a block, a wall around a courtyard, or scattered parts. Those that need nothing can stand
// over cliffs and rivers, and so close more loops.
fn random_footprint(edit rng: random.Rng) -> Footprint {
  (width, height) = (1 + rng.below(1 + rng.below(24)), 1 + rng.below(1 + rng.below(16)))
  (rim, inside) = [(1.0, 1.0), (0.95, 0.05), (0.9, 0.7), (0.3, 0.1)][rng.below(4)]
  fussiness = [0.0, 0.1, 1.0][rng.below(3)]
  var tiles = List<Tile>()
  for y in 0..height {
    for x in 0..width {
      is_rim = x == 0 or y == 0 or x == width - 1 or y == height - 1
      if x + y > 0 and not rng.chance(if is_rim { rim } else { inside }) { continue }
      needs = Needs {
        land: rng.chance(fussiness),
        level: rng.chance(fussiness / 2.0),
        water: rng.chance(0.002),
        road: rng.chance(0.002),
      }

      role = if rng.chance(0.9) { Role.solid } else { random_plain_role(edit rng) }
      tiles.push(Tile { x, y, needs, role })
    }
  }

  Footprint.new(tiles)
}

// Makes entrances and possible doors of some cells in the footprint's box or just outside it. There
// are fewer than the limit.
fn with_ways_in(footprint: Footprint, edit rng: random.Rng, limit: Int = 5) -> Footprint {
  var tiles = footprint.tiles.map(tile => Tile { ..tile, x: tile.x + 2, y: tile.y + 2 })
  share_of_entrances = [0.0, 0.3, 1.0][rng.below(3)]
  for _ in 0..rng.below(limit) {
    (x, y) = (rng.below(footprint.width + 4), rng.below(footprint.height + 4))
    needs = Needs {
      land: rng.chance(0.2),
      level: rng.chance(0.2),
      water: rng.chance(0.02),
      road: rng.chance(0.05),
    }

    role: Role = if rng.chance(share_of_entrances) { :entrance } else { :possible_door }
    tiles.retain(tile => tile.x != x or tile.y != y)
    tiles.push(Tile { x, y, needs, role })
  }

  Footprint.new(tiles)
}

// Digs a few of the footprint's solid cells instead, or half of them, or all.
fn with_dug_cells(footprint: Footprint, edit rng: random.Rng) -> Footprint {
  share = [0.1, 0.5, 1.0][rng.below(3)]
  var tiles = copy footprint.tiles
  for edit tile in tiles {
    if tile.role is :solid and rng.chance(share) { tile.role = :dug }
  }

  Footprint.new(tiles)
}

pub type Kind = plain | ways_in | digging | many_ways_in

// Makes one edit. The survey may be out of date, so a building may be refused.
fn edit_town(edit town: Town, survey: Survey, earlier: Town, edit rng: random.Rng) {
  spot = random_area(edit rng, town.width, town.height, 1)
  layer = Layer.all[rng.below(Layer.all.size)]
  match rng.below(100) {
    0..=39 => {
      site = survey.nearest(spot.x, spot.y, [Rotation.all[rng.below(4)]]) else return
      town.build(survey.footprint, site) catch _ {}
    }
    40..=47 => town.paint(:door, spot)
    48..=55 => town.erase(:door, random_area(edit rng, town.width, town.height, 30))
    56..=63 => town.erase(:built, random_area(edit rng, town.width, town.height, 20))
    64..=71 => town.paint(:built, random_wall(edit rng, town))
    72..=77 => town.paint(:land, random_wall(edit rng, town))
    78..=87 => town.paint(layer, random_area(edit rng, town.width, town.height, 3))
    88..=97 => town.erase(layer, random_area(edit rng, town.width, town.height, 3))
    98 => town.set_layer(layer, earlier.layer(layer))
    else => town = copy earlier
  }
}

// Checks each site of an area in one rotation.
fn check_against_obstacles(survey: Survey, town: Town, area: Area, rotation: Rotation) {
  for y in area.y..area.y + area.height {
    for x in area.x..area.x + area.width {
      site = Site { x, y, rotation }
      obstacles = town.obstacles(survey.footprint, site)
      fits = obstacles.all(found => found.reason is :cuts_off_door | :no_way_in)
      if survey.fitting(rotation).has(x, y) != fits
          or survey.sites(rotation).has(x, y) != obstacles.is_empty() {
        fail Mismatch { what: "the survey and the obstacles disagree about {site}" }
      }
    }
  }
}

fn check_nearest(survey: Survey, x: Int, y: Int, rotation: Rotation) {
  turned = survey.footprint.turned(rotation)
  expected = survey.sites(rotation)
    .cells()
    .min_by(cell => {
      (2 * (cell.x - x) + turned.width - 1).pow(2) + (2 * (cell.y - y) + turned.height - 1).pow(2)
    })
    .map(cell => Site { x: cell.x, y: cell.y, rotation })

  if survey.nearest(x, y, [rotation]) != expected {
    fail Mismatch { what: "the site that's nearest to ({x}, {y}) facing {rotation} is wrong" }
  }
}

fn play(edit rng: random.Rng, width: Int, height: Int, kind: Kind, turns: Int, edit turn: Int) {
  var town = random_town(edit rng, width, height), earlier = copy town

  // Some games have more footprints than a survey remembers.
  footprints = List.filled_by([2, 4, 8, 40][rng.below(4)], _ => {
    footprint = random_footprint(edit rng)
    match kind {
      :plain => footprint
      :ways_in => with_ways_in(footprint, edit rng)
      :digging => with_dug_cells(with_ways_in(footprint, edit rng), edit rng)
      :many_ways_in => with_ways_in(footprint, edit rng, 60)
    }
  })

  var survey = Survey.new(town, footprints[0])
  while turn < turns {
    turn += 1
    if rng.chance(0.2) { earlier = copy town }
    for _ in 0..[1, 1, 2, 5][rng.below(4)] { edit_town(edit town, survey, earlier, edit rng) }
    if rng.chance(0.15) { survey.choose(footprints[rng.below(footprints.size)]) }
    survey.refresh(town)
    if rng.chance(0.3) { survey.choose(footprints[rng.below(footprints.size)]) }

    check_against_new_survey(survey, town, survey.footprint)
    (area, rotation) =
      (random_area(edit rng, town.width, town.height, 70, 20), Rotation.all[rng.below(4)])
    check_against_obstacles(survey, town, area, rotation)
    check_nearest(survey, area.x, area.y, rotation)
  }
}

// Plays the game of each seed, and returns whether they all went well.
pub fn play_games(kind: Kind, first_seed: Int, count: Int) -> Bool {
  for game in first_seed..first_seed + count {
    var rng = random.new(game), turn = 0

    // The first map is large enough for its copies to share their bands.
    (width, height) = if game == first_seed {
      (1100, 960)
    } else {
      (rng.between(50, 330), rng.between(50, 330))
    }

    // With ways in, a new survey of that one takes long enough to slow each turn.
    turns = if game == first_seed and kind is not :plain { 30 } else { 200 }
    play(edit rng, width, height, kind, turns, edit turn) catch e {
      Log.line("in turn {turn} of game {game}, {e}")
      return false
    }
  }

  true
}

fn main() -> u8 {
  games = number_of_games(24) else return 2
  if play_games(:plain, 0, games) and play_games(:ways_in, games, games / 2) { 0 } else { 1 }
}
