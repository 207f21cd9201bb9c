// A village on a river with two bridges. It gets a mill, and then a tower on one of the bridges,
// after which the other is the only way to the farm.
import sitefit { Area, Footprint, Site, Survey, Town }

fn village() -> Town {
  var town = Town.new(24, 9, Area { x: 2, y: 3, width: 3, height: 2 })
  river = Area { x: 12, y: 0, width: 3, height: 9 }
  town.paint(:land, Area { x: 0, y: 0, width: 24, height: 9 })
  town.paint(:level, Area { x: 0, y: 0, width: 18, height: 9 })
  town.erase(:land, river)
  town.paint(:water, river)
  for y in [1, 7] { town.paint(:road, Area { x: 6, y, width: 14 }) }

  // The farm was here before the game began.
  town.paint(:built, Area { x: 20, y: 3, width: 3, height: 2 })
  town.paint(:door, Area { x: 19, y: 4 })
  town
}

fn ground_symbol(town: Town, x: Int, y: Int) -> Str {
  square = town.square
  if square.x <= x < square.x + square.width and square.y <= y < square.y + square.height {
    return "S"
  }

  if town.layer(:built).has(x, y) { return "#" }
  if town.layer(:door).has(x, y) { return "D" }
  if town.layer(:road).has(x, y) { return "=" }
  if town.layer(:water).has(x, y) { return "~" }
  if town.layer(:level).has(x, y) { "." } else { "," }
}

// An o is a site, and an x is one that would do if it didn't cut a door off.
fn show(title: Str, town: Town, survey: Survey) {
  Console.print("\n{title}")
  for y in 0..town.height {
    row = List.filled_by(town.width, x => {
      if survey.sites(:north).has(x, y) { return "o" }
      if survey.fitting(:north).has(x, y) { "x" } else { ground_symbol(town, x, y) }
    })

    Console.print("  " + row.join(""))
  }
}

fn main() {
  var town = village()

  // The mill stands on level land, with its wheel in the water and a door at the back.
  mill = Footprint.parse(".FF.\ndFFW")
  var survey = Survey.new(town, mill)
  show("Sites for the mill's top left corner, without turning it:", town, survey)
  site = survey.nearest(16, 4) else panic("the river has room for a mill")
  Console.print("The nearest to (16, 4) is ({site.x}, {site.y}), facing {site.rotation}.")
  town.build(mill, site)

  tower = Footprint.parse("R")
  survey.choose(tower)
  survey.refresh(town)
  show("With the mill built, a tower can stand on any road:", town, survey)
  town.build(tower, Site { x: 13, y: 1 })

  survey.refresh(town)
  show("With a tower on one bridge, the other has to stay open:", town, survey)
  for obstacle in town.obstacles(tower, Site { x: 13, y: 7 }) {
    Console.print("A tower at (13, 7): {obstacle.reason} at ({obstacle.x}, {obstacle.y})")
  }
}
