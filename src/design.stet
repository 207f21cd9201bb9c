// A footprint, in the forms that a survey of one map needs.
import ./access { Mass }
import ./footprint { Footprint, Rotation }
import ./geometry { Rect }
import ./plan { Plan }

internal type Design {
  // The different shapes that it turns into, starting with the one that faces north.
  internal readonly shapes: List<Footprint>,
  // Each rotation's place in `shapes`. Those that look the same share one.
  internal readonly shape_indexes: List<Size>,
  internal readonly plan: Plan,
  // These are in the order of the shapes.
  internal readonly masses: List<Mass?>,
}

internal fn Design.new(footprint: Footprint, map: Rect) -> Design {
  (shapes, shape_indexes) = distinct_turns(footprint)
  plan = Plan.new(shapes, map)
  Design { shapes, shape_indexes, plan, masses: shapes.map(shape => Mass.new(shape)) }
}

internal fn Design.is_of(self, footprint: Footprint) -> Bool { @shapes[0] == footprint }

// Roughly what it costs to screen the sites that touch a rectangle, in cells. Even one takes a
// block or two.
internal fn Design.screening_cost(self, cells: Rect) -> Int {
  max(cells.grown(@plan.height / 2).size(), 256)
}

// Returns the different shapes that a footprint turns into, and which of them each rotation gives.
fn distinct_turns(footprint: Footprint) -> (List<Footprint>, List<Size>) {
  var shapes = List<Footprint>(), indexes = List<Size>()
  for rotation in Rotation.all {
    shape = footprint.turned(rotation)
    index = shapes.find(shape) else shapes.size
    if index == shapes.size { shapes.push(shape) }
    indexes.push(index)
  }

  (shapes, indexes)
}
