// A footprint, in the forms that a survey of one map needs.
import ./costs { Cost }
import ./entry { Entry }
import ./footprint { Footprint, Rotation }
import ./geometry { Rect }
import ./mass { Mass }
import ./plan { Plan }

internal type Design {
  // The different shapes that it turns into, starting with the one that faces north.
  internal readonly shapes: List<Footprint>,
  // Each rotation's place in `shapes`. Those that look the same share one.
  internal readonly shape_indexes: List<Size>,
  internal readonly plan: Plan,
  // These are in the order of the shapes.
  internal readonly masses: List<Mass?>,
  internal readonly entries: List<Entry?>,
}
  claim @shapes.size > 0 and @plan.shapes == @shapes
  claim @shape_indexes.size == 4 and are_turns(@shapes[0], @shapes, @shape_indexes)

// Each index names the shape that the rotation in its place gives.
internal spec fn are_turns(footprint: Footprint, shapes: [Footprint], indexes: [Size]) -> Bool {
  indexes.size <= 4 and every at, index in indexes {
    index < shapes.size and footprint.turns_into(shapes[index], Rotation.all[at])
  }
}

internal fn Design.new(footprint: Footprint, map: Rect) -> Design {
  claim result.shapes[0] == footprint

  (shapes, shape_indexes) = distinct_turns(footprint)
  plan = Plan.new(shapes, map)
  (masses, entries) = (shapes.map(shape => Mass.new(shape)), shapes.map(shape => Entry.new(shape)))
  Design { shapes, shape_indexes, plan, masses, entries }
}

internal fn Design.is_of(self, footprint: Footprint) -> Bool { @shapes[0] == footprint }

internal fn Design.screening_cost(self, cells: Rect) -> Cost {
  costs.of_screening(cells, @plan.height)
}

// Returns the different shapes that a footprint turns into, and which of them each rotation gives.
fn distinct_turns(footprint: Footprint) -> (List<Footprint>, List<Size>) {
  claim result.0.size > 0 and result.0[0] == footprint
  claim result.1.size == 4 and are_turns(footprint, result.0, result.1)

  var shapes = List<Footprint>(), indexes = List<Size>()
  for at, rotation in Rotation.all {
    invariant if at == 0 { shapes.size == 0 } else { shapes.size > 0 and shapes[0] == footprint }

    shape = footprint.turned(rotation)
    index = shapes.find(shape) else shapes.size
    if index == shapes.size { shapes.push(shape) }
    indexes.push(index)
  }

  (shapes, indexes)
}
