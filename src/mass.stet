// The barriers of a turned footprint, in the forms that screening needs.
import ./bays { Bays }
import ./footprint { Footprint }
import ./geometry { Rect }
import ./walls { Outline }

// `box` is the smallest rectangle around the barriers. If they fill it, there are no `bays`.
internal data Mass { box: Rect, bays: Bays?, outline: Outline }

// Returns none for a shape with no barriers, which is in nobody's way.
internal fn Mass.new(shape: Footprint) -> Mass? {
  box = shape.barrier_box()
  if box.is_empty() { return none }
  Mass { box, bays: Bays.new(shape, box), outline: Outline.new(shape, box) }
}
