// Remembers which sites were withheld for the last few footprints, since a player keeps coming back
// to them. Those sites are slow to find, while the masks are large and quick to erode again.
//
// Most footprints have few, and their records share as much room as four masks take. An *oversized*
// record needs more than that by itself. It's likely the slowest to make again, so the shelf keeps
// one of those too.
import ./costs { Budget, OverBudget }
import ./design { Design }
import ./footprint { Footprint }
import ./geometry { Rect, Strip }

const most_footprints = 32

// `withheld` is in the order of the design's shapes. It still holds, but for the sites that touch
// one of the `stale` rectangles.
internal data Record { design: Design, withheld: List<List<Strip>>, stale: List<Rect> = [] }

// Roughly its size in memory, in strips.
fn Record.weight(self) -> Int {
  @withheld.sum(strips => strips.size)
    + @design.shapes.sum(shape => shape.tiles.size)
    + @design.entries.sum(entry => entry?.weight() else 0)
}

// `budget` is what the record may still owe in screening.
data Slot { record: Record, weight: Int, budget: Budget }

// The oldest record is first.
internal type Shelf { map: Rect, slots: List<Slot> = [] }

internal fn Shelf.new(map: Rect) -> Shelf { Shelf { map } }

// In strips, like a record's weight.
inline fn Shelf.room(self) -> Int { @map.size() / 32 + 4096 }

inline fn Shelf.is_oversized(self, slot: Slot) -> Bool { slot.weight > @room() }

internal fn Shelf.put(edit self, take record: Record) {
  weight = record.weight()
  @slots.push(Slot { record, weight, budget: Budget.for_record(@map) })
  while @next_to_drop() is some(at) { @slots.remove(at) }
}

// If the shelf is over one of its three limits, returns the oldest record that counts toward it.
fn Shelf.next_to_drop(self) -> Size? {
  if @slots.count(slot => @is_oversized(slot)) > 1 {
    return @slots.find_where(slot => @is_oversized(slot))
  }

  if @slots.size > most_footprints { return 0 }
  used = @slots.sum(slot => if @is_oversized(slot) { 0 } else { slot.weight })
  if used > @room() { @slots.find_where(slot => not @is_oversized(slot)) } else { none }
}

internal fn Shelf.remove(edit self, footprint: Footprint) -> Record? {
  claim if result is some(record) { record.design.shapes[0] == footprint }

  @slots.remove(try @slots.find_where(slot => slot.record.design.is_of(footprint))).record
}

// Notes that the sites which touch a rectangle may have changed. A record is dropped once it would
// be quicker to start again.
internal fn Shelf.spoil(edit self, cells: Rect) {
  for at in reverse 0..@slots.size {
    @slots[at].spoil(cells) catch OverBudget(_) { @slots.remove(at) }
  }
}

inline fn Slot.spoil(edit self, cells: Rect) fails OverBudget {
  @budget.spend(@record.design.screening_cost(cells))
  @record.stale.push(cells)
}
