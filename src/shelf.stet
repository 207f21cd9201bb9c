// Remembers which sites were withheld for the last few footprints, since a player keeps coming back
// to them. Those sites are few and slow to find, while the masks are large and quick to erode
// again.
import ./costs { Budget, OverBudget }
import ./design { Design }
import ./footprint { Footprint }
import ./geometry { Rect, Strip }

const most_footprints = 32

// `withheld` is in the order of the design's shapes. It still holds, but for the sites that touch
// one of the `stale` rectangles.
internal data Record { design: Design, withheld: List<List<Strip>>, stale: List<Rect> = [] }

// Roughly its size in memory, in strips.
fn Record.weight(self) -> Int {
  @withheld.sum(strips => strips.size)
    + @design.shapes.sum(shape => shape.tiles.size)
    + @design.entries.sum(entry => entry?.weight() else 0)
}

// `budget` is what the record may still owe in screening.
data Slot { record: Record, budget: Budget }

// The oldest record is first.
internal type Shelf { map: Rect, slots: List<Slot> = [] }

internal fn Shelf.new(map: Rect) -> Shelf { Shelf { map } }

// Drops the oldest records if there are too many, or they'd take more memory than four masks. One
// that takes more by itself is likely the slowest to make again, so the last of those is kept too.
internal fn Shelf.put(edit self, take record: Record) {
  room = @map.size() / 32 + 4096
  if record.weight() > room { @slots.retain(kept => kept.record.weight() <= room) }
  @slots.push(Slot { record, budget: Budget.for_record(@map) })
  if @slots.size > most_footprints { @slots.remove(0) }
  while @slots.map(kept => kept.record.weight()).filter(weight => weight <= room).sum() > room {
    @slots.remove(
      @slots.find_where(kept => kept.record.weight() <= room) else panic("one is light")
    )
  }
}

internal fn Shelf.remove(edit self, footprint: Footprint) -> Record? {
  claim if result is some(record) { record.design.shapes[0] == footprint }

  @slots.remove(try @slots.find_where(slot => slot.record.design.is_of(footprint))).record
}

// Notes that the sites which touch a rectangle may have changed. A record is dropped once it would
// be quicker to start again.
internal fn Shelf.spoil(edit self, cells: Rect) {
  for at in reverse 0..@slots.size {
    @slots[at].spoil(cells) catch OverBudget(_) { @slots.remove(at) }
  }
}

inline fn Slot.spoil(edit self, cells: Rect) fails OverBudget {
  @budget.spend(@record.design.screening_cost(cells))
  @record.stale.push(cells)
}
