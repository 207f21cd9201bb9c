// Remembers which sites were withheld for the last few footprints, since a player keeps coming back
// to them. Those sites are few and slow to find, while the masks are large and quick to erode
// again.
import ./design { Design }
import ./footprint { Footprint }
import ./geometry { Rect, Strip }

const most_footprints = 32

// `withheld` is in the order of the design's shapes. It still holds, but for the sites that touch
// one of the `stale` rectangles, which would cost `arrears` to screen.
internal data Record {
  design: Design,
  withheld: List<List<Strip>>,
  stale: List<Rect> = [],
  arrears: Int = 0,
}

// Roughly its size in memory, in strips.
fn Record.weight(self) -> Int {
  @withheld.sum(strips => strips.size)
    + @design.shapes.sum(shape => shape.tiles.size)
    + @design.entries.sum(entry => entry?.weight() else 0)
}

// The oldest record is first.
internal type Shelf { map: Rect, records: List<Record> = [] }

internal fn Shelf.new(map: Rect) -> Shelf { Shelf { map } }

// Drops the oldest records if there are too many, or they'd take more memory than four masks. One
// that takes more by itself is likely the slowest to make again, so the last of those is kept too.
internal fn Shelf.put(edit self, take record: Record) {
  room = @map.size() / 32 + 4096
  if record.weight() > room { @records.retain(kept => kept.weight() <= room) }
  @records.push(record)
  if @records.size > most_footprints { @records.remove(0) }
  while @records.map(kept => kept.weight()).filter(weight => weight <= room).sum() > room {
    @records.remove(@records.find_where(kept => kept.weight() <= room) else panic("one is light"))
  }
}

internal fn Shelf.remove(edit self, footprint: Footprint) -> Record? {
  claim if result is some(record) { record.design.shapes[0] == footprint }

  @records.remove(try @records.find_where(record => record.design.is_of(footprint)))
}

// Notes that the sites which touch a rectangle may have changed. A record is dropped once it would
// be quicker to start again.
internal fn Shelf.spoil(edit self, cells: Rect) {
  for edit record in @records {
    record.stale.push(cells)
    record.arrears += record.design.screening_cost(cells)
  }

  limit = @map.size()
  @records.retain(record => record.arrears < limit)
}
