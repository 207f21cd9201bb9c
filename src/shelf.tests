const map = Rect.at(0, 0, 64, 64)

fn wall(length: Int) -> Footprint { Footprint.parse("L".repeat(length)) }

fn record_of(length: Int, strips: Int) -> Record {
  withheld = List.filled(strips, Strip.at(0, 0, 1))
  Record { design: Design.new(wall(length), map), withheld: [withheld] }
}

fn lengths(shelf: Shelf) -> List<Int> {
  shelf.slots.map(slot => Int(slot.record.design.shapes[0].width))
}

test "the last record that's too large for the shelf is kept, and crowds out no small one" {
  var shelf = Shelf.new(map)
  for (length, strips) in [(1, 2000), (2, 9000), (3, 2000)] { shelf.put(record_of(length, strips)) }
  expect lengths(shelf) == [1, 2, 3]
  shelf.put(record_of(4, 9000))
  expect lengths(shelf) == [1, 3, 4]
  for length in [5, 6, 7] { shelf.put(record_of(length, 2000)) }
  expect lengths(shelf) == [4, 6, 7]
}

test "a record is forgotten once catching up would cost as much as screening the map" {
  var shelf = Shelf.new(map)
  shelf.put(record_of(1, 0))
  shelf.spoil(Rect.at(0, 0, 64, 32))
  shelf.put(record_of(2, 0))
  shelf.spoil(Rect.at(0, 0, 64, 28))
  expect lengths(shelf) == [1, 2]
  shelf.spoil(Rect.at(5, 5, 1, 1))
  expect lengths(shelf) == [2]
  expect shelf.remove(wall(2))?.stale.size == 2
}
