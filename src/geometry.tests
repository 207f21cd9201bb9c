test "an empty rectangle adds nothing to a join, wherever it is" {
  (rect, empty) = (Rect.at(5, 5, 2, 3), each(no_cells, Rect.at(9, 9, 0, 4), Rect.at(1, 1, 4, -2)))
  expect rect.joined(empty) == rect and empty.joined(rect) == rect
  expect empty.joined(no_cells).is_empty()
  expect rect.joined(Rect.at(8, 1, 1, 1)) == Rect.at(5, 1, 4, 7)
}
