fn square_with(cells: [(Place, Place)]) -> Mask {
  var shape = Mask {}
  for row in 10..20 { shape.fill(row, 10, 19) }
  for (column, row) in cells { shape.fill(row, column, column) }
  shape
}

expect likeness(Mask {}, Mask {}) == 0

// The square has 100 cells, so these are 400 out of 401, 406 and 412.
expect likeness(square_with([(20, 15)]), square_with([])) == 997
expect likeness(square_with([(15, 7)]), square_with([])) == 985
expect likeness(square_with([(63, 63)]), square_with([])) == 970
expect likeness(Mask { ..square_with([]), stray: 1 }, square_with([])) == 970

test "a shape is just like itself, and likeness goes both ways" (
  a: List<(Place, Place)>,
  b: List<(Place, Place)>,
) {
  expect likeness(square_with(a), square_with(a)) == 1000
  expect likeness(square_with(a), square_with(b)) == likeness(square_with(b), square_with(a))
}

test "a fill covers just its own cells" (first: Place, last: Place, column: Place) {
  var shape = Mask {}
  shape.fill(3, first, last)
  expect shape.has(column, 3) == (first <= column <= last)
}
