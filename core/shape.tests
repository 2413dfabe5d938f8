test "each cell, row and column has a slot of its own, and none is left over" {
  shape = try Shape.of(each(0..5), each(0..5))
  var slots = List<Int>()
  for row in 0..shape.rows {
    for column in 0..shape.columns {
      slot = shape.cell_slot(row, column)
      expect shape.position(slot) == (row, column)
      slots.push(slot)
    }
  }

  for row in 0..shape.rows { slots.push(shape.row_slot(row)) }
  for column in 0..shape.columns { slots.push(shape.column_slot(column)) }
  slots.push(shape.whole_slot())
  expect slots == List.filled_by(shape.slots(), slot => slot)
}

test "a shape is refused only when it has too many slots" {
  expect Shape.of(1, 1_599_999_999)?.slots() == 3_200_000_000
  expect Shape.of(1, 1_600_000_000) is none
  expect Shape.of(0, 3_200_000_000) is none
  expect Shape.of(1 << 40, 1 << 40) is none
}
