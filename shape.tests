test "each cell, row and column has a slot of its own" {
  shape = try Shape.of(each(0..5), each(0, 1, 2, 3, 4, 127, 128, 139, 140))
  var slots = List<Int>()
  for row in 0..shape.rows {
    for column in 0..shape.columns {
      slot = shape.cell_slot(row, column)
      expect shape.position(slot) == (row, column)
      slots.push(slot)
    }
  }

  slots.push(shape.cell_slots + whole_area)
  for row in 0..shape.rows { slots.push(shape.cell_slots + shape.row_area(row)) }
  for column in 0..shape.columns { slots.push(shape.cell_slots + shape.column_area(column)) }
  expect slots.is_sorted() and Set.of(slots).size == shape.used_slots()
}

test "a shape is refused only when it has too many slots" {
  expect Shape.of(1, 1_599_999_999)?.used_slots() == 3_200_000_000
  expect Shape.of(1, 1_600_000_000) is none
  expect Shape.of(0, 3_200_000_000) is none
  expect Shape.of(1 << 40, 1 << 40) is none
}

test "a slot gives back its cell at the edges of the largest tables" {
  columns = each(1, 2, 3, 7, 140, 641, 4000, 56_567, 65_536, 1 << 30, 1_599_999_999)
  shape = try Shape.of(max_slots / (columns + 1) - 1, columns)
  (row, column) = (each(0, shape.rows / 2, shape.rows - 1), each(0, columns - 1))
  expect shape.position(shape.cell_slot(row, column)) == (row, column)
}
