// Numbers everything in a table that can carry a stamp. Each such thing has a slot: first the
// cells, row by row, then the rows, then the columns, and last the whole table.

// A table needs about a third more stamps than it has slots, and a stamp has 32 bits.
pub const max_slots = 3_200_000_000

pub type Count = Int where 0 <= it < max_slots

pub type Shape { pub readonly rows: Count, pub readonly columns: Count, pub readonly cells: Count }
  where cells == rows * columns and cells + rows + columns < max_slots

// Returns none if the table would have too many slots.
pub fn Shape.of(rows: Size, columns: Size) -> Shape? {
  claim (result is none) == ((rows + 1) * (columns + 1) > max_slots)
  claim if result is some(shape) { shape.rows == rows and shape.columns == columns }

  cells = try rows.checked_mul(columns)
  if cells >= max_slots - rows - columns { return none }
  Shape { rows, columns, cells }
}

pub fn Shape.has_cell(self, row: Int, column: Int) -> Bool {
  0 <= row < @rows and 0 <= column < @columns
}

pub fn Shape.cell_slot(self, row: Int, column: Int) -> Int {
  require @has_cell(row, column)
  claim 0 <= result < @cells
  claim result / @columns == row and result % @columns == column

  row * @columns + column
}

pub fn Shape.row_slot(self, row: Int) -> Int {
  require 0 <= row < @rows

  @cells + row
}

pub fn Shape.column_slot(self, column: Int) -> Int {
  require 0 <= column < @columns

  @cells + @rows + column
}

pub fn Shape.whole_slot(self) -> Int { @cells + @rows + @columns }

pub fn Shape.slots(self) -> Int { @whole_slot() + 1 }

// Returns the row and the column of the cell that has this slot.
pub fn Shape.position(self, slot: Int) -> (Int, Int) {
  require 0 <= slot < @cells
  claim @has_cell(result.0, result.1) and @cell_slot(result.0, result.1) == slot

  (slot / @columns, slot % @columns)
}

// Whether the slot is the cell's own, its row's, its column's or the whole table's.
pub spec fn Shape.covers(self, slot: Int, row: Int, column: Int) -> Bool {
  require @has_cell(row, column)

  slot == @cell_slot(row, column)
    or slot == @row_slot(row)
    or slot == @column_slot(column)
    or slot == @whole_slot()
}
