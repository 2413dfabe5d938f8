// Numbers everything in a table that can carry a stamp. What a fill covers is an area: first the
// whole table, then each row, and then each column. Cells and areas all have a slot: first the
// cells, row by row with a few unused slots after each row, and then the areas.

// A table needs about a third more stamps than it uses slots, and a stamp has 32 bits.
pub const max_slots = 3_200_000_000

type Count = Int where 0 <= it < max_slots

pub const whole_area = 0

pub type Shape {
  pub readonly rows: Count,
  pub readonly columns: Count,
  pub readonly cells: Count,
  pub readonly cell_slots: u32,  // Where the areas' slots start.
  stride: u32,                   // How many slots a row takes.
  reciprocal: u64,               // Of `stride`, so that `position` needn't divide.
}
  where cells == rows * columns
    and cells + rows + columns < max_slots
    and columns <= stride
    and cell_slots == rows * stride
    and cell_slots + rows + columns < u32.max_value()
  claim @reciprocal == u64.max_value() / max(@stride, 1)

// Slots that are a large power of two apart share a bucket. An odd stride spreads a column over
// all the buckets, and one that's 11 from a multiple of 32 does as much for a sloping line.
fn stride_for(columns: Count) -> Int {
  if columns == 0 { return 0 }
  if columns < 128 { columns + 1 - columns % 2 } else { columns + (11 - columns).floor_mod(32) }
}

// Returns none if the table would have too many slots.
pub fn Shape.of(rows: Size, columns: Size) -> Shape? {
  claim (result is none) == ((rows + 1) * (columns + 1) > max_slots)
  claim if result is some(shape) { shape.rows == rows and shape.columns == columns }

  cells = try rows.checked_mul(columns)
  if cells >= max_slots - rows - columns { return none }
  stride = stride_for(columns)
  Shape {
    rows,
    columns,
    cells,
    cell_slots: u32(rows * stride),
    stride: u32(stride),
    reciprocal: u64.max_value() / u64(max(stride, 1)),
  }
}

pub fn Shape.has_cell(self, row: Int, column: Int) -> Bool {
  0 <= row < @rows and 0 <= column < @columns
}

pub fn Shape.cell_slot(self, row: Int, column: Int) -> u32 {
  require @has_cell(row, column)
  claim 0 <= result < @cell_slots
  claim result / @stride == row and result % @stride == column
  claim result == @slot_of(row, column)

  u32(row * @stride + column)
}

pub fn Shape.row_area(self, row: Int) -> Int {
  require 0 <= row < @rows

  1 + row
}

pub fn Shape.column_area(self, column: Int) -> Int {
  require 0 <= column < @columns

  1 + @rows + column
}

pub fn Shape.is_row(self, area: Int) -> Bool { 1 <= area <= @rows }

pub fn Shape.areas(self) -> Int { 1 + @rows + @columns }

pub fn Shape.used_slots(self) -> Int { @cells + @areas() }

// Returns the row and the column of the cell that has this slot.
pub fn Shape.position(self, slot: Int) -> (Int, Int) {
  require 0 <= slot < @cell_slots
  claim result == (slot / @stride, slot % @stride)
  claim result == (@row_of(slot), @column_of(slot))
  claim 0 <= result.0 < @rows and 0 <= result.1

  // The reciprocal was rounded down, and for a slot of 32 bits, adding 1 exactly makes up for that.
  row = Int(u64(slot + 1).mul_high(@reciprocal))
  prove (1 << 64) - @stride <= @reciprocal * @stride < 1 << 64
  prove row * (1 << 64) <= (slot + 1) * @reciprocal < (row + 1) * (1 << 64)
  prove row * @stride <= slot
  prove slot < (row + 1) * @stride
  (row, slot - row * @stride)
}

pub spec fn Shape.area_count(self) -> Int { 1 + @rows + @columns }

pub spec fn Shape.used_slot_count(self) -> Int { @cells + @area_count() }

pub spec fn Shape.is_inside(self, row: Int, column: Int) -> Bool {
  0 <= row < @rows and 0 <= column < @columns
}

pub spec fn Shape.slot_of(self, row: Int, column: Int) -> Int {
  opaque

  claim if @is_inside(row, column) {
    0 <= result < @cell_slots and @row_of(result) == row and @column_of(result) == column
  }

  row * @stride + column
}

pub spec fn Shape.row_of(self, slot: Int) -> Int {
  opaque

  claim if 0 <= slot < @cell_slots { 0 <= result < @rows }

  slot / max(@stride, 1)
}

pub spec fn Shape.column_of(self, slot: Int) -> Int {
  opaque

  claim if 0 <= slot { 0 <= result <= slot }

  slot % max(@stride, 1)
}

pub spec fn Shape.is_cell(self, slot: Int) -> Bool {
  0 <= slot < @cell_slots and @column_of(slot) < @columns
}

pub spec fn Shape.uses_slot(self, slot: Int) -> Bool {
  @is_cell(slot) or @cell_slots <= slot < @cell_slots + @area_count()
}

// Whether `slot` is the cell's own, its row's, its column's or the whole table's.
pub spec fn Shape.covers(self, slot: Int, cell: Int) -> Bool {
  area = slot - @cell_slots
  slot == cell
    or area == whole_area
    or area == 1 + @row_of(cell)
    or area == 1 + @rows + @column_of(cell)
}

// A slot is given by its row and its column.
pub proof fn slot_of_position(shape: Shape, slot: Int) {
  require shape.is_cell(slot)
  claim shape.slot_of(shape.row_of(slot), shape.column_of(slot)) == slot
}

// Whether a row's slots start here.
pub spec fn Shape.starts_row(self, slot: Int, row: Int) -> Bool {
  opaque

  0 <= row < @rows and slot == row * @stride
}

pub proof fn within_row(shape: Shape, start: Int, row: Int, slot: Int) {
  claim if shape.starts_row(start, row) and start <= slot < start + shape.columns {
    shape.row_of(slot) == row and shape.column_of(slot) == slot - start
  }
}

// If only the used slots have a place, there are no more places than those.
pub proof fn only_used_slots_count(shape: Shape, places: [Int]) {
  require places.size == shape.cell_slots + shape.area_count()
  require every slot, place in places { place < 0 or shape.uses_slot(slot) }
  claim places.count(place => place >= 0) <= shape.used_slot_count()

  only_cells_count(shape, places, shape.rows)
}

proof fn only_cells_count(shape: Shape, places: [Int], rows: Int) {
  require 0 <= rows <= shape.rows, places.size >= shape.cell_slots
  require every slot, place in places { place < 0 or shape.uses_slot(slot) }
  decreases rows
  claim places[..rows * shape.stride].count(place => place >= 0) <= rows * shape.columns

  if rows > 0 {
    only_cells_count(shape, places, rows - 1)
    start = (rows - 1) * shape.stride
    unused = start + shape.columns
    end = rows * shape.stride
    prove 0 <= start and end == start + shape.stride and end <= shape.cell_slots
    prove every slot in unused..end { places[slot] < 0 } by {
      prove shape.column_of(slot) == slot - start by { unfold shape.column_of(slot) }
    }

    count_range(places[unused..end], place => place >= 0)
    count_join(places[start..unused], places[unused..end], place => place >= 0)
    count_join(places[..start], places[start..end], place => place >= 0)
  }
}
