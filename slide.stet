// The ways in which whole rows are rearranged.
import ./layout { Layout, shift, stagger }

// How far each row slides along itself.
pub type Slide =
  | along(Int)          // Every row slides by this many cells.
  | shear(Int)          // Row r slides by r times this many cells.
  | to_slots(Layout)    // From slanted coordinates to a layout's slots.
  | from_slots(Layout)  // And back again.

pub const no_slide = Slide.shear(0)

pub inline fn Slide.of_row(self, row: Int) -> Int {
  claim result == @distance(row)

  match self {
    :along(cells) => cells
    :shear(steps) => steps * row
    :to_slots(layout) => shift(layout, row)
    :from_slots(layout) => -shift(layout, row)
  }
}

// The same for claims, in which nothing overflows.
pub spec fn Slide.distance(self, row: Int) -> Int {
  opaque

  match self {
    :along(cells) => cells
    :shear(steps) => steps * row
    :to_slots(layout) => stagger(layout, row)
    :from_slots(layout) => -stagger(layout, row)
  }
}

// A rearrangement that keeps each row whole. Its steps are taken in the order of its fields.
pub data RowMove {
  slide: Slide = no_slide,
  flips: Bool = false,     // Whether row r goes to row -r.
  reverses: Bool = false,  // Whether column c goes to column -c.
  down: Int = 0,           // What's added to each row's number.
}

// The row that a move brings to a given row.
pub inline fn RowMove.source_row(self, row: Int) -> Int {
  claim result == @origin_row(row)

  if @flips { @down - row } else { row - @down }
}

// The same for claims.
pub spec fn RowMove.origin_row(self, row: Int) -> Int { row_before(row - @down, @flips) }

// The column and row of the cell that a move brings to a given column and row.
pub spec fn RowMove.origin(self, column: Int, row: Int) -> (Int, Int) {
  y = @origin_row(row)
  (column_before(column, @slide.distance(y), @reverses), y)
}

// Where a row was before the order of the rows may have been reversed.
pub spec fn row_before(row: Int, flips: Bool) -> Int {
  if flips { -row } else { row }
}

// Where a column was before its row slid by `step`, and may then have been reversed.
pub spec fn column_before(column: Int, step: Int, reverses: Bool) -> Int {
  (if reverses { -column } else { column }) - step
}
