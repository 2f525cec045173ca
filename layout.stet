// The conventions for storing hexagons in a rectangular array.
import ./hex { Hex, Orientation, is_cell }

// Every layout lists its rows from north to south, and each row from west to east. Rows and columns
// count from 0. A name says which rows sit half a cell to the east, or which columns sit half a
// cell to the south. In a slanted layout, each sits half a cell further than the one before, so
// that the column is q and the row is r.
pub table Layout  | orientation: Orientation {
  odd_rows        | :pointy_top
  even_rows       | :pointy_top
  slanted_rows    | :pointy_top
  odd_columns     | :flat_top
  even_columns    | :flat_top
  slanted_columns | :flat_top
}

// The layout in which a cell's column is its q, and its row is its r.
pub table slanted_layout(orientation: Orientation) -> Layout {
  :pointy_top => :slanted_rows
  :flat_top   => :slanted_columns
}

// A position in a layout's array.
pub data Slot { column: Int, row: Int }

// Returns the cell that's in a slot, or none if it would be more than 2^60 steps from (0, 0).
pub fn Layout.hex_at(self, column: Int, row: Int) -> Hex? {
  match @orientation {
    :pointy_top => Hex.at(try column.checked_sub(shift(self, row)), row)
    :flat_top => Hex.at(column, try row.checked_sub(shift(self, column)))
  }
}

// Whether `hex_at` has a cell for a slot. This is for claims, whose numbers have no limit.
pub spec fn Layout.has_cell_in(self, column: Int, row: Int) -> Bool {
  match @orientation {
    :pointy_top => is_cell(column - stagger(self, row), row)
    :flat_top => is_cell(column, row - stagger(self, column))
  }
}

pub fn Layout.slot_of(self, cell: Hex) -> Slot {
  match @orientation {
    :pointy_top => Slot { column: cell.q + shift(self, cell.r), row: cell.r }
    :flat_top => Slot { column: cell.q, row: cell.r + shift(self, cell.q) }
  }
}

// How many slots further along a row is stored than it would be in slanted coordinates. For flat
// tops, it's the same of a column.
pub fn shift(layout: Layout, line: Int) -> Int {
  match layout {
    :odd_rows | :odd_columns => line.floor_div(2)
    :even_rows | :even_columns => line - line.floor_div(2)
    :slanted_rows | :slanted_columns => 0
  }
}

// The same for claims.
pub spec fn stagger(layout: Layout, row: Int) -> Int {
  match layout {
    :odd_rows | :odd_columns => row.floor_div(2)
    :even_rows | :even_columns => (row + 1).floor_div(2)
    :slanted_rows | :slanted_columns => 0
  }
}
