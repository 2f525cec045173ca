// Places, moves and shears a map's rows, unless a cell would be out of range.
//
// All the cells of a row go the same way. So if its first and last stay in range, so do the rest.
import ./hex { is_cell, is_in_range }
import ./layout { Layout, shift, stagger }
import ./rows { Rows }
import ./shape { Shape }
import ./slide { RowMove }

// Whether each cell is at most 2^60 steps from (0, 0), as a Hex has to be. That's the same whether
// or not the rows are stored transposed.
pub spec fn are_cells_in_range<T: Plain + Addable>(rows: Rows<T>) -> Bool {
  every row: Int {
    every column: Int {
      if rows.at(column, row) is not none { is_cell(column, row) }
    }
  }
}

// Whether a slot's cell is in range. Its column and row are as they're stored.
pub spec fn is_slot_in_range(target: Layout, column: Int, row: Int) -> Bool {
  is_cell(column - stagger(target, row), row)
}

// Adds `along` to each column and `down` to each row, and then goes from those slots to slanted
// coordinates. The rows are staggered by their new numbers.
internal fn placed<T: Plain + Addable>(
  rows: Rows<T>,
  target: Layout,
  along: Int,
  down: Int,
) -> Rows<T>? {
  proved require rows.is_valid()
  claim (result is not none)
    == every row: Int { places_in_range(rows.shape, row, target, along, down) }
  claim if result is some(after) {
    after.is_valid() and every row: Int {
      every column: Int {
        identical(after.at(column, row), rows.at(column + stagger(target, row) - along, row - down))
      }
    }
  }

  for row in rows.shape.top..rows.shape.bottom {
    invariant every y in rows.shape.top..row { places_in_range(rows.shape, y, target, along, down) }

    if not can_place_row(rows.shape, row, target, along, down) { return none }
  }

  rows.rearranged_copy(RowMove { slide: :along(along), down }).shifted_in_place(:from_slots(target))
}

pub spec fn places_in_range(shape: Shape, row: Int, target: Layout, along: Int, down: Int) -> Bool {
  every column: Int {
    if shape.has(column, row) { is_slot_in_range(target, column + along, row + down) }
  }
}

fn can_place_row(shape: Shape, row: Int, target: Layout, along: Int, down: Int) -> Bool {
  proved require shape.is_valid(), shape.has_row(row)
  claim result == places_in_range(shape, row, target, along, down)

  (first, last) = shape.ends_of(row) else return true
  can_place(first, row, target, along, down) and can_place(last, row, target, along, down)
}

fn can_place(column: Int, row: Int, target: Layout, along: Int, down: Int) -> Bool {
  claim result == is_slot_in_range(target, column + along, row + down)

  new_row = row.checked_add(down) else return false
  new_column = Int.of(i128(column) + along - shift(target, new_row)) else return false
  is_in_range(new_column, new_row)
}

// The column and row of a cell that a shear would take out of range.
pub data OutOfRange { column: Int, row: Int }

// Slides row r along by steps * r cells.
internal fn sheared<T: Plain + Addable>(rows: Rows<T>, steps: Int) -> Rows<T> fails OutOfRange {
  proved require rows.is_valid()
  claim if fails OutOfRange { column, row } {
    rows.at(column, row) is not none and not is_cell(column + steps * row, row)
  }

  claim if succeeds {
    every row: Int { shears_in_range(rows.shape, row, steps) }
  }

  claim if succeeds {
    result.is_valid() and every row: Int {
      every column: Int {
        identical(result.at(column, row), rows.at(column - steps * row, row))
      }
    }
  }

  for row in rows.shape.top..rows.shape.bottom {
    invariant every y in rows.shape.top..row { shears_in_range(rows.shape, y, steps) }

    (first, last) = rows.shape.ends_of(row) else continue
    if not (can_shear(first, row, steps) and can_shear(last, row, steps)) {
      fail OutOfRange { column: first_too_far(rows, row, steps), row }
    }
  }

  rows.shifted_in_place(:shear(steps))
}

pub spec fn shears_in_range(shape: Shape, row: Int, steps: Int) -> Bool {
  every column: Int {
    if shape.has(column, row) { is_cell(column + steps * row, row) }
  }
}

fn can_shear(column: Int, row: Int, steps: Int) -> Bool {
  claim result == is_cell(column + steps * row, row)

  new_column = Int.of(i128(steps) * row + column) else return false
  is_in_range(new_column, row)
}

// The column of a row's first cell that can't be sheared and has an absent cell beside it.
fn first_too_far<T: Plain + Addable>(rows: Rows<T>, row: Int, steps: Int) -> Int {
  proved require rows.is_valid()
  claim rows.at(result, row) is not none and not is_cell(result + steps * row, row)

  for span in rows.shape.row(row) {
    if can_shear(span.start, row, steps) and can_shear(span.end - 1, row, steps) { continue }
    for column in span.start..span.end {
      is_at_edge = rows.get(column, row) is not none
        and (rows.get(column - 1, row) is none or rows.get(column + 1, row) is none)
      if is_at_edge and not can_shear(column, row, steps) { return column }
    }
  }

  panic("one end of the span goes too far")
}
