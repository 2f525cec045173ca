// Puts a map's rows at another place among a layout's slots, unless a cell would be out of range.
import ./band { row_ends }
import ./hex { is_cell, is_in_range }
import ./layout { Layout, shift, stagger }
import ./marks { side }
import ./rows { Rows }
import ./shape { Shape }

// Whether a slot's cell is in range. Its column and row are as they're stored.
pub spec fn is_near(target: Layout, column: Int, row: Int) -> Bool {
  is_cell(column - stagger(target, row), row)
}

// Adds `along` to each column and `down` to each row, and then goes from those slots to slanted
// coordinates. The rows are staggered by their new numbers.
internal fn placed<T: Plain + Addable>(
  rows: Rows<T>,
  target: Layout,
  along: Int,
  down: Int,
) -> Rows<T>? {
  proved require rows.is_valid()
  claim (result is not none) == every row: Int { stays_near(rows.shape, row, target, along, down) }
  claim if result is some(after) {
    after.is_valid() and every row: Int {
      every column: Int {
        identical(after.at(column, row), rows.at(column + stagger(target, row) - along, row - down))
      }
    }
  }

  for row in rows.shape.top..rows.shape.bottom {
    invariant every y in rows.shape.top..row { stays_near(rows.shape, y, target, along, down) }

    if not can_place_row(rows.shape, row, target, along, down) { return none }
  }

  rows.moved(:along(along), down: down).shifted(:from_slots(target))
}

pub spec fn stays_near(shape: Shape, row: Int, target: Layout, along: Int, down: Int) -> Bool {
  every column: Int {
    if shape.has(column, row) { is_near(target, column + along, row + down) }
  }
}

// A row starts and ends with a present cell. If both stay in range, so does all between them.
fn can_place_row(shape: Shape, row: Int, target: Layout, along: Int, down: Int) -> Bool {
  proved require shape.is_valid(), shape.has_row(row)
  claim result == stays_near(shape, row, target, along, down)

  spec band = shape.bands[shape.band_at(row)]
  proof if not band.is_empty_row(row.floor_mod(side)) { row_ends(band, row.floor_mod(side)) }
  spans = shape.row(row)
  last = spans.last() else return true
  can_place(spans[0].start, row, target, along, down)
    and can_place(last.end - 1, row, target, along, down)
}

fn can_place(column: Int, row: Int, target: Layout, along: Int, down: Int) -> Bool {
  claim result == is_near(target, column + along, row + down)

  new_row = row.checked_add(down) else return false
  new_column = Int.of(i128(column) + along - shift(target, new_row)) else return false
  is_in_range(new_column, new_row)
}
