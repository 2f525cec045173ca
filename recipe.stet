// Each turn and mirror, as a sequence of shears, reversals and transposes.
//
// The shears and reversals are done on the way, as the values are copied, or else edit only the
// shape. So each recipe costs a single pass over the values.
import ./hex { Hex, Mirror, Orientation, Turn, is_cell, stored }
import ./placing { are_cells_in_range }
import ./rows { Rows }
import ./slide { RowMove, row_before }

pub type Recipe = move_rows(RowMove) | transpose(Transposition)

// Row r slides along by r times this many cells.
type Shear = Int where -1 <= it <= 1

// A swap of rows with columns, and the steps on each side of it, in the order in which they're
// taken. A flip reverses the order of the rows.
pub data Transposition {
  shear_before: Shear = 0,
  flips_before: Bool = false,
  flips_after: Bool = false,
  shear_after: Shear = 0,
}

pub fn turn_recipe(turns: Int, orientation: Orientation) -> Recipe {
  clockwise = turns.floor_mod(6)

  // Flat tops are stored transposed, so their storage turns the other way.
  turn_of_rows(if orientation == :flat_top { (6 - clockwise) % 6 } else { clockwise })
}

table turn_of_rows(turn: Turn) -> Recipe {
  0    => :move_rows(RowMove {})
  1    => :transpose(Transposition { shear_before: 1, flips_before: true })
  2    => :transpose(Transposition { flips_before: true, shear_after: -1 })
  3    => :move_rows(RowMove { flips: true, reverses: true })
  4    => :transpose(Transposition { shear_before: 1, flips_after: true })
  else => :transpose(Transposition { flips_after: true, shear_after: -1 })
}

pub table mirror_recipe(mirror: Mirror, orientation: Orientation) -> Recipe {
  :east_west   | :pointy_top => :move_rows(RowMove { slide: :shear(1), reverses: true })
  :north_south | :flat_top   => :move_rows(RowMove { slide: :shear(1), reverses: true })
  _            | _           => :move_rows(RowMove { slide: :shear(1), flips: true })
}

internal fn Recipe.applied_to<T: Plain + Addable>(self, rows: Rows<T>) -> Rows<T> {
  proved require rows.is_valid(), are_cells_in_range(rows)
  claim result.is_valid()
  claim every row: Int {
    every column: Int {
      (x, y) = @origin(column, row)
      identical(result.at(column, row), rows.at(x, y))
    }
  }

  match self {
    :move_rows(move) => rows.rearranged_copy(move)
    :transpose(steps) => {
      swapped = rows.transposed(:shear(steps.shear_before), steps.flips_before, steps.flips_after)
      swapped.shifted_in_place(:shear(steps.shear_after))
    }
  }
}

// The column and row of the cell that a recipe brings to a given column and row.
pub spec fn Recipe.origin(self, column: Int, row: Int) -> (Int, Int) {
  match self {
    :move_rows(move) => move.origin(column, row)
    :transpose(steps) => {
      y = row_before(column - steps.shear_after * row, steps.flips_before)
      (row_before(row, steps.flips_after) - steps.shear_before * y, y)
    }
  }
}

// Whether a recipe keeps each cell's distance from (0, 0) within the limit.
pub spec fn Recipe.keeps_range(self) -> Bool {
  every row: Int {
    every column: Int {
      (x, y) = @origin(column, row)
      is_cell(x, y) == is_cell(column, row)
    }
  }
}

pub proof fn recipes_make_turns(cell: Hex, turns: Int, orientation: Orientation) {
  spec from = stored(orientation, cell)
  spec to = stored(orientation, cell.turned(turns))

  claim turn_recipe(turns, orientation).origin(to.q, to.r) == (from.q, from.r)
}
