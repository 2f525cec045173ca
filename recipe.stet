// Each turn and mirror, as a sequence of shears, reversals and transposes.
//
// Shearing rows or reversing their order only edits a shape. So each recipe has just one step that
// moves values, and a turn costs a single pass over them.
import ./hex { Mirror, Orientation, Turn }

// Slides row r along by shear * r cells, and then may reverse the order of the rows.
pub data RowMove { shear: Int = 0, flips: Bool = false } where -1 <= shear <= 1

pub type Recipe =
  | move_rows(RowMove)
  | reverse_each_row(RowMove)    // The rows are moved first.
  | transpose(RowMove, RowMove)  // The rows are moved before it, and again after it.

pub fn turn_recipe(turns: Int, orientation: Orientation) -> Recipe {
  clockwise = turns.floor_mod(6)

  // Flat tops are stored transposed, so their storage turns the other way.
  turn_of_rows(if orientation == :flat_top { (6 - clockwise) % 6 } else { clockwise })
}

table turn_of_rows(turn: Turn) -> Recipe {
  0    => :move_rows(RowMove {})
  1    => :transpose(RowMove { shear: 1, flips: true }, RowMove {})
  2    => :transpose(RowMove { flips: true }, RowMove { shear: -1 })
  3    => :reverse_each_row(RowMove { flips: true })
  4    => :transpose(RowMove { shear: 1 }, RowMove { flips: true })
  else => :transpose(RowMove {}, RowMove { shear: 1, flips: true })
}

pub table mirror_recipe(mirror: Mirror, orientation: Orientation) -> Recipe {
  :east_west   | :pointy_top => :reverse_each_row(RowMove { shear: 1 })
  :north_south | :flat_top   => :reverse_each_row(RowMove { shear: 1 })
  _            | _           => :move_rows(RowMove { shear: 1, flips: true })
}

// Where a recipe takes the cell in a given column and row.
pub spec fn Recipe.destination(self, column: Int, row: Int) -> (Int, Int) {
  match self {
    :move_rows(move) => move.destination(column, row)
    :reverse_each_row(move) => {
      (x, y) = move.destination(column, row)
      (-x, y)
    }
    :transpose(before, after) => {
      (x, y) = before.destination(column, row)
      after.destination(y, x)
    }
  }
}

spec fn RowMove.destination(self, column: Int, row: Int) -> (Int, Int) {
  (column + @shear * row, if @flips { -row } else { row })
}
