// Each turn and mirror, as a sequence of shears, reversals and transposes.
//
// Shearing rows or reversing their order only edits a shape. So each recipe has just one step that
// moves values, and a turn costs a single pass over them.
import ./hex { Hex, Mirror, Orientation, Turn, is_cell, stored }

// Slides row r along by shear * r cells, and then may reverse the order of the rows.
pub data RowMove { shear: Int = 0, flips: Bool = false } where -1 <= shear <= 1

pub type Recipe =
  | move_rows(RowMove)
  | reverse_each_row(RowMove)    // The rows are moved first.
  | transpose(RowMove, RowMove)  // The rows are moved before it, and again after it.

pub fn turn_recipe(turns: Int, orientation: Orientation) -> Recipe {
  clockwise = turns.floor_mod(6)

  // Flat tops are stored transposed, so their storage turns the other way.
  turn_of_rows(if orientation == :flat_top { (6 - clockwise) % 6 } else { clockwise })
}

table turn_of_rows(turn: Turn) -> Recipe {
  0    => :move_rows(RowMove {})
  1    => :transpose(RowMove { shear: 1, flips: true }, RowMove {})
  2    => :transpose(RowMove { flips: true }, RowMove { shear: -1 })
  3    => :reverse_each_row(RowMove { flips: true })
  4    => :transpose(RowMove { shear: 1 }, RowMove { flips: true })
  else => :transpose(RowMove {}, RowMove { shear: 1, flips: true })
}

pub table mirror_recipe(mirror: Mirror, orientation: Orientation) -> Recipe {
  :east_west   | :pointy_top => :reverse_each_row(RowMove { shear: 1 })
  :north_south | :flat_top   => :reverse_each_row(RowMove { shear: 1 })
  _            | _           => :move_rows(RowMove { shear: 1, flips: true })
}

// The column and row of the cell that a recipe brings to a given column and row.
pub spec fn Recipe.origin(self, column: Int, row: Int) -> (Int, Int) {
  match self {
    :move_rows(move) => move.origin(column, row)
    :reverse_each_row(move) => move.origin(-column, row)
    :transpose(before, after) => {
      (x, y) = after.origin(column, row)
      before.origin(y, x)
    }
  }
}

// Whether a recipe keeps each cell's distance from (0, 0) within the limit.
pub spec fn Recipe.keeps_range(self) -> Bool {
  every row: Int {
    every column: Int {
      (x, y) = @origin(column, row)
      is_cell(x, y) == is_cell(column, row)
    }
  }
}

spec fn RowMove.origin(self, column: Int, row: Int) -> (Int, Int) {
  y = if @flips { -row } else { row }
  (column - @shear * y, y)
}

pub proof fn recipes_make_turns(cell: Hex, turns: Int, orientation: Orientation) {
  claim takes(
    turn_recipe(turns, orientation),
    stored(orientation, cell),
    stored(orientation, cell.turned(turns)),
  )
}

pub proof fn recipes_make_mirrors(cell: Hex, mirror: Mirror, orientation: Orientation) {
  claim takes(
    mirror_recipe(mirror, orientation),
    stored(orientation, cell),
    stored(orientation, cell.mirrored(mirror, orientation)),
  )
}

spec fn takes(recipe: Recipe, from: Hex, to: Hex) -> Bool {
  recipe.origin(to.q, to.r) == (from.q, from.r)
}
