// The private steps that several of the calls in hexmap.stet share.
part of hexmap

fn check_size(width: Int, height: Int, cell_count: Int) fails WrongSize {
  if width < 0 or height < 0 or width.checked_mul(height) != cell_count {
    fail WrongSize { width, height, cell_count }
  }
}

// Makes a map from a source's rows, or for flat tops its columns, which are still in their slots.
fn slanted<T: Plain + Addable>(source: Layout, take lines: Rows<T>) -> HexMap<T> {
  proved require lines.is_valid()
  proved require every y: Int {
    every x: Int {
      if lines.at(x, y) is not none { 0 <= x <= 1 << 56 and 0 <= y <= 1 << 56 }
    }
  }

  claim result.orientation == source.orientation
  claim every cell: Hex {
    Slot { column, row } = source.slot_of(cell)
    identical(
      result.at(cell),
      if source.orientation == :flat_top { lines.at(row, column) } else { lines.at(column, row) },
    )
  }

  HexMap { orientation: source.orientation, rows: lines.shifted_in_place(:from_slots(source)) }
}

fn HexMap.rearranged(self, recipe: Recipe) -> HexMap<T> {
  proved require recipe.keeps_range()
  claim result.orientation == @orientation
  claim every row: Int {
    every column: Int {
      (x, y) = recipe.origin(column, row)
      identical(result.rows.at(column, row), @rows.at(x, y))
    }
  }

  HexMap { orientation: @orientation, rows: recipe.applied_to(@rows) }
}

// Puts the value of each (q, r) in a layout's column left + q and row top + r. Returns none if one
// of those slots is out of range.
fn HexMap.placed(self, target: Layout, left: Int, top: Int) -> HexMap<T>? {
  proved require target.orientation == @orientation
  claim (result is none) == any cell: Hex {
    @at(cell) is not none and not target.has_cell_in(left + cell.q, top + cell.r)
  }

  claim if result is some(map) {
    map.orientation == @orientation and every cell: Hex {
      slot = target.slot_of(cell)
      identical(map.at(cell), @at_or_beyond(slot.column - left, slot.row - top))
    }
  }

  (along, down) = if @orientation == :flat_top { (top, left) } else { (left, top) }
  HexMap { orientation: @orientation, rows: try placing.placed(@rows, target, along, down) }
}

// Adds or subtracts two maps. The operation gives none for a result that doesn't fit.
fn HexMap.calculated(self, other: HexMap<T>, operation: pure fn(T, T) -> T?) -> HexMap<T>
    fails DifferentTops | Overflow {
  claim (fails DifferentTops) == (other.orientation != @orientation)
  claim if fails Overflow { cell } { @overflows_first_at(other, cell, operation) }
  claim if succeeds { @gives(other, result, operation) }

  if other.orientation != @orientation { fail DifferentTops {} }
  merged = combined(@rows, other.rows, :both, operation) catch e {
    fail Overflow { cell: cell_stored_at(@orientation, e.column, e.row) }
  }

  HexMap { orientation: @orientation, rows: merged }
}
