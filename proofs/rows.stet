// Lemmas about rows of values.
part of rows

// All that there is to know of one cell.
pub proof fn cell_of<T: Plain + Addable>(rows: Rows<T>, column: Int, row: Int) {
  require rows.is_valid()

  spec index = rows.shape.band_at(row)
  spec at = rows.shape.stored_index(column, row)

  claim identical(rows.at(column, row) else 0, rows.shape.value(rows.values, column, row))
  claim if rows.shape.top <= row < rows.shape.bottom {
    0 <= index < rows.shape.bands.size
  } else {
    at == -1
  }

  claim if 0 <= index < rows.shape.bands.size {
    rows.shape.has(column, row) == rows.shape.bands[index].has(row.floor_mod(side), column)
      and at == rows.shape.bands[index].stored_index(row.floor_mod(side), column)
  } else {
    at == -1
  }

  claim if at >= 0 {
    at < rows.values[index].size and identical(rows.at(column, row) else 0, rows.values[index][at])
  }
}

// Rows have the wanted cells if their shape does, and each band was filled from those.
pub proof fn filled_rows<T: Plain + Addable>(rows: Rows<T>, wanted: fn(Int, Int) -> T?) {
  require rows.shape.is_valid(), rows.values.size == rows.shape.bands.size
  require every i, band in rows.shape.bands {
    band.is_filled(rows.values[i], rows.shape.top.floor_div(side) + i, wanted)
  }

  require every row: Int {
    every column: Int {
      rows.shape.has(column, row) == (wanted(column, row) is not none)
    }
  }

  claim rows.is_valid()
  claim every row: Int {
    every column: Int { identical(rows.at(column, row), wanted(column, row)) }
  }

  prove every row: Int {
    every column: Int {
      identical(rows.shape.value(rows.values, column, row), wanted(column, row) else 0)
    }
  }
}
