// Lemmas about shapes.
part of shape

// What a shape says of a cell is what its band does, and nothing is beyond its rows.
pub proof fn in_band(shape: Shape, column: Int, row: Int) {
  require shape.is_valid()
  claim if shape.top <= row < shape.bottom {
    0 <= shape.band_at(row) < shape.bands.size
  } else {
    shape.stored_index(column, row) == -1
  }

  claim if 0 <= shape.band_at(row) < shape.bands.size {
    band = shape.bands[shape.band_at(row)]
    shape.has(column, row) == band.has(row.floor_mod(side), column)
      and shape.stored_index(column, row) == band.stored_index(row.floor_mod(side), column)
      and shape.stored_index(column, row) < band.stored_size()
  } else {
    shape.stored_index(column, row) == -1
  }
}

pub proof fn stores_only_its_rows(shape: Shape) {
  require shape.is_valid()
  claim every row: Int {
    every column: Int {
      if shape.stored_index(column, row) >= 0 { shape.top <= row < shape.bottom }
    }
  }
}

// An absent cell's value is zero, wherever it is.
pub proof fn absent_is_zero<T: Plain + Addable>(
  shape: Shape,
  values: [List<T>],
  column: Int,
  row: Int,
) {
  require shape.is_valid(), shape.fits(values)
  claim shape.has(column, row) or identical(shape.value(values, column, row), 0)
  claim if shape.stored_index(column, row) >= 0 {
    0 <= shape.band_at(row) < values.size
      and shape.stored_index(column, row) < values[shape.band_at(row)].size
      and identical(
        shape.value(values, column, row),
        values[shape.band_at(row)][shape.stored_index(column, row)],
      )
  } else {
    identical(shape.value(values, column, row), 0)
  }

  in_band(shape, column, row)
}

// A shape's first and last rows have cells, and no row beyond them does.
pub proof fn end_rows(shape: Shape) {
  require shape.is_valid()
  claim shape.cell_count == shape.bands.sum(band => band.cell_count)
  claim every row: Int {
    every column: Int {
      if shape.has(column, row) { shape.top <= row < shape.bottom }
    }
  }

  claim if shape.top == shape.bottom {
    shape.top == 0
  } else {
    (any column: Int { shape.has(column, shape.top) })
      and any column: Int { shape.has(column, shape.bottom - 1) }
  }

  if shape.top < shape.bottom {
    has_a_cell(shape, shape.top)
    has_a_cell(shape, shape.bottom - 1)
  }
}

proof fn has_a_cell(shape: Shape, row: Int) {
  require shape.is_valid(), not shape.is_empty_row(row)
  claim any column: Int { shape.has(column, row) }

  (band, lane) = (shape.bands[shape.band_at(row)], row.floor_mod(side))
  row_ends(band, lane)
}
