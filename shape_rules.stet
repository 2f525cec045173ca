// What a shape means, and the one way in which it may be stored. Claims are written in these terms.
part of shape

// The position in `bands` that a row's band has, or would have.
pub spec fn Shape.band_at(self, row: Int) -> Int { row.floor_div(side) - @top.floor_div(side) }

// The row in a lane of the band at a position in `bands`.
pub spec fn Shape.row_in(self, index: Int, lane: Int) -> Int {
  (@top.floor_div(side) + index) * side + lane
}

// Whether a cell is present.
pub spec fn Shape.has(self, column: Int, row: Int) -> Bool {
  opaque

  claim if result {
    Int.min_value() <= column < Int.max_value() and @stored_index(column, row) >= 0
  }

  0 <= @band_at(row) < @bands.size and @bands[@band_at(row)].has(row.floor_mod(side), column)
}

// The index in its band at which a cell or a hole is stored, or -1 if it isn't.
pub spec fn Shape.stored_index(self, column: Int, row: Int) -> Int {
  opaque

  if 0 <= @band_at(row) < @bands.size {
    @bands[@band_at(row)].stored_index(row.floor_mod(side), column)
  } else {
    -1
  }
}

// What's stored for a cell, given a list of values for each band. It's 0 if nothing is.
pub spec fn Shape.value<T: Plain + Addable>(self, values: [List<T>], column: Int, row: Int) -> T {
  opaque

  (index, at) = (@band_at(row), @stored_index(column, row))
  if 0 <= index < values.size and 0 <= at < values[index].size { values[index][at] } else { 0 }
}

pub spec fn Shape.is_empty_row(self, row: Int) -> Bool {
  not (0 <= @band_at(row) < @bands.size) or @bands[@band_at(row)].is_empty_row(row.floor_mod(side))
}

pub spec fn Shape.is_valid(self) -> Bool {
  (every band in @bands { band.is_valid() }) and @is_trimmed() and @is_counted()
}

spec fn Shape.is_counted(self) -> Bool {
  opaque

  @cell_count == @bands.sum(band => band.cell_count)
}

// Whether top..bottom are just the rows from the first cell to the last, and the bands just theirs.
spec fn Shape.is_trimmed(self) -> Bool {
  opaque

  claim if result {
    @top <= @bottom and @bands.size == if @top == @bottom { 0 } else { @band_at(@bottom - 1) + 1 }
  }

  if @bands.is_empty() { return @top == 0 and @bottom == 0 }
  (first, last) = (@bands[0], @bands[@bands.size - 1])
  @top < @bottom
    and @bands.size == @band_at(@bottom - 1) + 1
    and first.row_starts[@top.floor_mod(side)] == 0
    and last.row_starts[(@bottom - 1).floor_mod(side) + 1] == last.spans.size
    and not @is_empty_row(@top)
    and not @is_empty_row(@bottom - 1)
}

// Whether there's a value for each stored cell, and a zero in each hole.
pub spec fn Shape.fits<T: Plain + Addable>(self, values: [List<T>]) -> Bool {
  values.size == @bands.size
    and (every i, band in @bands { values[i].size == band.stored_size() })
    and @has_zeros_in_holes(values)
}

pub spec fn Shape.has_zeros_in_holes<T: Plain + Addable>(self, values: [List<T>]) -> Bool {
  opaque

  every row: Int {
    every column: Int {
      @has(column, row) or identical(@value(values, column, row), 0)
    }
  }
}

// Whether a band's row is one of this shape's, moved along and perhaps reversed, but not parted
// anew.
pub spec fn Shape.is_moved_to(
  self,
  row: Int,
  step: Int,
  reverses: Bool,
  band: Band,
  lane: Int,
) -> Bool {
  if not (@top <= row < @bottom and 0 <= @band_at(row) < @bands.size) {
    return band.row_size(lane) == 0 and every column: Int { band.stored_index(lane, column) == -1 }
  }

  (from, y) = (@bands[@band_at(row)], row.floor_mod(side))
  band.row_size(lane) == from.row_size(y)
    and (every column: Int {
      band.has(lane, column) == from.has(y, column_before(column, step, reverses))
    })
    and every column: Int {
      at = from.stored_index(y, column_before(column, step, reverses))
      band.stored_index(lane, column)
        == if at < 0 {
          -1
        } else if reverses {
          band.row_at(lane) + (from.row_at(y + 1) - 1 - at)
        } else {
          band.row_at(lane) + (at - from.row_at(y))
        }
    }
}

// Whether a band holds the rows that a move brings to the band with this number.
pub spec fn Shape.is_moved_band(self, move: RowMove, band: Band, number: Int) -> Bool {
  opaque

  every lane in 0..side {
    row = move.origin_row(number * side + lane)
    @is_moved_to(row, move.slide.distance(row), move.reverses, band, lane)
  }
}

// Whether a move brings a present cell to a column and row.
pub spec fn Shape.has_after(self, move: RowMove, column: Int, row: Int) -> Bool {
  (x, y) = move.origin(column, row)
  @has(x, y)
}
