// Values in rows with any outline. Nothing here knows that the cells are hexagons.
import ./shape { Shape }
import ./transpose { transposed_values }

// The values are in reading order, with no gaps.
pub data Rows<T: Plain + Addable> { shape: Shape, values: List<T> }

pub fn Rows.get(self, column: Int, row: Int) -> T? { @values[try @shape.index_of(column, row)] }

// Calls visit with each cell's column, row and value, in reading order.
pub fn Rows.each(self, visit: fn(Int, Int, T)) {
  for row in @shape.top..@shape.bottom() {
    for run in @shape.row(row) {
      for i, value in @values[run.at..run.at + run.size()] { visit(run.start + i, row, value) }
    }
  }
}

pub fn Rows.shifted(take self, distance: fn(Int) -> Int) -> Rows<T> {
  Rows { shape, values } = take self
  Rows { shape: shape.shifted(distance), values }
}

pub fn Rows.transposed(self) -> Rows<T> { Rows.transpose_of(@shape, @values) }

// Taking the parts lets a caller shift the shape first without copying the values.
pub fn Rows.transpose_of(from: Shape, values: [T]) -> Rows<T> {
  shape = from.transposed()
  Rows { values: transposed_values(from, values, shape), shape }
}
