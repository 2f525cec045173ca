// Values in rows with any outline. Nothing here knows that the cells are hexagons.
import ./recipe { Recipe, RowMove }
import ./shape { Shape }
import ./transpose { transposed_values }

// A core copies this many values at a time.
const values_per_batch = 1 << 16

// The values are in reading order, with no gaps.
pub data Rows<T: Plain + Addable> { shape: Shape, values: List<T> }

pub fn Rows.get(self, column: Int, row: Int) -> T? { @values[try @shape.index_of(column, row)] }

// Calls visit with each cell's column, row and value, in reading order.
pub fn Rows.each(self, visit: fn(Int, Int, T)) {
  for row in @shape.top..@shape.bottom() {
    for run in @shape.row(row) {
      for i, value in @values[run.at..run.at + run.size()] { visit(run.start + i, row, value) }
    }
  }
}

pub fn Rows.shifted(take self, distance: fn(Int) -> Int) -> Rows<T> {
  Rows { shape, values } = take self
  Rows { shape: shape.shifted(distance), values }
}

pub fn Rows.transposed(self) -> Rows<T> { Rows.transpose_of(@shape, @values) }

// Taking the parts lets a caller shift the shape first without copying the values.
pub fn Rows.transpose_of(from: Shape, values: [T]) -> Rows<T> {
  shape = from.transposed()
  Rows { values: transposed_values(from, values, shape), shape }
}

pub fn Rows.rearranged(self, recipe: Recipe) -> Rows<T> {
  match recipe {
    :move_rows(move) => repacked(moved(copy @shape, move), @values)
    :reverse_each_row(move) =>
      repacked(moved(copy @shape, move).reversed(), @values, is_backward: true)
    :transpose(before, after) => {
      from = moved(copy @shape, before)
      to = from.transposed()
      values = transposed_values(from, @values, to, is_last_first: after.flips)
      Rows { shape: moved(to, after).packed(), values }
    }
  }
}

fn moved(take shape: Shape, move: RowMove) -> Shape {
  sheared = shape.shifted(row => move.shear * row)
  if move.flips { sheared.flipped() } else { sheared }
}

// Puts the values of a shape whose runs have moved back into reading order.
fn repacked<T: Plain + Addable>(from: Shape, values: [T], is_backward: Bool = false) -> Rows<T> {
  shape = from.packed()
  var packed = List<T>.filled(values.size, 0)
  packed.parallel_chunks(values_per_batch, (first, edit batch) => {
    for i in shape.runs.partition_point(run => run.at + run.size() <= first)..shape.runs.size {
      run = shape.runs[i]
      if run.at >= first + batch.size { break }

      // A run may begin in an earlier batch, or end in a later one.
      (start, end) = (max(first - run.at, 0), min(first + batch.size - run.at, run.size()))
      source = values[from.runs[i].at..][..run.size()]
      edit target = batch[run.at + start - first..run.at + end - first]
      if is_backward {
        copy_backward(source[source.size - end..source.size - start], edit target)
      } else {
        target.copy_from(source[start..end])
      }
    }
  })

  Rows { shape, values: packed }
}

simd fn copy_backward<T: Plain>(from: [T], edit to: [T]) {
  require to.size == from.size

  for i in 0..from.size { to[i] = from[from.size - 1 - i] }
}
