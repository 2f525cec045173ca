// Moves values from rows into columns, for a shape with any outline.
import ./shape { Shape, extent }

// Values move in squares of this side, which are transposed in vector registers.
const block = 8

// Columns are filled this many at a time, so that the ends being written to stay in the cache.
const strip_width = 64

// Returns the values in the order that `to` stores them. It has to have the cells of
// from.transposed(), and to store each of its rows in one piece.
pub fn transposed_values<T: Plain + Addable>(from: Shape, values: [T], to: Shape) -> List<T> {
  var moved = List<T>.filled(values.size, 0)
  for left in to.top..to.bottom() by strip_width { fill_strip(from, values, to, left, edit moved) }

  moved
}

fn fill_strip<T: Plain + Addable>(from: Shape, values: [T], to: Shape, left: Int, edit moved: [T]) {
  right = min(left + strip_width, to.bottom())

  // Where each column's next value goes.
  var cursors = [0; strip_width]
  for column in left..right {
    if to.row(column).first() is some(run) { cursors[column - left] = run.at }
  }

  (top, bottom) = extent(to.rows(left, right))
  var row = top
  while row < bottom {
    if full_band(from, row, left) is some(starts) {
      move_band(values, starts, edit moved, edit cursors)
      row += block
      continue
    }

    for run in from.row_from(row, left) {
      if run.start >= right { break }
      for column in max(run.start, left)..min(run.end, right) {
        moved[cursors[column - left]] = values[run.at + (column - run.start)]
        cursors[column - left] += 1
      }
    }

    row += 1
  }
}

// If a block's worth of rows all span the strip without a gap, returns where their values start.
fn full_band(from: Shape, top: Int, left: Int) -> [Int; block]? {
  var starts = [0; block]
  for y in 0..block {
    run = try from.row_from(top + y, left).first()
    if run.start > left or run.end < left + strip_width { return none }
    starts[y] = run.at + (left - run.start)
  }

  starts
}

simd fn move_band<T: Plain + Addable>(
  values: [T],
  starts: [Int; block],
  edit moved: [T],
  edit cursors: [Int; strip_width],
) {
  for left in 0..strip_width by block {
    var square: [[T; block]; block] = [[0; block]; block]
    for y in 0..block {
      line = values[starts[y] + left..][..block]
      for x in 0..block { square[y][x] = line[x] }
    }

    for x in 0..block {
      edit line = moved[cursors[left + x]..][..block]
      for y in 0..block { line[y] = square[y][x] }
      cursors[left + x] += block
    }
  }
}
