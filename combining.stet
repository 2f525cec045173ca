// Combines two maps' rows cell by cell, a word's worth of columns at a time.
import parallel
import ./band { Band }
import ./marks { Word, side }
import ./rows { Rows }
import ./shape { Shape, band_of }

// Which cells the result has: those that either map has, or only those that both do.
pub type Coverage = either | both

// The column and row of the first cell whose two values couldn't be merged.
pub data Unmerged { column: Int, row: Int }

// Where both have a cell, `merge` gives its value, or none to refuse.
internal fn combined<T: Plain + Addable>(
  a: Rows<T>,
  b: Rows<T>,
  coverage: Coverage,
  merge: pure fn(T, T) -> T?,
) -> Rows<T> fails Unmerged {
  refusals = parallel.filled_by(a.shape.bands.size, index => unmerged_in_band(a, b, index, merge))
  for refusal in refusals {
    if refusal is some(first) { fail first }
  }

  Rows<T>.filled(shape_of(a.shape, b.shape, coverage), (index, shape, edit list) => {
    add_merged(a, b, coverage, merge, shape.bands[index], band_of(shape.top) + index, edit list)
  })
}

fn unmerged_in_band<T: Plain + Addable>(
  a: Rows<T>,
  b: Rows<T>,
  index: Int,
  merge: pure fn(T, T) -> T?,
) -> Unmerged? {
  top = a.shape.first_row(index)
  for row in max(top, b.shape.top)..min(top + side, b.shape.bottom) {
    if unmerged_in_row(a, b, row, merge) is some(column) { return Unmerged { column, row } }
  }

  none
}

fn unmerged_in_row<T: Plain + Addable>(
  a: Rows<T>,
  b: Rows<T>,
  row: Int,
  merge: pure fn(T, T) -> T?,
) -> Int? {
  var column = Int.min_value()
  while a.shape.stored_from(column, row) is some(left) {
    (ours, theirs) = (a.stretch(left, row), b.stretch(left, row))
    for x in 0..side {
      if ours.get(x) is some(first)
          and theirs.get(x) is some(second)
          and merge(first, second) is none {
        return left + x
      }
    }

    column = left + side
  }

  none
}

fn shape_of(a: Shape, b: Shape, coverage: Coverage) -> Shape {
  (top, bottom) = rows_of_two(a, b, coverage)
  Shape.of(top, bottom, number => band_of_two(a, b, coverage, number))
}

fn rows_of_two(a: Shape, b: Shape, coverage: Coverage) -> (Int, Int) {
  match coverage {
    :both => (max(a.top, b.top), min(a.bottom, b.bottom))

    // An empty shape's rows are 0..0, which may be far from the other's.
    :either if a.bands.is_empty() => (b.top, b.bottom)
    :either if b.bands.is_empty() => (a.top, a.bottom)
    :either => (min(a.top, b.top), max(a.bottom, b.bottom))
  }
}

fn band_of_two(a: Shape, b: Shape, coverage: Coverage, number: Int) -> Band {
  var band = Band {}, words = List<Word>()
  for lane in 0..side {
    band.start_row(lane)
    row = number * side + lane
    var column = Int.min_value()
    while stored_in_either(a, b, column, row) is some(left) {
      mark_stretch(a, b, coverage, left, row, edit words)
      band.add_words(lane, left, words)
      column = left + words.size * side
    }
  }

  band.counted()
}

fn stored_in_either(a: Shape, b: Shape, column: Int, row: Int) -> Int? {
  ours = a.stored_from(column, row) else return b.stored_from(column, row)
  min(ours, b.stored_from(column, row) else ours)
}

// Replaces `words` with the marks of a row's cells, from the column `left` up to a word that has
// none. So a long gap in a row takes no room.
fn mark_stretch(
  a: Shape,
  b: Shape,
  coverage: Coverage,
  left: Int,
  row: Int,
  edit words: List<Word>,
) {
  words.clear()
  while words.last() != 0 {
    column = left + words.size * side
    (ours, theirs) = (a.window(column, row).present, b.window(column, row).present)
    words.push(if coverage == :both { ours & theirs } else { ours | theirs })
  }
}

// Lists the values for one band of the combined shape.
fn add_merged<T: Plain + Addable>(
  a: Rows<T>,
  b: Rows<T>,
  coverage: Coverage,
  merge: pure fn(T, T) -> T?,
  band: Band,
  number: Int,
  edit list: List<T>,
) {
  list.grow_by(band.size(), 0)
  for lane in 0..side {
    for span in band.row(lane) {
      merge_span(
        a,
        b,
        coverage,
        merge,
        span.start,
        number * side + lane,
        edit list[span.at..][..span.size()],
      )
    }
  }
}

// Writes the values of a row from the column `start` on, with a zero in each hole.
fn merge_span<T: Plain + Addable>(
  a: Rows<T>,
  b: Rows<T>,
  coverage: Coverage,
  merge: pure fn(T, T) -> T?,
  start: Int,
  row: Int,
  edit values: [T],
) {
  for word in 0..values.size.ceil_div(side) {
    at = word * side
    (ours, theirs) = (a.stretch(start + at, row), b.stretch(start + at, row))
    for x in 0..min(values.size - at, side) {
      values[at + x] = merged(ours.get(x), theirs.get(x), coverage, merge) else 0
    }
  }
}

// What a cell has in the result.
inline fn merged<T: Plain>(
  ours: T?,
  theirs: T?,
  coverage: Coverage,
  merge: pure fn(T, T) -> T?,
) -> T? {
  if ours is some(first) and theirs is some(second) { return merge(first, second) }
  if coverage == :both { none } else { ours else theirs }
}
