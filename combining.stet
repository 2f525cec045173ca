// Combines two maps' rows cell by cell, a word's worth of columns at a time.
import parallel
import ./band { Band, filled_by_index }
import ./marks { Word, has_mark, side }
import ./rows { Rows, filled_rows }
import ./shape { Shape, band_of, end_rows }

// Which cells the result has: those that either map has, or only those that both do.
pub type Coverage = either | both

// What a join does if the two maps have different values in a cell.
pub type OnClash = refuse | first_wins

// The value that a join keeps where both maps have a cell, or none to refuse it.
pub fn joined_value<T: Plain + Addable>(ours: T, theirs: T, on_clash: OnClash) -> T? {
  if on_clash == :refuse and differ(ours, theirs) { none } else { ours }
}

// Two NaNs don't differ, nor do 0 and -0. Only a NaN isn't == to itself.
fn differ<T: Plain + Addable>(a: T, b: T) -> Bool { a != b and (a == a or b == b) }

// The column and row of the first cell whose two values couldn't be merged.
pub data Unmerged { column: Int, row: Int }

spec fn Coverage.has(self, a: Shape, b: Shape, column: Int, row: Int) -> Bool {
  match self {
    :either => a.has(column, row) or b.has(column, row)
    :both => a.has(column, row) and b.has(column, row)
  }
}

// Whether both have a cell, and `merge` refuses its values.
pub spec fn is_unmerged<T: Plain + Addable>(
  a: Rows<T>,
  b: Rows<T>,
  merge: pure fn(T, T) -> T?,
  column: Int,
  row: Int,
) -> Bool {
  a.at(column, row) is some(ours)
    and b.at(column, row) is some(theirs)
    and merge(ours, theirs) is none
}

// What a cell has in the result.
pub spec fn merged_at<T: Plain + Addable>(
  a: Rows<T>,
  b: Rows<T>,
  coverage: Coverage,
  merge: pure fn(T, T) -> T?,
  column: Int,
  row: Int,
) -> T? {
  (ours, theirs) = (a.at(column, row), b.at(column, row))
  if ours is some(first) and theirs is some(second) { return merge(first, second) }
  if coverage == :either { ours else theirs } else { none }
}

spec fn Unmerged.is_by(self, column: Int, row: Int) -> Bool {
  @row < row or (@row == row and @column <= column)
}

// Where both have a cell, `merge` gives its value, or none to refuse.
internal fn combined<T: Plain + Addable>(
  a: Rows<T>,
  b: Rows<T>,
  coverage: Coverage,
  merge: pure fn(T, T) -> T?,
) -> Rows<T> fails Unmerged {
  proved require a.is_valid(), b.is_valid()
  claim if fails Unmerged { column, row } {
    is_unmerged(a, b, merge, column, row) and every y: Int {
      every x: Int {
        if y < row or (y == row and x < column) { not is_unmerged(a, b, merge, x, y) }
      }
    }
  }

  claim if succeeds {
    result.is_valid() and every row: Int {
      every column: Int {
        not is_unmerged(a, b, merge, column, row)
          and identical(result.at(column, row), merged_at(a, b, coverage, merge, column, row))
      }
    }
  }

  refusals = parallel.filled_by(a.shape.bands.size, index => unmerged_in_band(a, b, index, merge))
  for index, refusal in refusals {
    invariant every row: Int {
      every column: Int {
        if a.shape.band_at(row) < index { not is_unmerged(a, b, merge, column, row) }
      }
    }

    if refusal is some(first) { fail first }
  }

  merged_rows(a, b, coverage, merge)
}

fn merged_rows<T: Plain + Addable>(
  a: Rows<T>,
  b: Rows<T>,
  coverage: Coverage,
  merge: pure fn(T, T) -> T?,
) -> Rows<T> {
  proved require a.is_valid(), b.is_valid()
  proved require every row: Int {
    every column: Int { not is_unmerged(a, b, merge, column, row) }
  }

  claim result.is_valid()
  claim every row: Int {
    every column: Int {
      identical(result.at(column, row), merged_at(a, b, coverage, merge, column, row))
    }
  }

  present = shape_of(a.shape, b.shape, coverage)
  rows = Rows<T>.filled(present, (index, shape, edit list) => {
    add_merged(a, b, coverage, merge, shape.bands[index], band_of(shape.top) + index, edit list)
  })

  proof filled_rows(rows, (column, row) => merged_at(a, b, coverage, merge, column, row))
  rows
}

fn unmerged_in_band<T: Plain + Addable>(
  a: Rows<T>,
  b: Rows<T>,
  index: Int,
  merge: pure fn(T, T) -> T?,
) -> Unmerged? {
  proved require a.is_valid(), b.is_valid()
  claim if result is some(first) {
    a.shape.band_at(first.row) == index and is_unmerged(a, b, merge, first.column, first.row)
  }

  claim every row: Int {
    every column: Int {
      if a.shape.band_at(row) == index and is_unmerged(a, b, merge, column, row) {
        result is some(first) and first.is_by(column, row)
      }
    }
  }

  top = a.shape.first_row(index)
  for row in max(top, b.shape.top)..min(top + side, b.shape.bottom) {
    invariant every y in top..row {
      every column: Int { not is_unmerged(a, b, merge, column, y) }
    }

    if unmerged_in_row(a, b, row, merge) is some(column) { return Unmerged { column, row } }
  }

  none
}

fn unmerged_in_row<T: Plain + Addable>(
  a: Rows<T>,
  b: Rows<T>,
  row: Int,
  merge: pure fn(T, T) -> T?,
) -> Int? {
  proved require a.is_valid(), b.is_valid()
  claim if result is some(first) { is_unmerged(a, b, merge, first, row) }
  claim every x: Int {
    if is_unmerged(a, b, merge, x, row) { result is some(first) and first <= x }
  }

  var column = Int.min_value()
  while a.shape.stored_from(column, row) is some(left) {
    invariant every x: Int {
      if x < column { not is_unmerged(a, b, merge, x, row) }
    }

    (ours, theirs) = (a.stretch(left, row), b.stretch(left, row))
    for x in 0..side {
      invariant every k: Int {
        if k < left + x { not is_unmerged(a, b, merge, k, row) }
      }

      if ours.get(x) is some(first)
          and theirs.get(x) is some(second)
          and merge(first, second) is none {
        return left + x
      }
    }

    column = left + side
  }

  none
}

fn shape_of(a: Shape, b: Shape, coverage: Coverage) -> Shape {
  proved require a.is_valid(), b.is_valid()
  claim result.is_valid()
  claim every row: Int {
    every column: Int { result.has(column, row) == coverage.has(a, b, column, row) }
  }

  (top, bottom) = row_range_of_two(a, b, coverage)
  Shape.of(top, bottom, number => band_of_two(a, b, coverage, number))
}

fn row_range_of_two(a: Shape, b: Shape, coverage: Coverage) -> (Int, Int) {
  proved require a.is_valid(), b.is_valid()
  claim every row: Int {
    every column: Int {
      if coverage.has(a, b, column, row) { result.0 <= row < result.1 }
    }
  }

  proof end_rows(a)
  proof end_rows(b)
  match coverage {
    :both => (max(a.top, b.top), min(a.bottom, b.bottom))

    // An empty shape's rows are 0..0, which may be far from the other's.
    :either if a.bands.is_empty() => (b.top, b.bottom)
    :either if b.bands.is_empty() => (a.top, a.bottom)
    :either => (min(a.top, b.top), max(a.bottom, b.bottom))
  }
}

fn band_of_two(a: Shape, b: Shape, coverage: Coverage, number: Int) -> Band {
  proved require a.is_valid(), b.is_valid()
  claim result.is_valid()
  claim every lane in 0..side {
    every column: Int {
      result.has(lane, column) == coverage.has(a, b, column, number * side + lane)
    }
  }

  var band = Band {}, words = List<Word>()
  for lane in 0..side {
    invariant every y in 0..lane {
      every x: Int { band.has(y, x) == coverage.has(a, b, x, number * side + y) }
    }

    spec before = band
    band.start_row(lane)
    row = number * side + lane
    var column = Int.min_value()
    while stored_in_either(a, b, column, row) is some(left) {
      invariant band.is_built(lane + 1)
        and band.keeps_rows(before, lane)
        and band.has_gap_before(lane, column)
      invariant every x: Int {
        band.has(lane, x) == (x < column and coverage.has(a, b, x, row))
      }

      mark_cells_up_to_gap(a, b, coverage, left, row, edit words)
      band.add_words(lane, left, words)
      column = left + words.size * side
    }
  }

  band.counted()
}

fn stored_in_either(a: Shape, b: Shape, column: Int, row: Int) -> Int? {
  proved require a.is_valid(), b.is_valid()
  claim if result is some(first) { column <= first }
  claim every x: Int {
    if column <= x and (a.has(x, row) or b.has(x, row)) { result is some(first) and first <= x }
  }

  ours = a.stored_from(column, row) else return b.stored_from(column, row)
  min(ours, b.stored_from(column, row) else ours)
}

// Replaces `words` with the marks of a row's cells, from the column `left` up to a word that has
// none. So a long gap in a row takes no room.
fn mark_cells_up_to_gap(
  a: Shape,
  b: Shape,
  coverage: Coverage,
  left: Int,
  row: Int,
  edit words: List<Word>,
) {
  proved require a.is_valid(), b.is_valid()
  claim words.last() == 0
  claim every x: Int {
    has_mark(words, x - left)
      == (left <= x < left + words.size * side and coverage.has(a, b, x, row))
  }

  words.clear()
  while words.last() != 0 {
    column = left + words.size * side
    (ours, theirs) = (a.window(column, row).present, b.window(column, row).present)
    words.push(if coverage == :both { ours & theirs } else { ours | theirs })
  }
}

// Lists the values for one band of the combined shape.
fn add_merged<T: Plain + Addable>(
  a: Rows<T>,
  b: Rows<T>,
  coverage: Coverage,
  merge: pure fn(T, T) -> T?,
  band: Band,
  number: Int,
  edit list: List<T>,
) {
  proved require a.is_valid(), b.is_valid(), band.is_valid(), list.is_empty()
  claim band.is_filled(list, number, (column, row) => merged_at(a, b, coverage, merge, column, row))

  band.fill_spans(number, edit list, (span, row, edit values) => {
    invariant band.is_filled_so_far(list, number, (x, y) => merged_at(a, b, coverage, merge, x, y))

    values.grow_by(span.size(), 0)
    merge_span(a, b, coverage, merge, span.start, row, edit values[span.at..])
  })

  proof filled_by_index(band, list, number, (x, y) => merged_at(a, b, coverage, merge, x, y))
}

// Writes the values of a row from the column `start` on, with a zero in each hole.
fn merge_span<T: Plain + Addable>(
  a: Rows<T>,
  b: Rows<T>,
  coverage: Coverage,
  merge: pure fn(T, T) -> T?,
  start: Int,
  row: Int,
  edit values: [T],
) {
  proved require a.is_valid(), b.is_valid()
  claim every i, value in values {
    identical(value, merged_at(a, b, coverage, merge, start + i, row) else 0)
  }

  for word in 0..values.size.ceil_div(side) {
    invariant every i in 0..min(word * side, values.size) {
      identical(values[i], merged_at(a, b, coverage, merge, start + i, row) else 0)
    }

    at = word * side
    (ours, theirs) = (a.stretch(start + at, row), b.stretch(start + at, row))
    for x in 0..min(values.size - at, side) {
      invariant every i in 0..at + x {
        identical(values[i], merged_at(a, b, coverage, merge, start + i, row) else 0)
      }

      values[at + x] = merged(ours.get(x), theirs.get(x), coverage, merge) else 0
    }
  }
}

inline fn merged<T: Plain>(
  ours: T?,
  theirs: T?,
  coverage: Coverage,
  merge: pure fn(T, T) -> T?,
) -> T? {
  if ours is some(first) and theirs is some(second) { return merge(first, second) }
  if coverage == :both { none } else { ours else theirs }
}
