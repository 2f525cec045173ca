// Values in rows with any outline. Nothing here knows that the cells are hexagons.
part proofs/rows

import ./band { Band, Window, row_values }
import ./marks { Lane, has_lane, is_marked, lane_of, side }
import ./shape { Shape, band_of, in_band }
import ./slide { RowMove, Slide, column_before, row_before }
import ./transpose { Transpose }

// There's a list of values for each of the shape's bands. A hole holds a zero that's never given
// out, so that == can compare maps.
pub data Rows<T: Plain + Addable> { shape: Shape, values: List<List<T>> }

pub spec fn Rows.is_valid(self) -> Bool {
  opaque

  claim if result { @shape.is_valid() and @shape.fits(@values) }

  @shape.is_valid() and @shape.fits(@values)
}

// A cell's value, or none if it's absent.
pub spec fn Rows.at(self, column: Int, row: Int) -> T? {
  opaque

  claim (result is not none) == @shape.has(column, row)
  claim if @is_valid() and result is not none { @shape.top <= row < @shape.bottom } by {
    in_band(@shape, column, row)
  }

  if @shape.has(column, row) { @shape.value(@values, column, row) } else { none }
}

// Whether a cell of a list is the wanted one. One that should be absent may have been skipped, so
// this is only enough if it started as none.
pub spec fn is_listed<T: Plain>(cell: T?, before: T?, wanted: T?) -> Bool {
  identical(cell, wanted) or (wanted is none and identical(cell, before))
}

pub fn Rows.empty() -> Rows<T> {
  claim result.is_valid()
  claim every row: Int {
    every column: Int { result.at(column, row) is none }
  }

  Rows { shape: Shape {}, values: [] }
}

// Calls fill on all cores, with each band's position and an empty list to add its values to.
pub inline fn Rows.filled(take shape: Shape, fill: pure fn(Int, Shape, edit List<T>)) -> Rows<T> {
  var values = shape.bands.map(band => with_room<T>(band.size()))
  values.parallel_each((index, edit list) => fill(index, shape, edit list))
  Rows { shape, values }
}

// A core keeps the memory that it has allocated, so call this before a parallel loop and not in it.
fn with_room<T: Plain>(capacity: Int) -> List<T> {
  var list = List<T>()
  list.reserve_exact(capacity)
  list
}

internal fn Rows.get(self, column: Int, row: Int) -> T? {
  proved require @is_valid()
  claim identical(result, @at(column, row))

  proof cell_of(self, column, row)
  if not @shape.has_row(row) { return none }
  index = @shape.band_index(row)
  (band, values) = (@shape.bands[index], @values[index])

  // Most rows have just one span, and for those this repeats Band.index_of, for speed.
  // Band.span_from skips its search too, but reading along a row through it takes nearly twice as
  // long, and four times as long if a third of the cells are holes.
  [span] = band.row(lane_of(row)) else return values[try band.index_of(lane_of(row), column)]
  if not (span.start <= column < span.end) { return none }
  at = span.at + (column - span.start)

  // Loading the value first spares a branch, which holes would make hard to predict.
  value = values[at]
  if is_marked(band.marks, at) { value } else { none }
}

// A word's worth of a row's cells, with their band's values.
pub data Stretch<T: Plain> { window: Window, values: [T] }

pub spec fn Stretch.at(self, x: Int) -> T? {
  if has_lane(@window.present, x) { @values.get(@window.at + x) } else { none }
}

pub inline fn Stretch.get(self, x: Lane) -> T? {
  claim identical(result, @at(x))

  if ((@window.present >> x) & 1) == 1 { @values[@window.at + x] } else { none }
}

// The cells of any row, from the column `left` on.
internal inline fn Rows.stretch(self, left: Int, row: Int) -> Stretch<T> {
  proved require @is_valid()
  claim every x in 0..side { identical(result.at(x), @at(left + x, row)) } by {
    cell_of(self, left + x, row)
  }

  if not @shape.has_row(row) { return Stretch { window: Window {}, values: [] } }
  Stretch { window: @shape.window(left, row), values: @values[@shape.band_index(row)] }
}

// Slides each row along by its own distance. It edits only the shape, so no value moves.
internal fn Rows.shifted_in_place(take self, slide: Slide) -> Rows<T> {
  proved require @is_valid()
  claim result.is_valid()
  claim every row: Int {
    every column: Int {
      identical(result.at(column, row), @at(column - slide.distance(row), row))
    }
  }

  spec before = self
  Rows { shape, values } = take self
  after = Rows { shape: shape.shifted_in_place(slide), values }
  prove every row: Int {
    every column: Int {
      identical(
        after.shape.value(after.values, column, row),
        before.at(column - slide.distance(row), row) else 0,
      )
    }
  } by {
    cell_of(before, column - slide.distance(row), row)
  }

  after
}

// Shifts each row, and then swaps rows with columns. It may also reverse the order of the rows
// before that, and of the new rows after it.
internal fn Rows.transposed(
  self,
  slide: Slide,
  flips_before: Bool = false,
  flips_after: Bool = false,
) -> Rows<T> {
  proved require @is_valid()
  claim result.is_valid()
  claim every y: Int {
    every x: Int {
      row = row_before(x, flips_before)
      identical(result.at(x, y), @at(row_before(y, flips_after) - slide.distance(row), row))
    }
  }

  plan = Transpose.new(@shape, slide, flips_before, flips_after)
  after = Rows<T>.filled(plan.shape_of(@shape), (index, shape, edit list) => {
    band = shape.bands[index]
    list.grow_by(band.size(), 0)
    proof row_values(band, 0)
    plan.fill_band(@shape, @values, band_of(shape.top) + index, band, edit list)
  })

  proof filled_rows(after, (x, y) => plan.at(@shape, @values, x, y))
  after
}

// Copies each value to where a move takes its cell, and leaves these rows as they are. Mirrors,
// half turns, placings and grids with pointy tops are all made this way.
internal fn Rows.rearranged_copy(self, move: RowMove) -> Rows<T> {
  proved require @is_valid()
  claim result.is_valid()
  claim every row: Int {
    every column: Int {
      identical(result.at(column, row), @at_after(move, column, row))
    }
  }

  after = Rows<T>.filled(@shape.rearranged_copy(move), (index, shape, edit list) => {
    @add_moved(move, shape.bands[index], band_of(shape.top) + index, edit list)
  })

  proof filled_rows(after, (column, row) => @at_after(move, column, row))
  after
}

// The value that a move brings to a column and row.
pub spec fn Rows.at_after(self, move: RowMove, column: Int, row: Int) -> T? {
  (x, y) = move.origin(column, row)
  @at(x, y)
}

// Lists the values for one band of the moved shape.
fn Rows.add_moved(self, move: RowMove, band: Band, number: Int, edit list: List<T>) {
  proved require @is_valid(), band.is_valid(), list.is_empty()
  proved require @shape.is_moved_band(move, band, number)
  claim band.is_filled(list, number, (column, row) => @at_after(move, column, row))

  for lane in 0..side {
    invariant list.size == band.row_at(lane)

    row = move.source_row(number * side + lane)
    spec step = move.slide.distance(row)
    prove @shape.is_moved_to(row, step, move.reverses, band, lane)

    if not @shape.has_row(row) { continue }
    index = @shape.band_index(row)
    spec from = @shape.bands[index]
    proof row_values(from, lane_of(row))
    line = @shape.bands[index].values_of(lane_of(row), @values[index])
    spec done = list
    if move.reverses { extend_backward(edit list, line) } else { list.extend(line) }
    prove every column: Int {
      at = band.stored_index(lane, column)
      at < 0
        or (at < list.size
          and identical(list[at], @at_after(move, column, number * side + lane) else 0))
    } by {
      x = column_before(column, step, move.reverses)
      cell_of(self, x, row)
      prove from.row_at(lane_of(row))
        <= from.stored_index(lane_of(row), x)
        < from.row_at(lane_of(row) + 1)
    }
  }
}

simd fn extend_backward<T: Plain + Addable>(edit list: List<T>, values: [T]) {
  claim list.size == old list.size + values.size and identical(list[..old list.size], old list)
  claim every i in old list.size..list.size { identical(list[i], values[list.size - 1 - i]) }

  list.grow_by(values.size, 0)
  edit added = list.last_items(values.size)
  for i in 0..values.size { added[i] = values[values.size - 1 - i] }
}
