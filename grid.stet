// A map written out as a rectangular array.
import parallel
import ./layout { Layout }
import ./marks { Word, copy_marks, each_lane, is_marked, side }
import ./rows { Rows, with_room }
import ./shape { Band, Shape, band_of, lane_of }
import ./transpose { Transpose }

// The smallest rectangle of slots that holds a map, starting at column `left` and row `top`. In a
// staggered layout it starts at an even row or column, which may be empty, so that the array still
// has that layout when it's counted from 0.
pub type Grid<T: Plain + Addable> {
  pub readonly layout: Layout,
  pub readonly left: Int,
  pub readonly top: Int,
  pub readonly width: Size,
  pub readonly height: Size,

  // One for each band that the rows are in.
  strips: List<Strip<T>>,
}

pub Grid is Equal

// Some whole rows of a grid. A list of optionals can't be filled by vector instructions, so there's
// a bit for each slot, and the value in an absent one is a zero that means nothing.
data Strip<T: Plain + Addable> { values: List<T>, marks: List<Word> }

// Takes a column and row as Layout.slot_of gives them. Returns none for an absent cell.
pub fn Grid.get(self, column: Int, row: Int) -> T? {
  if not (@left <= column < @left + @width and @top <= row < @top + @height) { return none }
  strip = @strips[band_of(row) - band_of(@top)]
  index = min(lane_of(row), row - @top) * @width + (column - @left)
  if is_marked(strip.marks, index) { strip.values[index] } else { none }
}

// Lists the rectangle row by row, with none for each absent cell.
pub fn Grid.cells(self) -> List<T?> {
  var bounds: List<Int> = [0]
  for i, strip in @strips { bounds.push(bounds[i] + strip.values.size) }
  var cells = List<T?>.filled(@width * @height, none)

  // allow(slow-guard): It checks one bound for each strip.
  parallel.parts(edit cells, bounds, (i, edit part) => @strips[i].list(edit part))
  cells
}

// Writes the present cells over a list of nones.
fn Strip.list(self, edit cells: [T?]) {
  for at in 0..cells.size by side {
    present = @marks[at / side]
    if present.count_ones() > side / 2 and at + side <= cells.size {
      values = @values[at..][..side]
      edit word = cells[at..][..side]
      for x in 0..side { word[x] = values[x] }
      each_lane(~present, x => { word[x] = none })
    } else {
      each_lane(present, x => { cells[at + x] = @values[at + x] })
    }
  }
}

// Writes a map's rows as the grid's rows. The distances take each row's cells to their slots.
pub fn of_rows<T: Plain + Addable>(
  rows: Rows<T>,
  distance: pure fn(Int) -> Int,
  layout: Layout,
) -> Grid<T> {
  padded<T>(rows.shape, distance, layout, (index, frame, edit slots) => {
    (band, values) = (rows.shape.bands[index], rows.values[index])
    for row in frame.top..frame.bottom {
      for span in band.row(lane_of(row)) {
        at = frame.index_of(span.start + distance(row), row)
        shift_row(values[span.at..][..span.size()], edit slots[at..][..span.size()])
      }
    }
  })
}

// The same, but they become the grid's columns.
pub fn of_columns<T: Plain + Addable>(
  columns: Rows<T>,
  distance: pure fn(Int) -> Int,
  layout: Layout,
) -> Grid<T> {
  plan = Transpose.new(columns.shape, distance)
  padded<T>(plan.shape_of(columns.shape, distance), _ => 0, layout, (_, frame, edit slots) => {
    number = band_of(frame.top)
    target = Band.rectangle(number, frame.top, frame.bottom, frame.left, frame.right)
    plan.fill_band(columns.shape, columns.values, distance, number, target, edit slots)
  })
}

// The rectangle of slots that a strip holds.
data Frame { left: Int, right: Int, top: Int, bottom: Int }

fn Frame.size(self) -> Int { (@bottom - @top) * (@right - @left) }

fn Frame.index_of(self, column: Int, row: Int) -> Int {
  (row - @top) * (@right - @left) + (column - @left)
}

// Makes a strip for each of a shape's bands, and calls fill on all cores to write their values.
inline fn padded<T: Plain + Addable>(
  shape: Shape,
  distance: pure fn(Int) -> Int,
  layout: Layout,
  fill: pure fn(Int, Frame, edit [T]),
) -> Grid<T> {
  (first_column, right) = shape.columns(shape.top, shape.bottom, distance) else (0, 0)
  (left, top) = match layout {
    :odd_rows | :even_rows => (first_column, shape.top - shape.top.floor_mod(2))
    :odd_columns | :even_columns => (first_column - first_column.floor_mod(2), shape.top)
    :slanted_rows | :slanted_columns => (first_column, shape.top)
  }

  frames = List.filled_by(shape.bands.size, index => {
    first = shape.first_row(index)
    Frame { left, right, top: max(first, top), bottom: min(first + side, shape.bottom) }
  })

  var strips = frames.map(frame => {
    Strip { values: with_room<T>(frame.size()), marks: with_room<Word>(frame.size() / side + 2) }
  })

  strips.parallel_each((index, edit strip) => {
    (frame, band) = (frames[index], shape.bands[index])
    strip.marks.grow_by(frame.size() / side + 2, 0)
    for row in frame.top..frame.bottom {
      for span in band.row(lane_of(row)) {
        at = frame.index_of(span.start + distance(row), row)
        copy_marks(band.marks, span.at, edit strip.marks, at, span.size())
      }
    }

    strip.values.grow_by(frame.size(), 0)
    fill(index, frame, edit strip.values)
  })

  Grid { layout, left, top, width: right - left, height: shape.bottom - top, strips }
}

// Moves a span of values to its shifted place.
simd fn shift_row<T: Plain>(span: [T], edit slots: [T]) {
  require slots.size == span.size

  for i in 0..span.size { slots[i] = span[i] }
}
