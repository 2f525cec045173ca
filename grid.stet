// A map written out as a rectangular array.
import ./band { Band }
import ./layout { Layout }
import ./marks { Word, copy_marks, each_lane, is_marked, lane_of, lanes, side, word_at }
import ./rows { Rows, with_room }
import ./shape { Shape, band_of }
import ./slide { Slide, no_slide }
import ./transpose { Transpose }

// A core lists about this many cells at a time.
const cells_per_batch = 16_384

// The smallest rectangle of slots that holds a map, starting at column `left` and row `top`. In a
// staggered layout it starts at an even row or column, which may be empty, so that the array still
// has that layout when it's counted from 0.
pub type Grid<T: Plain + Addable> {
  pub readonly layout: Layout,
  pub readonly left: Int,
  pub readonly top: Int,
  pub readonly width: Size,
  pub readonly height: Size,

  // One for each band that the rows are in.
  strips: List<Strip<T>>,
}

pub Grid is Equal

// The slots left..right of the rows top..bottom.
data Frame { left: Int, right: Int, top: Int, bottom: Int }

fn Frame.width(self) -> Int { @right - @left }

fn Frame.size(self) -> Int { (@bottom - @top) * @width() }

fn Frame.index_of(self, column: Int, row: Int) -> Int { (row - @top) * @width() + (column - @left) }

// A band's rows, without the columns at each side that are absent in all of them. A list of
// optionals can't be filled by vector instructions, so there's a bit for each slot, and the value
// in an absent one is a zero that means nothing.
data Strip<T: Plain + Addable> { frame: Frame, values: List<T>, marks: List<Word> }

// Takes a column and row as Layout.slot_of gives them. Returns none for an absent cell.
pub fn Grid.get(self, column: Int, row: Int) -> T? {
  if not (@top <= row < @top + @height) { return none }
  strip = @strips[band_of(row) - band_of(@top)]
  if not (strip.frame.left <= column < strip.frame.right) { return none }
  index = strip.frame.index_of(column, row)

  // Loading the value first spares a branch, which holes would make hard to predict.
  value = strip.values[index]
  if is_marked(strip.marks, index) { value } else { none }
}

// Lists the rectangle row by row, with none for each absent cell.
pub fn Grid.cells(self) -> List<T?> {
  var cells = List<T?>.filled(@width * @height, none)
  if cells.is_empty() { return cells }
  cells.parallel_chunks(cells_per_batch.ceil_div(@width) * @width, (start, edit batch) => {
    for i in 0..batch.size / @width {
      row = @top + start / @width + i
      strip = @strips[band_of(row) - band_of(@top)]
      edit line = batch.chunk(i, @width)
      strip.list(row, edit line[strip.frame.left - @left..strip.frame.right - @left])
    }
  })

  cells
}

// Writes a row's present cells over a list of nones.
fn Strip.list(self, row: Int, edit cells: [T?]) {
  first = @frame.index_of(@frame.left, row)
  values = @values[first..][..cells.size]
  for at in 0..cells.size by side {
    present = word_at(@marks, first + at) & lanes(0, min(cells.size - at, side))
    if present.count_ones() > side / 2 and at + side <= cells.size {
      for x in 0..side { cells[at + x] = values[at + x] }
      each_lane(~present, x => { cells[at + x] = none })
    } else {
      each_lane(present, x => { cells[at + x] = values[at + x] })
    }
  }
}

// Writes a map's rows as the grid's rows. The slide takes each row's cells to their slots.
pub fn of_rows<T: Plain + Addable>(rows: Rows<T>, slide: Slide, layout: Layout) -> Grid<T> {
  padded<T>(rows.shape, slide, layout, (index, frame, edit slots) => {
    (band, values) = (rows.shape.bands[index], rows.values[index])
    for row in frame.top..frame.bottom {
      for span in band.row(lane_of(row)) {
        at = frame.index_of(span.start + slide.of_row(row), row)
        shift_row(values[span.at..][..span.size()], edit slots[at..][..span.size()])
      }
    }
  })
}

// The same, but they become the grid's columns.
pub fn of_columns<T: Plain + Addable>(columns: Rows<T>, slide: Slide, layout: Layout) -> Grid<T> {
  plan = Transpose.new(columns.shape, slide)
  padded<T>(plan.shape_of(columns.shape), no_slide, layout, (_, frame, edit slots) => {
    if slots.is_empty() { return }
    number = band_of(frame.top)
    target = Band.rectangle(number, frame.top, frame.bottom, frame.left, frame.right)
    plan.fill_band(columns.shape, columns.values, number, target, edit slots)
  })
}

// Makes a strip for each of a shape's bands, and calls fill on all cores to write their values.
inline fn padded<T: Plain + Addable>(
  shape: Shape,
  slide: Slide,
  layout: Layout,
  fill: pure fn(Int, Frame, edit [T]),
) -> Grid<T> {
  (first_column, right) = shape.columns(shape.top, shape.bottom, slide) else (0, 0)
  (left, top) = match layout {
    :odd_rows | :even_rows => (first_column, shape.top - shape.top.floor_mod(2))
    :odd_columns | :even_columns => (first_column - first_column.floor_mod(2), shape.top)
    :slanted_rows | :slanted_columns => (first_column, shape.top)
  }

  var strips = List.filled_by(shape.bands.size, index => {
    first = shape.first_row(index)
    (start, end) = shape.columns(first, first + side, slide) else (left, left)
    frame = Frame {
      left: start,
      right: end,
      top: max(first, top),
      bottom: min(first + side, shape.bottom),
    }

    size = frame.size()
    Strip { frame, values: with_room<T>(size), marks: with_room<Word>(size / side + 2) }
  })

  strips.parallel_each((index, edit strip) => {
    (frame, band) = (strip.frame, shape.bands[index])
    strip.marks.grow_by(frame.size() / side + 2, 0)
    for row in frame.top..frame.bottom {
      for span in band.row(lane_of(row)) {
        at = frame.index_of(span.start + slide.of_row(row), row)
        copy_marks(band.marks, span.at, edit strip.marks, at, span.size())
      }
    }

    strip.values.grow_by(frame.size(), 0)
    fill(index, frame, edit strip.values)
  })

  Grid { layout, left, top, width: right - left, height: shape.bottom - top, strips }
}

// Moves a span of values to its shifted place.
simd fn shift_row<T: Plain>(span: [T], edit slots: [T]) {
  require slots.size == span.size

  for i in 0..span.size { slots[i] = span[i] }
}
