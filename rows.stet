// Values in rows with any outline. Nothing here knows that the cells are hexagons.
import parallel
import ./marks { each_lane, lane_of, side }
import ./recipe { Recipe, RowMove }
import ./shape { Shape, band_of }
import ./slide { Slide }
import ./transpose { Transpose }

// There's a list of values for each of the shape's bands. A hole holds a zero that's never given
// out, so that == can compare maps.
pub data Rows<T: Plain + Addable> { shape: Shape, values: List<List<T>> }

pub fn Rows.empty() -> Rows<T> { Rows { shape: Shape {}, values: [] } }

// Calls fill on all cores, with each band's position and an empty list to add its values to.
pub inline fn Rows.filled(take shape: Shape, fill: pure fn(Int, Shape, edit List<T>)) -> Rows<T> {
  var values = shape.bands.map(band => with_room<T>(band.size()))
  values.parallel_each((index, edit list) => fill(index, shape, edit list))
  Rows { shape, values }
}

// A core keeps the memory that it has allocated, so call this before a parallel loop and not in it.
pub fn with_room<T: Plain>(capacity: Int) -> List<T> {
  var list = List<T>()
  list.reserve_exact(capacity)
  list
}

pub fn Rows.get(self, column: Int, row: Int) -> T? {
  if not @shape.has_row(row) { return none }
  index = @shape.band_index(row)
  @values[index][try @shape.bands[index].index_of(lane_of(row), column)]
}

// Lists what `entry` makes of each cell's column, row and value, in reading order. The list starts
// as copies of `blank`, so that each core can write its own part.
pub inline fn Rows.list<T: Plain + Addable, U: Plain>(
  self,
  blank: U,
  entry: pure fn(Int, Int, T) -> U,
) -> List<U> {
  var bounds = List.filled(@shape.bands.size + 1, 0)
  for i, band in @shape.bands { bounds[i + 1] = bounds[i] + band.cell_count }
  var entries = List.filled(@shape.cell_count, blank)

  // allow(slow-guard): It checks one bound for each band.
  parallel.parts(edit entries, bounds, (index, edit part) => {
    (band, top, values) = (@shape.bands[index], @shape.first_row(index), @values[index])
    var count = 0
    for lane in 0..side {
      for span in band.row(lane) {
        for offset in 0..span.size() by side {
          each_lane(band.marks_in(span, offset), x => {
            part[count] = entry(span.start + offset + x, top + lane, values[span.at + offset + x])
            count += 1
          })
        }
      }
    }
  })

  entries
}

pub fn Rows.shifted(take self, slide: Slide) -> Rows<T> {
  Rows { shape, values } = take self
  Rows { shape: shape.shifted(slide), values }
}

// Shifts each row, and then swaps rows with columns. It may also reverse the order of the rows
// before that, and of the new rows after it.
pub fn Rows.transposed(
  self,
  slide: Slide,
  flips_before: Bool = false,
  flips_after: Bool = false,
) -> Rows<T> {
  plan = Transpose.new(@shape, slide, flips_before, flips_after)
  Rows<T>.filled(plan.shape_of(@shape, slide), (index, shape, edit list) => {
    band = shape.bands[index]
    list.grow_by(band.size(), 0)
    plan.fill_band(@shape, @values, slide, band_of(shape.top) + index, band, edit list)
  })
}

pub fn Rows.rearranged(self, recipe: Recipe) -> Rows<T> {
  match recipe {
    :move_rows(move) => @moved(move, reverses: false)
    :reverse_each_row(move) => @moved(move, reverses: true)
    :transpose(before, after) => {
      // Shearing after a flip goes the other way.
      shear = if after.flips { -after.shear } else { after.shear }
      @transposed(:shear(before.shear), before.flips, after.flips).shifted(:shear(shear))
    }
  }
}

fn Rows.moved(self, move: RowMove, reverses: Bool) -> Rows<T> {
  moved = @shape.moved(:shear(move.shear), move.flips, reverses)
  Rows<T>.filled(moved, (index, shape, edit list) => {
    for new_row in shape.first_row(index)..shape.first_row(index + 1) {
      row = if move.flips { -new_row } else { new_row }
      spans = @shape.row(row)
      if spans.is_empty() { continue }
      values = @values[@shape.band_index(row)]
      last = spans[spans.size - 1]
      line = values[spans[0].at..last.at + last.size()]
      if reverses { extend_backward(edit list, line) } else { list.extend(line) }
    }
  })
}

simd fn extend_backward<T: Plain + Addable>(edit list: List<T>, values: [T]) {
  list.grow_by(values.size, 0)
  edit added = list.last_items(values.size)
  for i in 0..values.size { added[i] = values[values.size - 1 - i] }
}
