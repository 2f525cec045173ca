// A map written out as a rectangular array.
import parallel
import ./layout { Layout }
import ./shape { Shape }

// The smallest rectangle of slots that holds a map, starting at column `left` and row `top`. In a
// staggered layout it starts at an even row or column, which may be empty, so that the array still
// has that layout when it's counted from 0.
pub type Grid<T: Plain + Addable> {
  pub readonly layout: Layout,
  pub readonly left: Int,
  pub readonly top: Int,
  pub readonly width: Size,
  pub readonly height: Size,

  // A list of optionals can't be filled by vector instructions. These stay private, because the
  // value in an absent slot is a zero that means nothing.
  values: List<T>,
  present: List<Bool>,
}

pub Grid is Equal

// Takes a column and row as Layout.slot_of gives them. Returns none for an absent cell.
pub fn Grid.get(self, column: Int, row: Int) -> T? {
  if not (@left <= column < @left + @width and @top <= row < @top + @height) { return none }
  @cell((row - @top) * @width + (column - @left))
}

// Lists the rectangle row by row, with none for each absent cell.
pub fn Grid.cells(self) -> List<T?> { List.filled_by(@values.size, index => @cell(index)) }

fn Grid.cell(self, index: Int) -> T? {
  if @present[index] { @values[index] } else { none }
}

// Pads rows whose cells are already numbered by their slots.
pub fn padded<T: Plain + Addable>(slots: Shape, packed: [T], layout: Layout) -> Grid<T> {
  (first_column, right) = slots.columns()
  first_row = slots.top
  (left, top) = match layout {
    :odd_rows | :even_rows => (first_column, first_row - first_row.floor_mod(2))
    :odd_columns | :even_columns => (first_column - first_column.floor_mod(2), first_row)
    :slanted_rows | :slanted_columns => (first_column, first_row)
  }

  (width, height) = (right - left, slots.bottom() - top)
  var values = List<T>.filled(width * height, 0), present = List.filled(width * height, false)
  parallel.each_index(height, y => {
    edit row = values.chunk(y, width)
    edit marks = present.chunk(y, width)
    for run in slots.row(top + y) {
      (start, end) = (run.start - left, run.end - left)
      shift_row(packed[run.at..][..run.size()], edit row[start..end], edit marks[start..end])
    }
  })

  Grid { layout, left, top, width, height, values, present }
}

// Moves a run of values to its shifted place, and marks those slots as present.
simd fn shift_row<T: Plain>(run: [T], edit values: [T], edit present: [Bool]) {
  require values.size == run.size, present.size == run.size

  for i in 0..run.size { values[i] = run[i] }
  for i in 0..run.size { present[i] = true }
}
