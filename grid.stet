// A map written out as a rectangular array.
import ./layout { Layout }
import ./listing { list_row }
import ./rows { Rows, is_listed }
import ./slide { RowMove, Slide }

// A core lists about this many cells at a time.
const cells_per_batch = 16_384

// The smallest rectangle of slots that holds a map, starting at column `left` and row `top`. In a
// staggered layout it starts at an even row or column, which may be empty, so that the array still
// has that layout when it's counted from 0.
pub type Grid<T: Plain + Addable> {
  pub readonly layout: Layout,
  pub readonly left: Int,
  pub readonly top: Int,
  pub readonly width: Size,
  pub readonly height: Size,

  // The cells by their slots. They're stored as a map's are, so the empty slots take no room.
  rows: Rows<T>,
}
  claim @rows.is_valid()

pub Grid is Equal

// What `get` returns for a slot.
pub spec fn Grid.at(self, column: Int, row: Int) -> T? {
  opaque

  @rows.at(column, row)
}

// The same, by the slot's position when the rectangle is listed row by row.
pub spec fn Grid.listed(self, index: Int) -> T? {
  opaque

  if @width == 0 { none } else { @at(@left + index % @width, @top + index / @width) }
}

pub spec fn Grid.has_slot(self, column: Int, row: Int) -> Bool {
  @left <= column < @left + @width and @top <= row < @top + @height
}

// Takes a column and row as Layout.slot_of gives them. Returns none for an absent cell.
pub fn Grid.get(self, column: Int, row: Int) -> T? {
  claim identical(result, @at(column, row))

  @rows.get(column, row)
}

// Lists the rectangle row by row, with none for each absent cell.
pub fn Grid.cells(self) -> List<T?> {
  claim result.size == @width * @height
  claim every i, cell in result { identical(cell, @listed(i)) }

  var cells = List<T?>.filled(@width * @height, none)
  if cells.is_empty() { return cells }
  cells.parallel_chunks(cells_per_batch.ceil_div(@width) * @width, (start, edit batch) => {
    invariant every i in start..cells.size { cells[i] is none }
    invariant every i in 0..min(start, cells.size) { identical(cells[i], @listed(i)) }

    @list_rows(start, edit batch)
  })

  cells
}

// Writes some whole rows' present cells over a list of nones.
inline fn Grid.list_rows(self, start: Int, edit cells: [T?]) {
  proved require @width > 0, start >= 0, start % @width == 0, cells.size % @width == 0
  proved require start + cells.size <= @width * @height
  claim every i, cell in cells { is_listed(cell, (old cells)[i], @listed(start + i)) }

  for y in 0..cells.size / @width {
    invariant every i, cell in cells {
      is_listed(cell, (old cells)[i], if i < y * @width { @listed(start + i) } else { none })
    }

    row = @top + start / @width + y
    prove every x in 0..@width {
      identical(@listed(start + y * @width + x), @at(@left + x, row))
    } by {
      prove (start + y * @width + x) / @width == start / @width + y
        and (start + y * @width + x) % @width == x
      unfold @listed(start + y * @width + x)
    }

    list_row(@rows, @left, row, edit cells.chunk(y, @width))
  }
}

// Writes a map's rows as the grid's rows. The slide takes each row's cells to their slots.
internal fn of_rows<T: Plain + Addable>(rows: Rows<T>, slide: Slide, layout: Layout) -> Grid<T> {
  proved require rows.is_valid()
  claim result.shows(layout, (column, row) => rows.at(column - slide.distance(row), row))

  framed(rows.rearranged_copy(RowMove { slide }), layout)
}

// The same, but they become the grid's columns.
internal fn of_columns<T: Plain + Addable>(
  columns: Rows<T>,
  slide: Slide,
  layout: Layout,
) -> Grid<T> {
  proved require columns.is_valid()
  claim result.shows(layout, (column, row) => columns.at(row - slide.distance(column), column))

  framed(columns.transposed(slide), layout)
}

// Finds the rectangle around cells that are already in their slots.
fn framed<T: Plain + Addable>(take rows: Rows<T>, layout: Layout) -> Grid<T> {
  proved require rows.is_valid()
  claim result.shows(layout, (column, row) => rows.at(column, row))

  (first_row, bottom) = (rows.shape.top, rows.shape.bottom)
  (first_column, right) = rows.shape.columns(first_row, bottom) else (0, 0)
  (left, top) = match layout {
    :odd_rows | :even_rows => (first_column, first_row - first_row.floor_mod(2))
    :odd_columns | :even_columns => (first_column - first_column.floor_mod(2), first_row)
    :slanted_rows | :slanted_columns => (first_column, first_row)
  }

  Grid { layout, left, top, width: right - left, height: bottom - top, rows }
}

// Whether a grid has just the wanted cells, all within a rectangle that starts as its layout needs.
pub spec fn Grid.shows(self, layout: Layout, wanted: fn(Int, Int) -> T?) -> Bool {
  @layout == layout and @starts_evenly() and every row: Int {
    every column: Int {
      identical(@at(column, row), wanted(column, row))
        and (@at(column, row) is none or @has_slot(column, row))
    }
  }
}

pub spec fn Grid.starts_evenly(self) -> Bool {
  match @layout {
    :odd_rows | :even_rows => @top % 2 == 0
    :odd_columns | :even_columns => @left % 2 == 0
    :slanted_rows | :slanted_columns => true
  }
}
