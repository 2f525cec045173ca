// A map written out as a rectangular array.
import ./layout { Layout }
import ./marks { side }
import ./rows { Rows, is_listed }
import ./shape { Shape, band_of }
import ./slide { Slide, no_slide }
import ./strip { Strip }
import ./transpose { Transpose }

// A core lists about this many cells at a time.
const cells_per_batch = 16_384

// The smallest rectangle of slots that holds a map, starting at column `left` and row `top`. In a
// staggered layout it starts at an even row or column, which may be empty, so that the array still
// has that layout when it's counted from 0.
pub type Grid<T: Plain + Addable> {
  pub readonly layout: Layout,
  pub readonly left: Int,
  pub readonly top: Int,
  pub readonly width: Size,
  pub readonly height: Size,

  // One for each band that the rows are in.
  strips: List<Strip<T>>,
}

pub Grid is Equal

// What `get` returns for a slot.
pub spec fn Grid.at(self, column: Int, row: Int) -> T? {
  opaque

  index = row.floor_div(side) - @top.floor_div(side)
  if @top <= row < @top + @height and 0 <= index < @strips.size {
    @strips[index].at(column, row)
  } else {
    none
  }
}

// The same, by the slot's position when the rectangle is listed row by row.
pub spec fn Grid.listed(self, index: Int) -> T? {
  opaque

  if @width == 0 { none } else { @at(@left + index % @width, @top + index / @width) }
}

pub spec fn Grid.has_slot(self, column: Int, row: Int) -> Bool {
  @left <= column < @left + @width and @top <= row < @top + @height
}

// Takes a column and row as Layout.slot_of gives them. Returns none for an absent cell.
pub fn Grid.get(self, column: Int, row: Int) -> T? {
  claim identical(result, @at(column, row))

  if not (@top <= row < @top + @height) { return none }
  @strips[band_of(row) - band_of(@top)].get(column, row)
}

// Lists the rectangle row by row, with none for each absent cell.
pub fn Grid.cells(self) -> List<T?> {
  claim result.size == @width * @height
  claim every i, cell in result { identical(cell, @listed(i)) }

  var cells = List<T?>.filled(@width * @height, none)
  if cells.is_empty() { return cells }
  cells.parallel_chunks(cells_per_batch.ceil_div(@width) * @width, (start, edit batch) => {
    invariant every i in start..cells.size { cells[i] is none }
    invariant every i in 0..min(start, cells.size) { identical(cells[i], @listed(i)) }

    @list_rows(start, edit batch)
  })

  cells
}

// Writes some whole rows' present cells over a list of nones.
inline fn Grid.list_rows(self, start: Int, edit cells: [T?]) {
  proved require @width > 0, start >= 0, start % @width == 0, cells.size % @width == 0
  proved require start + cells.size <= @width * @height
  claim every i, cell in cells { is_listed(cell, (old cells)[i], @listed(start + i)) }

  for y in 0..cells.size / @width {
    invariant every i, cell in cells {
      is_listed(cell, (old cells)[i], if i < y * @width { @listed(start + i) } else { none })
    }

    row = @top + start / @width + y
    prove every x in 0..@width {
      identical(@listed(start + y * @width + x), @at(@left + x, row))
    } by {
      prove (start + y * @width + x) / @width == start / @width + y
        and (start + y * @width + x) % @width == x
      unfold @listed(start + y * @width + x)
    }

    @list_row(row, edit cells.chunk(y, @width))
  }
}

inline fn Grid.list_row(self, row: Int, edit cells: [T?]) {
  proved require @top <= row < @top + @height
  claim every x, cell in cells { is_listed(cell, (old cells)[x], @at(@left + x, row)) }

  strip = @strips[band_of(row) - band_of(@top)]
  strip.list(row, edit cells[strip.frame.left - @left..strip.frame.right - @left])
}

// Writes a map's rows as the grid's rows. The slide takes each row's cells to their slots.
internal fn of_rows<T: Plain + Addable>(rows: Rows<T>, slide: Slide, layout: Layout) -> Grid<T> {
  proved require rows.is_valid()
  claim result.shows(layout, (column, row) => rows.at(column - slide.distance(row), row))

  var grid = framed<T>(rows.shape, slide, layout)
  grid.strips.parallel_each((index, edit strip) => {
    strip.mark(rows.shape, index, slide)
    strip.copy_rows(rows, index, slide)
  })

  grid
}

// The same, but they become the grid's columns.
internal fn of_columns<T: Plain + Addable>(
  columns: Rows<T>,
  slide: Slide,
  layout: Layout,
) -> Grid<T> {
  proved require columns.is_valid()
  claim result.shows(layout, (column, row) => columns.at(row - slide.distance(column), column))

  plan = Transpose.new(columns.shape, slide)
  shape = plan.shape_of(columns.shape)
  var grid = framed<T>(shape, no_slide, layout)
  spec frames = grid
  grid.strips.parallel_each((index, edit strip) => {
    strip.mark(shape, index, no_slide)
    strip.copy_columns(columns, plan, band_of(shape.top) + index)
  })

  proof filled_grid(
    grid,
    frames,
    shape,
    no_slide,
    (x, y) => plan.at(columns.shape, columns.values, x, y),
  )
  grid
}

// Makes a grid that has an empty strip for each of a shape's bands.
fn framed<T: Plain + Addable>(shape: Shape, slide: Slide, layout: Layout) -> Grid<T> {
  proved require shape.is_valid()
  claim result.layout == layout and result.has_room_for(shape, slide)
  claim every strip in result.strips { strip.is_blank() }

  (first_column, right) = shape.columns(shape.top, shape.bottom, slide) else (0, 0)
  (left, top) = match layout {
    :odd_rows | :even_rows => (first_column, shape.top - shape.top.floor_mod(2))
    :odd_columns | :even_columns => (first_column - first_column.floor_mod(2), shape.top)
    :slanted_rows | :slanted_columns => (first_column, shape.top)
  }

  strips =
    List.filled_by(shape.bands.size, index => Strip<T>.around(shape, index, slide, left, top))
  Grid { layout, left, top, width: right - left, height: shape.bottom - top, strips }
}

// Whether a grid has just the wanted cells, all within a rectangle that starts as its layout needs.
pub spec fn Grid.shows(self, layout: Layout, wanted: fn(Int, Int) -> T?) -> Bool {
  @layout == layout and @starts_evenly() and every row: Int {
    every column: Int {
      identical(@at(column, row), wanted(column, row))
        and (@at(column, row) is none or @has_slot(column, row))
    }
  }
}

pub spec fn Grid.starts_evenly(self) -> Bool {
  match @layout {
    :odd_rows | :even_rows => @top % 2 == 0
    :odd_columns | :even_columns => @left % 2 == 0
    :slanted_rows | :slanted_columns => true
  }
}

spec fn Grid.has_room_for(self, shape: Shape, slide: Slide) -> Bool {
  @starts_evenly()
    and @top.floor_div(side) == shape.top.floor_div(side)
    and @strips.size == shape.bands.size
    and (every i, strip in @strips {
      strip.frame.holds(shape, i, slide)
        and strip.frame.top == max(shape.row_in(i, 0), @top)
        and strip.frame.bottom == min(shape.row_in(i, side), @top + @height)
    })
    and every row: Int {
      every column: Int {
        if shape.has(column, row) { @has_slot(column + slide.distance(row), row) }
      }
    }
}

proof fn filled_grid<T: Plain + Addable>(
  grid: Grid<T>,
  frames: Grid<T>,
  shape: Shape,
  slide: Slide,
  wanted: fn(Int, Int) -> T?,
) {
  require shape.is_valid(),
    frames.has_room_for(shape, slide),
    grid.strips.size == frames.strips.size
  require identical(frames, Grid { ..grid, strips: frames.strips })
  require every i, strip in grid.strips {
    identical(strip.frame, frames.strips[i].frame)
      and strip.is_marked_as(shape, slide)
      and strip.has_values(wanted)
  }

  require every row: Int {
    every column: Int {
      (wanted(column, row) is not none) == shape.has(column - slide.distance(row), row)
    }
  }

  claim grid.shows(frames.layout, wanted)

  prove every row: Int {
    every column: Int {
      identical(grid.at(column, row), wanted(column, row))
        and (grid.at(column, row) is none or grid.has_slot(column, row))
    }
  } by {
    unfold grid.at(column, row)
  }
}
