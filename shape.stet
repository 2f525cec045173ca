// Which cells a map has, as runs of cells in each row.
//
// An absent cell has no storage, so nothing can read a value from it. A map also stays the same
// size however it's turned, where a padded rectangle would grow with the square of a thin map's
// length.

// The cells start..end of one row, whose values are stored from the index `at` on.
pub data Run { start: Int, end: Int, at: Int }

pub fn Run.size(self) -> Int { @end - @start }

// Row top + i has runs[row_starts[i]..row_starts[i + 1]], in order. No run is empty or touches
// another, the first and last rows have cells, and top is 0 if there are none. So there's just one
// way to write each set of cells, and == can compare maps.
pub data Shape { top: Int = 0, row_starts: List<Int> = [0], runs: List<Run> = [] }

pub fn Shape.rectangle(width: Size, height: Size) -> Shape {
  if width == 0 { return Shape {} }
  Shape {
    row_starts: List.filled_by(height + 1, row => row),
    runs: List.filled_by(height, row => Run { start: 0, end: width, at: row * width }),
  }
}

// The cells of a rectangle that have values, which are to be stored with no gaps.
pub fn Shape.of_present<T: Plain>(width: Size, height: Size, cells: [T?]) -> Shape {
  var shape = Shape {}, at = 0
  for row in 0..height {
    line = cells.chunk(row, width)
    var end = 0
    while line[end..].find_where(cell => cell is not none) is some(gap) {
      start = end + gap
      end = start + (line[start..].find_where(cell => cell is none) else (width - start))
      if shape.runs.is_empty() { shape.top = row }

      // Empty rows are only recorded once a later row has cells.
      shape.row_starts.grow_to(row - shape.top + 2, shape.runs.size)
      shape.runs.push(Run { start, end, at })
      shape.row_starts[row - shape.top + 1] = shape.runs.size
      at += end - start
    }
  }

  shape
}

pub fn Shape.height(self) -> Int { @row_starts.size - 1 }

// The row after the last.
pub fn Shape.bottom(self) -> Int { @top + @height() }

// Any row may be asked for. One that's beyond the shape has no runs.
pub fn Shape.row(self, row: Int) -> [Run] {
  if not (@top <= row < @bottom()) { return @runs[..0] }
  @runs[@row_starts[row - @top]..@row_starts[row - @top + 1]]
}

// The runs of a row that have cells at or after a column.
pub fn Shape.row_from(self, row: Int, column: Int) -> [Run] {
  runs = @row(row)
  runs[runs.partition_point(run => run.end <= column)..]
}

// Where a cell's value is stored.
pub fn Shape.index_of(self, column: Int, row: Int) -> Int? {
  run = try @row_from(row, column).first()
  if run.start <= column { run.at + (column - run.start) } else { none }
}

// Slides each row along by its own distance. No value has to move.
pub fn Shape.shifted(take self, distance: fn(Int) -> Int) -> Shape {
  for i in 0..@height() {
    step = distance(@top + i)
    for edit run in @runs[@row_starts[i]..@row_starts[i + 1]] {
      run.start += step
      run.end += step
    }
  }

  self
}

// Takes row r to row -r. No value has to move.
pub fn Shape.flipped(take self) -> Shape {
  if @runs.is_empty() { return self }
  @runs.reverse()
  @row_starts.reverse()
  for edit start in @row_starts { start = @runs.size - start }
  @reverse_runs_in_each_row()
  @top = 1 - @bottom()
  self
}

// Takes column c to column -c. Each run's values are then stored from its last cell to its first.
pub fn Shape.reversed(take self) -> Shape {
  for edit run in @runs { (run.start, run.end) = (1 - run.end, 1 - run.start) }
  @reverse_runs_in_each_row()
  self
}

fn Shape.reverse_runs_in_each_row(edit self) {
  for i in 0..@height() { @runs[@row_starts[i]..@row_starts[i + 1]].reverse() }
}

// The first column that has a cell, and the column after the last.
pub fn Shape.columns(self) -> (Int, Int) { extent(@runs) }

pub fn extent(runs: [Run]) -> (Int, Int) {
  first = runs.first() else return (0, 0)
  var start = first.start, end = first.end
  for run in runs { (start, end) = (min(start, run.start), max(end, run.end)) }
  (start, end)
}

// The runs of the rows first..end, all of which have to be in the shape.
pub fn Shape.rows(self, first: Int, end: Int) -> [Run] {
  @runs[@row_starts[first - @top]..@row_starts[end - @top]]
}

// The same cells, with their values to be stored in reading order.
pub fn Shape.packed(take self) -> Shape {
  var at = 0
  for edit run in @runs {
    run.at = at
    at += run.size()
  }

  self
}

// Swaps rows with columns. This looks only at where runs start and end, and not at every cell.
pub fn Shape.transposed(self) -> Shape {
  (left, right) = @columns()

  // Each column has two edges for each of its runs.
  var next_edge = List.filled(right - left, 0)
  @each_edge((column, _) => { next_edge[column - left] += 1 })

  var row_starts = List.filled(right - left + 1, 0)
  for i in 0..right - left {
    row_starts[i + 1] = row_starts[i] + next_edge[i] / 2
    next_edge[i] = 2 * row_starts[i]
  }

  var runs = List.filled(row_starts[right - left], Run { start: 0, end: 0, at: 0 })
  @each_edge((column, row) => {
    edge = next_edge[column - left]
    if edge % 2 == 0 { runs[edge / 2].start = row } else { runs[edge / 2].end = row }
    next_edge[column - left] = edge + 1
  })

  Shape { top: left, row_starts, runs }.packed()
}

// Visits each (column, row) where just one of that cell and the one above it is present, from the
// top row down.
fn Shape.each_edge(self, visit: fn(Int, Int)) {
  for row in @top..=@bottom() {
    above = @row(row - 1)
    below = @row(row)

    // This merges the two rows' boundaries. The rows differ wherever an odd number have been
    // passed.
    var i = 0, j = 0, previous = 0
    for passed in 0..2 * (above.size + below.size) {
      (upper, lower) = (boundary(above, i), boundary(below, j))
      next = min(upper, lower)
      if passed % 2 == 1 {
        for column in previous..next { visit(column, row) }
      }

      if upper < lower { i += 1 } else { j += 1 }
      previous = next
    }
  }
}

// Lists each run's start and then its end. Past the last, it's beyond every column.
fn boundary(runs: [Run], index: Int) -> Int {
  run = runs.get(index / 2) else return Int.max_value()
  if index % 2 == 0 { run.start } else { run.end }
}
