// What a transpose has to do, and what its plan knows. Claims are written in these terms.
part of transpose

// The row and the column of the source that the result's cell (x, y) comes from.
pub spec fn Transpose.row_of(self, x: Int) -> Int { row_before(x, @flips_before) }

pub spec fn Transpose.column_of(self, x: Int, y: Int) -> Int {
  row_before(y, @flips_after) - @slide.distance(@row_of(x))
}

pub spec fn Transpose.has(self, from: Shape, x: Int, y: Int) -> Bool {
  opaque

  from.has(@column_of(x, y), @row_of(x))
}

pub spec fn Transpose.at<T: Plain + Addable>(
  self,
  from: Shape,
  values: [List<T>],
  x: Int,
  y: Int,
) -> T? {
  opaque

  claim (result is not none) == @has(from, x, y)

  if @has(from, x, y) { from.value(values, @column_of(x, y), @row_of(x)) } else { none }
}

// Whether a plan was made for this shape.
pub spec fn Transpose.is_for(self, from: Shape) -> Bool {
  from.is_valid() and @has_cores(from) and @reaches_all(from) and @reach.is_in_order()
}

spec fn Transpose.has_cores(self, from: Shape) -> Bool {
  opaque

  every i, core in @cores {
    i < from.bands.size and core.is_in(from.bands[i], @flips_before, from.row_in(i, 0), @slide)
  }
}

// Unlike an `every` over Ints, one over these has no limits.
spec data Cell { x: Int, y: Int }

spec fn Transpose.reaches_all(self, from: Shape) -> Bool {
  opaque

  every cell: Cell {
    if @has(from, cell.x, cell.y) { @reaches_cell(from, cell.x, cell.y) }
  }
}

spec fn Transpose.reaches_cell(self, from: Shape, x: Int, y: Int) -> Bool {
  @reach.has(y, from.band_at(@row_of(x)))
}

// Whether every row of a band stores the core's columns where its origin says.
spec fn Core.is_in(self, band: Band, flips: Bool, top: Int, slide: Slide) -> Bool {
  opaque

  every lane in 0..side {
    is_core_row(
      band,
      lane,
      slide.distance(top + lane),
      @origins[flipped(lane, flips)],
      @left,
      @right,
    )
  }
}

spec fn is_core_row(band: Band, lane: Int, step: Int, origin: Int, left: Int, right: Int) -> Bool {
  every column in left - step..right - step {
    band.stored_index(lane, column) >= 0
      and band.stored_index(lane, column) == origin + column + step
  }
}

// The values of a band of the result, as they should be when it has been filled. Each write is
// proved to agree with this, so no proof has to show that two writes are apart.
type Goal<T: Plain> = ProofOnly<List<T>>

// Whether the source's value at one index belongs at another in the result.
spec fn belongs<T: Plain>(from: [T], index: Int, goal: [T], at: Int) -> Bool {
  0 <= index < from.size and 0 <= at < goal.size and identical(from[index], goal[at])
}

// Whether each value that has changed is now right.
spec fn is_nearer<T: Plain>(values: [T], before: [T], goal: [T]) -> Bool {
  values.size == goal.size and before.size == goal.size and every i in 0..goal.size {
    identical(values[i], goal[i]) or identical(values[i], before[i])
  }
}

spec fn is_done<T: Plain>(values: [T], goal: [T], at: Int) -> Bool { belongs(values, at, goal, at) }

spec fn are_done<T: Plain>(values: [T], goal: [T], at: Int, count: Int) -> Bool {
  every i in at..at + count { is_done(values, goal, i) }
}

spec fn Transpose.is_goal<T: Plain + Addable>(
  self,
  from: Shape,
  values: [List<T>],
  number: Int,
  band: Band,
  goal: [T],
) -> Bool {
  goal.size == band.stored_size() and every i in 0..goal.size {
    identical(goal[i], @at(from, values, band.column_at(i), number * side + band.lane_at(i)) else 0)
  }
}

// Whether a band has room for the cells of band n of the result.
pub spec fn Transpose.fits_in(self, from: Shape, n: Int, band: Band) -> Bool {
  band.is_valid() and every lane in 0..side {
    every x: Int {
      if @has(from, x, n * side + lane) { band.stored_index(lane, x) >= 0 }
    }
  }
}

// Whether the cells in one tile of the result have their values.
spec fn Transpose.is_tile_done<T: Plain>(
  self,
  from: Shape,
  index: Int,
  number: Int,
  band: Band,
  values: [T],
  goal: [T],
) -> Bool {
  every i in 0..goal.size {
    (x, y) = (band.column_at(i), number * side + band.lane_at(i))
    if from.band_at(@row_of(x)) == index and @has(from, x, y) { is_done(values, goal, i) }
  }
}

// The same for all the tiles of a run.
spec fn Transpose.is_run_done<T: Plain>(
  self,
  from: Shape,
  run: Run,
  number: Int,
  band: Band,
  values: [T],
  goal: [T],
) -> Bool {
  every i in 0..goal.size {
    (x, y) = (band.column_at(i), number * side + band.lane_at(i))
    if run.has(from.band_at(@row_of(x))) and @has(from, x, y) { is_done(values, goal, i) }
  }
}

// The first of the result's columns that a run's rows become.
spec fn Transpose.left_of(self, from: Shape, run: Run) -> Int {
  if @flips_before { 1 - from.row_in(run.end, 0) } else { from.row_in(run.first, 0) }
}

// The result's column for row y of a tile, and its row for the tile's column x.
spec fn Transpose.tile_column(self, from: Shape, index: Int, y: Int) -> Int {
  row_before(from.row_in(index, if @flips_before { side - 1 - y } else { y }), @flips_before)
}

spec fn Transpose.tile_row(self, number: Int, x: Int) -> Int {
  number * side + if @flips_after { side - 1 - x } else { x }
}

// Whether a window is on row y of a tile in the source.
spec fn Transpose.is_source(
  self,
  from: Shape,
  index: Int,
  number: Int,
  y: Int,
  window: Window,
) -> Bool {
  lane = if @flips_before { side - 1 - y } else { y }
  left = row_before(@tile_row(number, 0), @flips_after) - @slide.distance(from.row_in(index, lane))
  0 <= index < from.bands.size and window.shows(from.bands[index], lane, left)
}

// Whether a ragged tile's present cells, and the holes that both sides store, may be moved.
spec fn can_move<T: Plain>(
  from: [T],
  sources: [Window; side],
  goal: [T],
  targets: [Window; side],
) -> Bool {
  every y in 0..side {
    every x in 0..side {
      if has_lane(sources[y].present, x)
          or (has_lane(sources[y].stored, x) and has_lane(targets[x].stored, y)) {
        belongs(from, sources[y].at + x, goal, targets[x].at + y)
      }
    }
  }
}

// Whether its present cells have been moved, up to the block at (left, top).
spec fn has_moved<T: Plain>(
  sources: [Window; side],
  to: [T],
  goal: [T],
  targets: [Window; side],
  top: Int,
  left: Int,
) -> Bool {
  every y in 0..min(top + block, side) {
    has_moved_row(sources, to, goal, targets, y, 0, if y < top { side } else { left })
  }
}

spec fn has_moved_row<T: Plain>(
  sources: [Window; side],
  to: [T],
  goal: [T],
  targets: [Window; side],
  y: Int,
  left: Int,
  right: Int,
) -> Bool {
  0 <= y < side and every x in max(left, 0)..min(right, side) {
    if has_lane(sources[y].present, x) { is_done(to, goal, targets[x].at + y) }
  }
}
