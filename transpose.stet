// Moves cells from rows into columns, for a shape with any outline.
//
// The work is done in tiles. A tile is the square of cells that one band of the source gives to one
// band of the result. Only the tiles that have cells are visited.
part transpose_rules, proofs/transpose

import parallel
import ./band {
  Band, Span, Window, filled_by_index, flipped, index_is_used, index_is_unique, span_cells,
}
import ./marks { Word, each_lane, has_lane, has_mark, lanes, side, word_at }
import ./reach { Reach, Run, is_in_runs }
import ./shape { Shape, absent_is_zero, band_of, in_band }
import ./slide { Slide, no_slide, row_before }
import ./squares { Piece, Squares, has_cell }

// Values move in blocks of this side, which are transposed in vector registers.
const block = 8

// The columns left..right, which every row of a band stores in its first span. Most tiles lie
// within it, and then their rows don't have to be looked up one by one. Each row's origin is the
// index that column 0 would have if that span went on so far.
data Core { left: Int, right: Int, origins: [Int; side] }

// The rows are shifted first, and may be listed from last to first.
inline fn Core.of(band: Band, flips: Bool, top: Int, slide: Slide) -> Core {
  proved require band.is_valid()
  claim result.is_in(band, flips, top, slide)

  var core = Core { left: Int.min_value(), right: Int.max_value(), origins: [0; side] }
  for lane in 0..side {
    proof if not band.is_empty_row(lane) { span_cells(band, lane, band.row_starts[lane]) }
    span = band.row(lane).first() else Span { start: 0, end: 0, at: 0 }
    (start, end) = (span.start + slide.of_row(top + lane), span.end + slide.of_row(top + lane))
    (core.left, core.right) = (max(core.left, start), min(core.right, end))
    core.origins[flipped(lane, flips)] = span.at - start
  }

  core
}

fn Core.holds_tile(self, left: Int) -> Bool { @left <= left and left + side <= @right }

// A plan to shift each row of a shape, and then take the cell (column, row) to (row, column). Its
// methods have to be given the same shape as `new`.
pub type Transpose {
  pub readonly slide: Slide,

  // Whether to reverse the order of the rows first, and that of the new rows afterward.
  pub readonly flips_before: Bool,
  pub readonly flips_after: Bool,

  // The tiles that have cells.
  reach: Reach,

  // One for each band of the source.
  cores: List<Core>,
}

internal fn Transpose.new(
  from: Shape,
  slide: Slide,
  flips_before: Bool = false,
  flips_after: Bool = false,
) -> Transpose {
  proved require from.is_valid()
  claim result.is_for(from)
  claim result.slide == slide
    and result.flips_before == flips_before
    and result.flips_after == flips_after

  reach = Reach.of(from, slide, flips_after)
  cores = parallel.filled_by(from.bands.size, index => {
    Core.of(from.bands[index], flips_before, from.first_row(index), slide)
  })

  plan = Transpose { slide, flips_before, flips_after, reach, cores }
  prove every cell: Cell {
    if plan.has(from, cell.x, cell.y) { plan.reaches_cell(from, cell.x, cell.y) }
  } by {
    (column, row) = (plan.column_of(cell.x, cell.y), plan.row_of(cell.x))
    in_band(from, column, row)
  }

  plan
}

// The first of the lines that become a band's rows, if their order may be reversed on the way.
fn first_line(band: Int, flips: Bool) -> Int {
  if flips { -band * side - (side - 1) } else { band * side }
}

// The cells that a band of the source has in a tile, in the order of the result's columns.
inline fn Transpose.source_windows(self, from: Shape, index: Int, number: Int) -> [Window; side] {
  proved require from.is_valid()
  claim every y in 0..side { @is_source(from, index, number, y, result[y]) }

  (band, top, left) = (from.bands[index], from.first_row(index), first_line(number, @flips_after))
  var windows = [Window {}; side]
  for lane in 0..side {
    invariant every y in 0..side {
      if flipped(y, @flips_before) < lane { @is_source(from, index, number, y, windows[y]) }
    }

    windows[flipped(lane, @flips_before)] = band.window(lane, left - @slide.of_row(top + lane))
  }

  windows
}

internal fn Transpose.shape_of(self, from: Shape) -> Shape {
  proved require @is_for(from)
  claim result.is_valid()
  claim every y: Int {
    every x: Int { result.has(x, y) == @has(from, x, y) }
  }

  claim every i, band in result.bands { @fits_in(from, band_of(result.top) + i, band) }

  Shape.of(@reach.top, @reach.bottom, number => @band_of(from, number))
}

fn Transpose.band_of(self, from: Shape, number: Int) -> Band {
  proved require @is_for(from)
  claim result.is_valid()
  claim every lane in 0..side {
    every x: Int { result.has(lane, x) == @has(from, x, number * side + lane) }
  }

  runs = @reach.runs[number - band_of(@reach.top)]

  // No cell is in a tile that's skipped.
  prove every lane in 0..side {
    every x: Int {
      if @has(from, x, number * side + lane) { is_in_runs(runs, from.band_at(@row_of(x))) }
    }
  }

  pieces = List.filled_by(runs.size, k => {
    (at, step) = if @flips_before { (runs.size - 1 - k, -1) } else { (k, 1) }
    @prefetch_runs(from, runs.get(at + step), runs.get(at + 2 * step))
    @piece_of(from, runs[at], number)
  })

  // A cell is in the piece of the run that has its row.
  prove every lane in 0..side {
    every x: Int {
      has_cell(pieces, pieces.size, flipped(lane, @flips_after), x)
        == @has(from, x, number * side + lane)
    }
  } by {
    if runs.find_where(run => run.has(from.band_at(@row_of(x)))) is some(k) {
      prove pieces[if @flips_before { runs.size - 1 - k } else { k }].has(
        flipped(lane, @flips_after),
        x,
      ) == @has(from, x, number * side + lane)
    }
  }

  Band.of_pieces(pieces, @flips_after)
}

// Runs may lie anywhere in the source, so their first bands are fetched ahead. A band has to arrive
// before its spans can be asked for.
inline fn Transpose.prefetch_runs(self, from: Shape, next: Run?, later: Run?) {
  if next is some(run) {
    spans = from.bands[run.first].spans
    for at in 0..min(spans.size, 2 * side) by 2 { spans.prefetch(at) }
  }

  if later is some(run) {
    from.bands.prefetch(run.first)
    @cores.prefetch(run.first)
  }
}

// The marks that a run of the source's bands gives to one band of the result.
fn Transpose.piece_of(self, from: Shape, run: Run, number: Int) -> Piece {
  proved require @is_for(from)
  claim result.squares.count == run.end - run.first and result.left == @left_of(from, run)
  claim every x in 0..side {
    every column: Int {
      result.has(x, column)
        == (run.has(from.band_at(@row_of(column))) and @has(from, column, @tile_row(number, x)))
    }
  }

  Run { first, end } = run
  leftmost = if @flips_before { end - 1 } else { first }
  left = first_line(band_of(from.top) + leftmost, @flips_before)
  var squares = Squares.new(end - first)
  for index in first..end {
    invariant every x in 0..side {
      every bit in 0..squares.count * side {
        squares.has(x, bit)
          == (from.band_at(@row_of(left + bit)) < index
            and @has(from, left + bit, @tile_row(number, x)))
      }
    }

    tile = if @flips_before { end - 1 - index } else { index - first }
    square = @source_marks(from, index, number)
    prove every bit in 0..squares.count * side {
      (from.band_at(@row_of(left + bit)) == index) == (bit / side == tile)
        and (bit / side != tile or left + bit == @tile_column(from, index, bit % side))
    }

    squares.put_transposed(tile, square)
  }

  Piece { left, squares }
}

// The marks of a tile's rows, in the order of the result's columns.
inline fn Transpose.source_marks(self, from: Shape, index: Int, number: Int) -> [Word; side] {
  proved require @is_for(from)
  claim every y in 0..side {
    every x in 0..side {
      has_lane(result[y], x) == @has(from, @tile_column(from, index, y), @tile_row(number, x))
    }
  }

  var square = [Word(0); side]
  (core, column) = (@cores[index], first_line(number, @flips_after))
  proof core_of(self, from, index)
  if core.holds_tile(column) {
    bits = from.bands[index].marks[..]
    for y in 0..side {
      invariant every k in 0..y {
        every x in 0..side {
          has_lane(square[k], x) == has_mark(bits, core.origins[k] + column + x)
        }
      }

      square[y] = word_at(bits, core.origins[y] + column)
    }

    prove every y in 0..side {
      every x in 0..side {
        has_lane(square[y], x) == @has(from, @tile_column(from, index, y), @tile_row(number, x))
      }
    } by {
      tile_cell(self, from, index, number, y, x)
    }
  } else {
    windows = @source_windows(from, index, number)
    for y in 0..side { square[y] = windows[y].present }
    prove every y in 0..side {
      every x in 0..side {
        has_lane(square[y], x) == @has(from, @tile_column(from, index, y), @tile_row(number, x))
      }
    } by {
      tile_cell(self, from, index, number, y, x)
    }
  }

  square
}

// Writes the present cells of one band of the result, whose values start as zeros.
internal fn Transpose.fill_band<T: Plain + Addable>(
  self,
  from: Shape,
  from_values: [List<T>],
  number: Int,
  band: Band,
  edit values: [T],
) {
  proved require @is_for(from), from.fits(from_values), @fits_in(from, number, band)
  proved require values.size == band.stored_size(), every value in values { identical(value, 0) }
  claim band.is_filled(values, number, (x, y) => @at(from, from_values, x, y))

  goal: Goal<T> = proof_only(
    range_list(0, values.size).map(i => {
      @at(from, from_values, band.column_at(i), number * side + band.lane_at(i)) else 0
    })
  )

  target = Core.of(band, @flips_after, 0, no_slide)
  runs = @reach.runs[number - band_of(@reach.top)]
  for k, run in runs {
    invariant is_nearer(values, old values, goal)
    invariant every done in runs[..k] { @is_run_done(from, done, number, band, values, goal) }

    @prefetch_runs(from, runs.get(k + 1), runs.get(k + 2))
    @fill_run(from, from_values, run, number, band, target, edit values, goal)
  }

  prove every i in 0..goal.size {
    (x, y) = (band.column_at(i), number * side + band.lane_at(i))
    if @has(from, x, y) { is_in_runs(runs, from.band_at(@row_of(x))) }
  }

  proof filled_by_index(band, values, number, (x, y) => @at(from, from_values, x, y))
}

// Writes the cells that come from one run of the source's bands. `target` is the band's core.
inline fn Transpose.fill_run<T: Plain + Addable>(
  self,
  from: Shape,
  from_values: [List<T>],
  run: Run,
  number: Int,
  band: Band,
  target: Core,
  edit values: [T],
  goal: Goal<T>,
) {
  proved require @is_for(from), from.fits(from_values), @fits_in(from, number, band)
  proved require @is_goal(from, from_values, number, band, goal), values.size == goal.size
  proved require target.is_in(band, @flips_after, 0, no_slide)
  claim is_nearer(values, old values, goal) and @is_run_done(from, run, number, band, values, goal)

  column = first_line(number, @flips_after)
  for index in run.first..run.end {
    invariant every i in 0..goal.size {
      (x, y) = (band.column_at(i), number * side + band.lane_at(i))
      if run.first <= from.band_at(@row_of(x)) < index and @has(from, x, y) {
        is_done(values, goal, i)
      }
    }

    (source, left) = (@cores[index], first_line(band_of(from.top) + index, @flips_before))
    later = min(index + 1, run.end - 1)
    next = Tile { values: from_values[later], origins: @cores[later].origins[..], left: column }
    if source.holds_tile(column) and target.holds_tile(left) {
      tile = Tile { values: from_values[index], origins: source.origins[..], left: column }
      proof whole_tile_belongs(
        self, from, from_values, index, number, band, goal, source, target, column, left,
      )
      move_whole_tile(tile, edit values, target.origins, left, next, goal)
      proof whole_tile_done(self, from, index, number, band, values, goal, target, left)
    } else {
      targets = target_windows(band, left, @flips_after)
      sources = @source_windows(from, index, number)
      proof ragged_tile_belongs(
        self, from, from_values, index, number, band, goal, sources, targets,
      )
      move_ragged_tile(from_values[index], sources, edit values, targets, next, goal)
      proof ragged_tile_done(self, from, index, number, band, values, goal, sources, targets)
    }
  }
}

// The cells that a band of the result has in a tile, in the order of the source's columns.
inline fn target_windows(band: Band, left: Int, flips: Bool) -> [Window; side] {
  proved require band.is_valid()
  claim every x in 0..side { result[x].shows(band, flipped(x, flips), left) }

  var windows = [Window {}; side]
  for lane in 0..side {
    invariant every x in 0..side {
      if flipped(x, flips) < lane { windows[x].shows(band, flipped(x, flips), left) }
    }

    windows[flipped(lane, flips)] = band.window(lane, left)
  }

  windows
}

// A tile of the source, whose row y starts at values[origins[y] + left].
data Tile<T: Plain> { values: [T], origins: [Int], left: Int }

// Prefetches one block's share of the rows, so that the requests are spread over a tile's work.
inline fn Tile.prefetch(self, top: Int, left: Int) {
  share = block * block / side
  for y in 0..share {
    at = @origins[top + left / block * share + y] + @left
    for x in 0..=side by block { @values.prefetch(at + x) }
  }
}

simd fn move_whole_tile<T: Plain + Addable>(
  from: Tile<T>,
  edit to: [T],
  origins: [Int],
  to_left: Int,
  next: Tile<T>,
  goal: Goal<T>,
) {
  require from.origins.size == side, next.origins.size == side, origins.size == side
  proved require to.size == goal.size
  proved require every y in 0..side {
    every x in 0..side {
      belongs(from.values, from.origins[y] + from.left + x, goal, origins[x] + to_left + y)
    }
  }

  claim is_nearer(to, old to, goal)
  claim every x in 0..side { are_done(to, goal, origins[x] + to_left, side) }

  for down in 0..side / block {
    for across in 0..side / block {
      invariant every x in 0..side {
        are_done(to, goal, origins[x] + to_left, (down + Int(x < across * block)) * block)
      }

      (top, left) = (down * block, across * block)
      next.prefetch(top, left)
      move_block(
        from.values,
        from.origins[top..][..block],
        from.left + left,
        edit to,
        origins[left..][..block],
        to_left + top,
        goal,
      )
    }
  }
}

simd fn move_ragged_tile<T: Plain + Addable>(
  from: [T],
  sources: [Window; side],
  edit to: [T],
  targets: [Window; side],
  next: Tile<T>,
  goal: Goal<T>,
) {
  proved require to.size == goal.size, can_move(from, sources, goal, targets)
  claim is_nearer(to, old to, goal) and has_moved(sources, to, goal, targets, side, 0)

  (in_sources, in_targets) = (stored_in_blocks(sources), stored_in_blocks(targets))
  (rows, columns) = (origins_of(sources), origins_of(targets))
  for down in 0..side / block {
    for across in 0..side / block {
      invariant has_moved(sources, to, goal, targets, down * block, across * block)

      (top, left) = (down * block, across * block)
      next.prefetch(top, left)
      stored = (in_sources[top / block] >> left) & (in_targets[left / block] >> top)
      if u8.wrap(stored) == 0xff {
        proof full_block(in_sources[top / block], left, in_targets[left / block], top)
        move_block(from, rows[top..][..block], left, edit to, columns[left..][..block], top, goal)
      } else {
        move_cells(from, sources, edit to, targets, top, left, goal)
      }
    }
  }
}

// Moves the present cells of a block, one at a time.
inline fn move_cells<T: Plain + Addable>(
  from: [T],
  sources: [Window; side],
  edit to: [T],
  targets: [Window; side],
  top: Int,
  left: Int,
  goal: Goal<T>,
) {
  proved require 0 <= top <= side - block, 0 <= left <= side - block
  proved require to.size == goal.size, can_move(from, sources, goal, targets)
  claim is_nearer(to, old to, goal)
  claim every y in top..top + block {
    has_moved_row(sources, to, goal, targets, y, left, left + block)
  }

  for y in top..top + block {
    present = sources[y].present & lanes(left, left + block)
    prove every x in 0..side {
      has_lane(present, x) == (has_lane(sources[y].present, x) and left <= x < left + block)
    }

    spec before = to
    each_lane(present, x => {
      invariant is_nearer(to, before, goal)
        and has_moved_row(sources, to, goal, targets, y, left, min(x, left + block))

      to[targets[x].at + y] = from[sources[y].at + x]
    })
  }
}

// The block's row y starts at from[rows[y] + left], and its column x at to[columns[x] + top].
inline fn move_block<T: Plain + Addable>(
  from: [T],
  rows: [Int],
  left: Int,
  edit to: [T],
  columns: [Int],
  top: Int,
  goal: Goal<T>,
) {
  proved require to.size == goal.size, rows.size == block, columns.size == block
  proved require every y in 0..block {
    every x in 0..block {
      belongs(from, rows[y] + left + x, goal, columns[x] + top + y)
    }
  }

  claim is_nearer(to, old to, goal)
  claim every x in 0..block { are_done(to, goal, columns[x] + top, block) }

  var square: [[T; block]; block] = [[0; block]; block]
  for y in 0..block {
    invariant every k in 0..y {
      every x in 0..block { belongs(square[k], x, goal, columns[x] + top + k) }
    }

    at = rows[y] + left
    line = from[at..at + block]
    for x in 0..block { square[y][x] = line[x] }
  }

  for x in 0..block {
    at = columns[x] + top
    edit line = to[at..at + block]
    for y in 0..block { line[y] = square[y][x] }
  }
}

inline fn origins_of(windows: [Window; side]) -> [Int; side] {
  claim every y in 0..side { result[y] == windows[y].at }

  var origins = [0; side]
  for y in 0..side { origins[y] = windows[y].at }
  origins
}

// For each block's worth of rows, the lanes that all of them store.
inline fn stored_in_blocks(windows: [Window; side]) -> [Word; side / block] {
  claim every y in 0..side {
    every x in 0..side {
      if has_lane(result[y / block], x) { has_lane(windows[y].stored, x) }
    }
  }

  var stored = [Word.max_value(); side / block]
  for y in 0..side { stored[y / block] &= windows[y].stored }

  stored
}
