// Moves cells from rows into columns, for a shape with any outline.
//
// The work is done in tiles. A tile is the square of cells that one band of the source gives to one
// band of the result.
import parallel
import ./band { Band, Span, Window, flipped }
import ./marks { Word, each_lane, side, word_at }
import ./shape { Shape, band_of }
import ./slide { Slide, no_slide }
import ./squares { Squares }

// Values move in blocks of this side, which are transposed in vector registers.
const block = 8

// The columns left..right, which every row of a band stores in its first span. Most tiles lie
// within it, and then their rows don't have to be looked up one by one. Each row's origin is the
// index that column 0 would have if that span went on so far.
data Core { left: Int, right: Int, origins: [Int; side] }

// The rows are shifted first, and may be listed from last to first.
inline fn Core.of(band: Band, flips: Bool, top: Int, slide: Slide) -> Core {
  var core = Core { left: Int.min_value(), right: Int.max_value(), origins: [0; side] }
  for lane in 0..side {
    span = band.row(lane).first() else Span { start: 0, end: 0, at: 0 }
    (start, end) = (span.start + slide.of_row(top + lane), span.end + slide.of_row(top + lane))
    (core.left, core.right) = (max(core.left, start), min(core.right, end))
    core.origins[flipped(lane, flips)] = span.at - start
  }

  core
}

fn Core.holds_tile(self, left: Int) -> Bool { @left <= left and left + side <= @right }

// A plan to shift each row of a shape, and then take the cell (column, row) to (row, column). Its
// methods have to be given the same shape and slide as `new`.
pub type Transpose {
  // Whether to reverse the order of the rows first, and that of the new rows afterward.
  flips_before: Bool,
  flips_after: Bool,

  // The result's rows, and for each of its bands, the range of the source's bands that reach it.
  top: Int,
  bottom: Int,
  reaches: List<(Int, Int)>,

  // One for each band of the source.
  cores: List<Core>,
}

pub fn Transpose.new(
  from: Shape,
  slide: Slide,
  flips_before: Bool = false,
  flips_after: Bool = false,
) -> Transpose {
  // The rows of the result that each band of the source reaches.
  extents = parallel.filled_by(from.bands.size, index => {
    (left, right) = try from.columns(from.first_row(index), from.first_row(index + 1), slide)
    some(if flips_after { (1 - right, 1 - left) } else { (left, right) })
  })

  var top = Int.max_value(), bottom = Int.min_value()
  for extent in extents {
    if extent is some((start, end)) { (top, bottom) = (min(top, start), max(bottom, end)) }
  }

  if top > bottom {
    return Transpose { flips_before, flips_after, top: 0, bottom: 0, reaches: [], cores: [] }
  }

  var reaches = List.filled(band_of(bottom - 1) + 1 - band_of(top), (from.bands.size, 0))
  for index, extent in extents {
    (start, end) = extent else continue
    for edit reach in reaches[band_of(start) - band_of(top)..band_of(end - 1) + 1 - band_of(top)] {
      reach = (min(reach.0, index), index + 1)
    }
  }

  cores = parallel.filled_by(from.bands.size, index => {
    Core.of(from.bands[index], flips_before, from.first_row(index), slide)
  })

  Transpose { flips_before, flips_after, top, bottom, reaches, cores }
}

// The first of the lines that become a band's rows, if their order may be reversed on the way.
fn first_line(band: Int, flips: Bool) -> Int {
  if flips { -band * side - (side - 1) } else { band * side }
}

// The cells that a band of the source has in a tile, in the order of the result's columns.
inline fn Transpose.source_windows(
  self,
  from: Shape,
  slide: Slide,
  index: Int,
  number: Int,
) -> [Window; side] {
  (band, top, left) = (from.bands[index], from.first_row(index), first_line(number, @flips_after))
  var windows = [Window {}; side]
  for lane in 0..side {
    windows[flipped(lane, @flips_before)] = band.window(lane, left - slide.of_row(top + lane))
  }

  windows
}

pub fn Transpose.shape_of(self, from: Shape, slide: Slide) -> Shape {
  Shape.of(@top, @bottom, number => {
    (first, end) = @reaches[number - band_of(@top)]
    if first >= end { return Band {} }

    var squares = Squares.new(end - first)
    for index in first..end {
      var square = [Word(0); side]
      (core, column) = (@cores[index], first_line(number, @flips_after))
      if core.holds_tile(column) {
        bits = from.bands[index].marks[..]
        for y in 0..side { square[y] = word_at(bits, core.origins[y] + column) }
      } else {
        windows = @source_windows(from, slide, index, number)
        for y in 0..side { square[y] = windows[y].present }
      }

      squares.put_transposed(if @flips_before { end - 1 - index } else { index - first }, square)
    }

    leftmost = if @flips_before { end - 1 } else { first }
    left = first_line(band_of(from.top) + leftmost, @flips_before)
    Band.of_squares(left, squares, @flips_after)
  })
}

// Writes the present cells of one band of the result, whose values start as zeros.
pub fn Transpose.fill_band<T: Plain + Addable>(
  self,
  from: Shape,
  from_values: [List<T>],
  slide: Slide,
  number: Int,
  band: Band,
  edit values: [T],
) {
  (first, end) = @reaches[number - band_of(@top)]
  (target, column) = (Core.of(band, @flips_after, 0, no_slide), first_line(number, @flips_after))
  for index in first..end {
    (source, left) = (@cores[index], first_line(band_of(from.top) + index, @flips_before))
    later = min(index + 1, end - 1)
    next = Tile { values: from_values[later], origins: @cores[later].origins[..], left: column }
    if source.holds_tile(column) and target.holds_tile(left) {
      tile = Tile { values: from_values[index], origins: source.origins[..], left: column }
      move_whole_tile(tile, edit values, target.origins, left, next)
    } else {
      var targets = [Window {}; side]
      for lane in 0..side {
        targets[flipped(lane, @flips_after)] = band.window(lane, left)
      }

      sources = @source_windows(from, slide, index, number)
      move_ragged_tile(from_values[index], sources, edit values, targets, next)
    }
  }
}

// A tile of the source, whose row y starts at values[origins[y] + left].
data Tile<T: Plain> { values: [T], origins: [Int], left: Int }

// Prefetches one block's share of the rows, so that the requests are spread over a tile's work.
inline fn Tile.prefetch(self, top: Int, left: Int) {
  share = block * block / side
  for y in 0..share {
    at = @origins[top + left / block * share + y] + @left
    for x in 0..=side by block { @values.prefetch(at + x) }
  }
}

simd fn move_whole_tile<T: Plain + Addable>(
  from: Tile<T>,
  edit to: [T],
  origins: [Int],
  to_left: Int,
  next: Tile<T>,
) {
  require from.origins.size == side, next.origins.size == side, origins.size == side

  for top in 0..side by block {
    for left in 0..side by block {
      next.prefetch(top, left)
      move_block(
        from.values,
        y => from.origins[top + y] + (from.left + left),
        edit to,
        x => origins[left + x] + (to_left + top),
      )
    }
  }
}

simd fn move_ragged_tile<T: Plain + Addable>(
  from: [T],
  sources: [Window; side],
  edit to: [T],
  targets: [Window; side],
  next: Tile<T>,
) {
  (in_sources, in_targets) = (stored_in_blocks(sources), stored_in_blocks(targets))
  for top in 0..side by block {
    for left in 0..side by block {
      next.prefetch(top, left)
      stored = (in_sources[top / block] >> left) & (in_targets[left / block] >> top)
      if u8.wrap(stored) == 0xff {
        move_block(from, y => sources[top + y].at + left, edit to, x => targets[left + x].at + top)
      } else {
        for y in top..top + block {
          each_lane(sources[y].present & (Word(0xff) << left), x => {
            to[targets[x].at + y] = from[sources[y].at + x]
          })
        }
      }
    }
  }
}

// The closures give the index at which each of the block's rows starts, and each of its columns.
inline fn move_block<T: Plain + Addable>(
  from: [T],
  row_start: fn(Int) -> Int,
  edit to: [T],
  column_start: fn(Int) -> Int,
) {
  var square: [[T; block]; block] = [[0; block]; block]
  for y in 0..block {
    at = row_start(y)
    line = from[at..at + block]
    for x in 0..block { square[y][x] = line[x] }
  }

  for x in 0..block {
    at = column_start(x)
    edit line = to[at..at + block]
    for y in 0..block { line[y] = square[y][x] }
  }
}

// For each block's worth of rows, the lanes that all of them store.
inline fn stored_in_blocks(windows: [Window; side]) -> [Word; side / block] {
  var stored = [Word.max_value(); side / block]
  for y in 0..side { stored[y / block] &= windows[y].stored }
  stored
}
