// Moves cells from rows into columns, for a shape with any outline.
//
// The work is done in tiles. A tile is the square of cells that one band of the source gives to one
// band of the result.
import ./marks { Lane, Word, each_lane, side }
import ./shape { Band, Shape, Window, band_of }

// Values move in blocks of this side, which are transposed in vector registers.
const block = 8

// A plan to shift each row of a shape, and then take the cell (column, row) to (row, column). Its
// methods have to be given the same shape and distances as `new`.
pub type Transpose {
  // Whether to reverse the order of the rows first, and that of the new rows afterward.
  flips_before: Bool,
  flips_after: Bool,

  // The result's rows, and for each of its bands, the range of the source's bands that reach it.
  top: Int,
  bottom: Int,
  reaches: List<(Int, Int)>,
}

pub fn Transpose.new(
  from: Shape,
  distance: fn(Int) -> Int,
  flips_before: Bool = false,
  flips_after: Bool = false,
) -> Transpose {
  // The rows of the result that each band of the source reaches.
  extents = List.filled_by(from.bands.size, index => {
    (left, right) = try from.columns(from.first_row(index), from.first_row(index + 1), distance)
    some(if flips_after { (1 - right, 1 - left) } else { (left, right) })
  })

  var top = Int.max_value(), bottom = Int.min_value()
  for extent in extents {
    if extent is some((start, end)) { (top, bottom) = (min(top, start), max(bottom, end)) }
  }

  if top > bottom {
    return Transpose { flips_before, flips_after, top: 0, bottom: 0, reaches: [] }
  }

  var reaches = List.filled(band_of(bottom - 1) + 1 - band_of(top), (from.bands.size, 0))
  for index, extent in extents {
    (start, end) = extent else continue
    for edit reach in reaches[band_of(start) - band_of(top)..band_of(end - 1) + 1 - band_of(top)] {
      reach = (min(reach.0, index), index + 1)
    }
  }

  Transpose { flips_before, flips_after, top, bottom, reaches }
}

// The first of the lines that become a band's rows, if their order may be reversed on the way.
fn first_line(band: Int, flips: Bool) -> Int {
  if flips { -band * side - (side - 1) } else { band * side }
}

fn flipped(lane: Lane, flips: Bool) -> Lane {
  if flips { side - 1 - lane } else { lane }
}

// The cells that a band of the source has in a tile, in the order of the result's columns.
inline fn Transpose.source_windows(
  self,
  from: Shape,
  distance: fn(Int) -> Int,
  index: Int,
  number: Int,
) -> [Window; side] {
  (band, top, left) = (from.bands[index], from.first_row(index), first_line(number, @flips_after))
  var windows = [Window {}; side]
  for lane in 0..side {
    windows[flipped(lane, @flips_before)] = band.window(lane, left - distance(top + lane))
  }

  windows
}

pub fn Transpose.shape_of(self, from: Shape, distance: pure fn(Int) -> Int) -> Shape {
  Shape.of(@top, @bottom, number => {
    (first, end) = @reaches[number - band_of(@top)]
    if first >= end { return Band {} }

    // Each of the band's rows has a word for each tile, and then a spare one.
    stride = end - first + 1
    var words = List<Word>.filled(side * stride, 0)
    for index in first..end {
      windows = @source_windows(from, distance, index, number)
      var square = [Word(0); side]
      for y in 0..side { square[y] = windows[y].present }
      marks.transpose(edit square)
      tile = if @flips_before { end - 1 - index } else { index - first }
      for x in 0..side { words[x * stride + tile] = square[x] }
    }

    leftmost = if @flips_before { end - 1 } else { first }
    left = first_line(band_of(from.top) + leftmost, @flips_before)
    Band.of(
      (lane, edit band) => band.add_row(left, words.chunk(flipped(lane, @flips_after), stride))
    )
  })
}

// Writes the present cells of one band of the result, whose values start as zeros.
pub fn Transpose.fill_band<T: Plain + Addable>(
  self,
  from: Shape,
  from_values: [List<T>],
  distance: fn(Int) -> Int,
  number: Int,
  band: Band,
  edit values: [T],
) {
  (first, end) = @reaches[number - band_of(@top)]
  if first >= end { return }
  var next = @source_windows(from, distance, first, number), targets = [Window {}; side]
  for index in first..end {
    sources = next
    later = min(index + 1, end - 1)
    next = @source_windows(from, distance, later, number)
    left = first_line(band_of(from.top) + index, @flips_before)
    for lane in 0..side {
      targets[flipped(lane, @flips_after)] = band.window(lane, left)
    }

    move_tile(from_values[index], sources, edit values, targets, from_values[later], next)
  }
}

simd fn move_tile<T: Plain + Addable>(
  from: [T],
  sources: [Window; side],
  edit to: [T],
  targets: [Window; side],
  later: [T],
  next: [Window; side],
) {
  (in_sources, in_targets) = (stored_in_blocks(sources), stored_in_blocks(targets))
  for top in 0..side by block {
    for left in 0..side by block {
      for y in 0..2 {
        at = next[top + left / 4 + y].at
        for x in 0..=side by block { later.prefetch(at +% x) }
      }

      if u8.wrap(in_sources[top / block] >> left) & u8.wrap(in_targets[left / block] >> top)
          == 0xff {
        var square: [[T; block]; block] = [[0; block]; block]
        for y in 0..block {
          line = from[sources[top + y].at + left..][..block]
          for x in 0..block { square[y][x] = line[x] }
        }

        for x in 0..block {
          edit line = to[targets[left + x].at + top..][..block]
          for y in 0..block { line[y] = square[y][x] }
        }
      } else {
        for y in top..top + block {
          each_lane(sources[y].present & (Word(0xff) << left), x => {
            to[targets[x].at + y] = from[sources[y].at + x]
          })
        }
      }
    }
  }
}

// For each block's worth of rows, the lanes that all of them store.
inline fn stored_in_blocks(windows: [Window; side]) -> [Word; side / block] {
  var stored = [Word.max_value(); side / block]
  for y in 0..side { stored[y / block] &= windows[y].stored }
  stored
}
