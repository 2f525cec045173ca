// Which cells a map has, in bands of rows.
import parallel
import ./band { Band, Span }
import ./marks { Word, lane_of, side, word_of }
import ./slide { Slide }

// The rows top..bottom, of which the first and last have cells. Both are 0 if there are none.
pub data Shape { top: Int = 0, bottom: Int = 0, cell_count: Int = 0, bands: List<Band> = [] }

// Rows are grouped in bands as bits are in words, so a row's place in its band is lane_of(row).
pub fn band_of(row: Int) -> Int { word_of(row) }

// Builds the bands that hold the rows top..bottom, on all cores, and drops empty ones at the ends.
pub inline fn Shape.of(top: Int, bottom: Int, make_band: pure fn(Int) -> Band) -> Shape {
  if top >= bottom { return Shape {} }
  first = band_of(top)
  trimmed(first, parallel.filled_by(band_of(bottom - 1) + 1 - first, i => make_band(first + i)))
}

fn trimmed(first_band: Int, take bands: List<Band>) -> Shape {
  first = bands.find_where(band => not band.spans.is_empty()) else return Shape {}
  last = bands.find_last_where(band => not band.spans.is_empty()) else first
  rows_above = bands[first].row_starts.count(start => start == 0) - 1
  rows_in_last = bands[last].row_starts.count(start => start < bands[last].spans.size)
  bands.truncate(last + 1)
  bands.remove_range(0, first)
  Shape {
    top: (first_band + first) * side + rows_above,
    bottom: (first_band + last) * side + rows_in_last,
    cell_count: bands.sum(band => band.cell_count),
    bands,
  }
}

pub fn Shape.rectangle(width: Size, height: Size) -> Shape {
  if width == 0 { return Shape {} }
  Shape.of(0, height, number => Band.rectangle(number, 0, height, 0, width))
}

// The position in `bands` of a row's band.
pub fn Shape.band_index(self, row: Int) -> Int { band_of(row) - band_of(@top) }

// The row in the first lane of the band at a position in `bands`.
pub fn Shape.first_row(self, index: Int) -> Int { (band_of(@top) + index) * side }

pub fn Shape.has_row(self, row: Int) -> Bool { @top <= row < @bottom }

// Any row may be asked for. One that's beyond the shape has no spans.
pub fn Shape.row(self, row: Int) -> [Span] {
  if not @has_row(row) { return [] }
  @bands[@band_index(row)].row(lane_of(row))
}

// Slides each row along by its own distance. No value has to move.
pub fn Shape.shifted(take self, slide: Slide) -> Shape {
  for row in @top..@bottom {
    (step, lane, index) = (slide.of_row(row), lane_of(row), @band_index(row))
    edit band = @bands[index]
    for edit span in band.spans[band.row_starts[lane]..band.row_starts[lane + 1]] {
      span.start += step
      span.end += step
    }
  }

  self
}

// The first column that would have a cell of the rows top..bottom if they were shifted, and the
// column after the last.
pub fn Shape.columns(self, top: Int, bottom: Int, slide: Slide) -> (Int, Int)? {
  var left = Int.max_value(), right = Int.min_value()
  for row in max(top, @top)..min(bottom, @bottom) {
    spans = @row(row)
    if spans.is_empty() { continue }
    left = min(left, spans[0].start + slide.of_row(row))
    right = max(right, spans[spans.size - 1].end + slide.of_row(row))
  }

  if left < right { (left, right) } else { none }
}

// Shifts each row, and then may take row r to row -r, and column c to column -c.
pub fn Shape.moved(self, slide: Slide, flips: Bool, reverses: Bool) -> Shape {
  (top, bottom) = if flips { (1 - @bottom, 1 - @top) } else { (@top, @bottom) }
  Shape.of(top, bottom, number => { @moved_band(number, slide, flips, reverses) })
}

fn Shape.moved_band(self, number: Int, slide: Slide, flips: Bool, reverses: Bool) -> Band {
  var band = Band {}, backward = List<Word>()
  for lane in 0..side {
    band.start_row(lane)
    row = if flips { -(number * side + lane) } else { number * side + lane }
    if not @has_row(row) { continue }
    (from, step) = (@bands[@band_index(row)], slide.of_row(row))
    if reverses {
      band.add_reversed(lane, from, lane_of(row), step, edit backward)
    } else {
      band.add_shifted(lane, from, lane_of(row), step)
    }
  }

  band.counted()
}
