// Which cells a map has, and where each one's value is stored.
//
// A row is stored as spans of cells. A span keeps its small holes in place, with a bit to mark each
// cell that's present, so values can move in whole vectors. Nothing is stored beyond the spans, so
// a map stays about the same size however it's turned, where a padded rectangle would grow with the
// square of a thin map's length.
import parallel
import ./marks { Lane, Word, copy_marks, is_marked, lane_of, lanes, side, word_at, word_of }

// The cells start..end of one row, which are stored in its band from the index `at` on.
pub data Span { start: Int, end: Int, at: Int }

pub fn Span.size(self) -> Int { @end - @start }

// Band n holds `side` rows, from row n * side on, and is the work that a core takes at a time. Its
// row i has spans[row_starts[i]..row_starts[i + 1]], in order.
//
// A span starts and ends with a present cell, and a row is parted just where `side` or more cells
// are absent. So there's only one way to write each set of cells, and == can compare maps.
pub data Band {
  row_starts: [Int; side + 1] = [0; side + 1],
  spans: List<Span> = [],

  // A bit for each stored cell, and then a spare word.
  marks: List<Word> = [],
  cell_count: Int = 0,
}

// A word's worth of neighboring cells in a row. The gap after a span is at least that wide, so a
// window sees at most one span. If lane x is stored, its index in the band is at + x.
pub data Window { present: Word = 0, stored: Word = 0, at: Int = 0 }

// The rows top..bottom, of which the first and last have cells. Both are 0 if there are none.
pub data Shape { top: Int = 0, bottom: Int = 0, cell_count: Int = 0, bands: List<Band> = [] }

// Rows are grouped in bands as bits are in words, so a row's place in its band is lane_of(row).
pub fn band_of(row: Int) -> Int { word_of(row) }

// Builds a band by calling add_cells for each of its rows in turn.
pub inline fn Band.of(add_cells: fn(Lane, edit Band)) -> Band {
  var band = Band {}
  for lane in 0..side {
    add_cells(lane, edit band)
    band.row_starts[lane + 1] = band.spans.size
  }

  band.cell_count = band.marks.sum(word => word.count_ones())
  band
}

// One band of the rectangle that has the rows top..bottom and the columns left..right.
pub fn Band.rectangle(number: Int, top: Int, bottom: Int, left: Int, right: Int) -> Band {
  all = List.filled((right - left) / side + 2, Word.max_value())
  Band.of((lane, edit band) => {
    if top <= number * side + lane < bottom { band.add_span(left, right, all, 0) }
  })
}

// Adds the span start..end to the row that's being built. Its marks start at a bit of `from`.
simd fn Band.add_span(edit self, start: Int, end: Int, from: [Word], bit: Int) {
  at = @size()
  @spans.push(Span { start, end, at })
  @marks.grow_to(word_of(at + (end - start) - 1) + 2, 0)
  copy_marks(from, bit, edit @marks, at, end - start)
}

// Adds all the cells of the row that's being built. The first bit is for the column `left`, and the
// last word is a spare one, with no cells.
pub fn Band.add_row(edit self, left: Int, words: [Word]) {
  var i = 0
  while i < words.size - 1 {
    if words[i] != 0 {
      start = i * side + words[i].trailing_zeros()
      while words[i].leading_zeros() + words[i + 1].trailing_zeros() < side { i += 1 }
      end = (i + 1) * side - words[i].leading_zeros()
      @add_span(left + start, left + end, words, start)
    }

    i += 1
  }
}

// The number of values that a band stores, including its holes.
pub fn Band.size(self) -> Int {
  last = @spans.last() else return 0
  last.at + last.size()
}

pub inline fn Band.row(self, lane: Lane) -> [Span] {
  @spans[@row_starts[lane]..@row_starts[lane + 1]]
}

// A row's first span that has cells at or after a column.
pub inline fn Band.span_from(self, lane: Lane, column: Int) -> Span? {
  spans = @row(lane)
  if spans.size == 1 {
    return if spans[0].end > column { spans[0] } else { none }
  }

  spans.get(spans.partition_point(span => span.end <= column))
}

// Where a present cell's value is stored.
pub fn Band.index_of(self, lane: Lane, column: Int) -> Int? {
  span = try @span_from(lane, column)
  if column < span.start { return none }
  index = span.at + (column - span.start)
  if is_marked(@marks, index) { index } else { none }
}

pub inline fn Band.window(self, lane: Lane, left: Int) -> Window {
  span = @span_from(lane, left) else return Window {}
  if span.start - left >= side { return Window {} }
  (start, end) = (max(span.start - left, 0), min(span.end - left, side))
  (stored, at) = (lanes(start, end), span.at + (left - span.start))
  Window { present: (word_at(@marks, at + start) <<% start) & stored, stored, at }
}

// The marks of a span's cells, from one of them on.
pub inline fn Band.marks_in(self, span: Span, offset: Int) -> Word {
  word_at(@marks, span.at + offset) & lanes(0, min(span.size() - offset, side))
}

// Builds the bands that hold the rows top..bottom, on all cores, and drops empty ones at the ends.
pub inline fn Shape.of(top: Int, bottom: Int, make_band: pure fn(Int) -> Band) -> Shape {
  if top >= bottom { return Shape {} }
  first = band_of(top)
  trimmed(first, parallel.filled_by(band_of(bottom - 1) + 1 - first, i => make_band(first + i)))
}

fn trimmed(first_band: Int, take bands: List<Band>) -> Shape {
  first = bands.find_where(band => not band.spans.is_empty()) else return Shape {}
  last = bands.find_last_where(band => not band.spans.is_empty()) else first
  rows_above = bands[first].row_starts.count(start => start == 0) - 1
  rows_in_last = bands[last].row_starts.count(start => start < bands[last].spans.size)
  bands.truncate(last + 1)
  bands.remove_range(0, first)
  Shape {
    top: (first_band + first) * side + rows_above,
    bottom: (first_band + last) * side + rows_in_last,
    cell_count: bands.sum(band => band.cell_count),
    bands,
  }
}

pub fn Shape.rectangle(width: Size, height: Size) -> Shape {
  if width == 0 { return Shape {} }
  Shape.of(0, height, number => Band.rectangle(number, 0, height, 0, width))
}

// The position in `bands` of a row's band.
pub fn Shape.band_index(self, row: Int) -> Int { band_of(row) - band_of(@top) }

// The row in the first lane of the band at a position in `bands`.
pub fn Shape.first_row(self, index: Int) -> Int { (band_of(@top) + index) * side }

pub fn Shape.has_row(self, row: Int) -> Bool { @top <= row < @bottom }

// Any row may be asked for. One that's beyond the shape has no spans.
pub fn Shape.row(self, row: Int) -> [Span] {
  if not @has_row(row) { return [] }
  @bands[@band_index(row)].row(lane_of(row))
}

// Slides each row along by its own distance. No value has to move.
pub fn Shape.shifted(take self, distance: fn(Int) -> Int) -> Shape {
  for row in @top..@bottom {
    (step, lane, index) = (distance(row), lane_of(row), @band_index(row))
    edit band = @bands[index]
    for edit span in band.spans[band.row_starts[lane]..band.row_starts[lane + 1]] {
      span.start += step
      span.end += step
    }
  }

  self
}

// The first column that would have a cell of the rows top..bottom if they were shifted, and the
// column after the last.
pub fn Shape.columns(self, top: Int, bottom: Int, distance: fn(Int) -> Int) -> (Int, Int)? {
  var left = Int.max_value(), right = Int.min_value()
  for row in max(top, @top)..min(bottom, @bottom) {
    spans = @row(row)
    if spans.is_empty() { continue }
    left = min(left, spans[0].start + distance(row))
    right = max(right, spans[spans.size - 1].end + distance(row))
  }

  if left < right { (left, right) } else { none }
}

// Shifts each row, and then may take row r to row -r, and column c to column -c.
pub fn Shape.moved(self, distance: pure fn(Int) -> Int, flips: Bool, reverses: Bool) -> Shape {
  (top, bottom) = if flips { (1 - @bottom, 1 - @top) } else { (@top, @bottom) }
  Shape.of(top, bottom, number => {
    var backward = List<Word>()
    Band.of((lane, edit band) => {
      row = if flips { -(number * side + lane) } else { number * side + lane }
      if not @has_row(row) { return }
      (from, step) = (@bands[@band_index(row)], distance(row))
      if reverses {
        for span in reverse from.row(lane_of(row)) {
          last = span.at + span.size() - 1
          reverse_marks(from.marks[word_of(span.at)..word_of(last) + 1], edit backward)
          band.add_span(
            1 - (span.end + step),
            1 - (span.start + step),
            backward,
            side - 1 - lane_of(last),
          )
        }
      } else {
        for span in from.row(lane_of(row)) {
          band.add_span(span.start + step, span.end + step, from.marks, span.at)
        }
      }
    })
  })
}

// Replaces `backward` with the same bits from last to first, and then a spare word.
simd fn reverse_marks(words: [Word], edit backward: List<Word>) {
  backward.clear()
  backward.grow_by(words.size + 1, 0)
  for i in 0..words.size { backward[i] = words[words.size - 1 - i].reverse_bits() }
}
