// Which cells a band of rows has, and where each one's value is stored.
//
// A row is stored as spans of cells. A span keeps its small holes in place, with a bit to mark each
// cell that's present, so values can move in whole vectors. Nothing is stored beyond the spans, so
// a map stays about the same size however it's turned, where a padded rectangle would grow with the
// square of a thin map's length.
import ./marks { Lane, Word, copy_marks, is_marked, lane_of, lanes, side, word_at, word_of }

// The cells start..end of one row, which are stored in its band from the index `at` on.
pub data Span { start: Int, end: Int, at: Int }

pub fn Span.size(self) -> Int { @end - @start }

// Band n holds `side` rows, from row n * side on, and is the work that a core takes at a time. Its
// row i has spans[row_starts[i]..row_starts[i + 1]], in order.
//
// A span starts and ends with a present cell, and a row is parted just where `side` or more cells
// are absent. So there's only one way to write each set of cells, and == can compare maps.
pub data Band {
  row_starts: [Int; side + 1] = [0; side + 1],
  spans: List<Span> = [],

  // A bit for each stored cell, and then a spare word.
  marks: List<Word> = [],
  cell_count: Int = 0,
}

// A word's worth of neighboring cells in a row. The gap after a span is at least that wide, so a
// window sees at most one span. If lane x is stored, its index in the band is at + x.
pub data Window { present: Word = 0, stored: Word = 0, at: Int = 0 }

// One band of the rectangle that has the rows top..bottom and the columns left..right.
pub fn Band.rectangle(number: Int, top: Int, bottom: Int, left: Int, right: Int) -> Band {
  all = List.filled((right - left) / side + 2, Word.max_value())
  var band = Band {}
  for lane in 0..side {
    band.start_row(lane)
    if top <= number * side + lane < bottom { band.add_span(lane, left, right, all, 0) }
  }

  band.counted()
}

// Makes each row from `stride` words, as add_row does. They may be listed from last to first.
pub fn Band.of_words(left: Int, words: [Word], stride: Int, flips: Bool) -> Band {
  var band = Band {}
  for lane in 0..side {
    band.add_row(lane, left, words.chunk(flipped(lane, flips), stride))
  }

  band.counted()
}

pub fn flipped(lane: Lane, flips: Bool) -> Lane {
  if flips { side - 1 - lane } else { lane }
}

// To build a band, start each of its rows in turn and add that row's spans. Then call `counted`.
pub inline fn Band.start_row(edit self, lane: Lane) { @row_starts[lane + 1] = @spans.size }

pub fn Band.counted(take self) -> Band {
  @cell_count = @marks.sum(word => word.count_ones())
  self
}

// Adds the span start..end to the row that's being built. Its marks start at a bit of `from`.
pub simd fn Band.add_span(edit self, lane: Lane, start: Int, end: Int, from: [Word], bit: Int) {
  at = @size()
  @spans.push(Span { start, end, at })
  @row_starts[lane + 1] = @spans.size
  @marks.grow_to(word_of(at + (end - start) - 1) + 2, 0)
  copy_marks(from, bit, edit @marks, at, end - start)
}

// Starts a row and adds all its cells. The first bit is for the column `left`, and the last word is
// a spare one, with no cells.
pub fn Band.add_row(edit self, lane: Lane, left: Int, words: [Word]) {
  @start_row(lane)
  var i = 0
  while i < words.size - 1 {
    if words[i] != 0 {
      start = i * side + words[i].trailing_zeros()
      while words[i].leading_zeros() + words[i + 1].trailing_zeros() < side { i += 1 }
      end = (i + 1) * side - words[i].leading_zeros()
      @add_span(lane, left + start, left + end, words, start)
    }

    i += 1
  }
}

// Fills the row that's being built from a row of another band, and adds `step` to each column.
pub inline fn Band.add_shifted(edit self, lane: Lane, from: Band, from_lane: Lane, step: Int) {
  for span in from.row(from_lane) {
    @add_span(lane, span.start + step, span.end + step, from.marks, span.at)
  }
}

// The same, but it then takes column c to column -c. `backward` is scratch space.
pub inline fn Band.add_reversed(
  edit self,
  lane: Lane,
  from: Band,
  from_lane: Lane,
  step: Int,
  edit backward: List<Word>,
) {
  for span in reverse from.row(from_lane) {
    last = span.at + span.size() - 1
    reverse_marks(from.marks[word_of(span.at)..word_of(last) + 1], edit backward)
    (start, end) = (1 - (span.end + step), 1 - (span.start + step))
    @add_span(lane, start, end, backward, side - 1 - lane_of(last))
  }
}

// Replaces `backward` with the same bits from last to first, and then a spare word.
simd fn reverse_marks(words: [Word], edit backward: List<Word>) {
  backward.clear()
  backward.grow_by(words.size + 1, 0)
  for i in 0..words.size { backward[i] = words[words.size - 1 - i].reverse_bits() }
}

// The number of values that a band stores, including its holes.
pub fn Band.size(self) -> Int {
  last = @spans.last() else return 0
  last.at + last.size()
}

pub inline fn Band.row(self, lane: Lane) -> [Span] {
  @spans[@row_starts[lane]..@row_starts[lane + 1]]
}

// A row's first span that has cells at or after a column.
pub inline fn Band.span_from(self, lane: Lane, column: Int) -> Span? {
  spans = @row(lane)
  if spans.size == 1 {
    return if spans[0].end > column { spans[0] } else { none }
  }

  spans.get(spans.partition_point(span => span.end <= column))
}

// Where a present cell's value is stored.
pub fn Band.index_of(self, lane: Lane, column: Int) -> Int? {
  span = try @span_from(lane, column)
  if column < span.start { return none }
  index = span.at + (column - span.start)
  if is_marked(@marks, index) { index } else { none }
}

pub inline fn Band.window(self, lane: Lane, left: Int) -> Window {
  span = @span_from(lane, left) else return Window {}
  if span.start - left >= side { return Window {} }
  (start, end) = (max(span.start - left, 0), min(span.end - left, side))
  (stored, at) = (lanes(start, end), span.at + (left - span.start))
  Window { present: (word_at(@marks, at + start) <<% start) & stored, stored, at }
}

// The marks of a span's cells, from one of them on.
pub inline fn Band.marks_in(self, span: Span, offset: Int) -> Word {
  word_at(@marks, span.at + offset) & lanes(0, min(span.size() - offset, side))
}
