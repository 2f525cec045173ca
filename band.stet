// Which cells a band of rows has, and where each one's value is stored.
//
// A row is stored as spans of cells. A span keeps its small holes in place, with a bit to mark each
// cell that's present, so values can move in whole vectors. Nothing is stored beyond the spans, so
// a map stays about the same size however it's turned, where a padded rectangle would grow with the
// square of a thin map's length.
part band_rules, proofs/band

import ./marks {
  Lane, Word, copy_marks, has_lane, has_mark, is_marked, marks_a_span, lane_of, lanes, mark_count,
  side, word_at, word_of,
}
import ./squares { Piece, are_left_to_right, has_cell }

// The cells start..end of one row, which are stored in its band from the index `at` on.
pub data Span { start: Int, end: Int, at: Int }

pub fn Span.size(self) -> Int { @end - @start }

// Band n holds `side` rows, from row n * side on, and is the work that a core takes at a time. Its
// row i has spans[row_starts[i]..row_starts[i + 1]], in order.
//
// A span starts and ends with a present cell, and a row is parted just where `side` or more cells
// are absent. So there's only one way to write each set of cells, and == can compare maps.
pub data Band {
  row_starts: [Int; side + 1] = [0; side + 1],
  spans: List<Span> = [],

  // A bit for each stored cell, and then a spare word.
  marks: List<Word> = [],
  cell_count: Int = 0,
}

// A word's worth of neighboring cells in a row. The gap after a span is at least that wide, so a
// window sees at most one span. If lane x is stored, its index in the band is at + x.
pub data Window { present: Word = 0, stored: Word = 0, at: Int = 0 }

// One band of the rectangle that has the rows top..bottom and the columns left..right.
internal fn Band.rectangle(number: Int, top: Int, bottom: Int, left: Int, right: Int) -> Band {
  proved require left < right
  claim result.is_valid()
  claim every lane in 0..side {
    every column: Int {
      result.has(lane, column) == (top <= number * side + lane < bottom and left <= column < right)
    }
  }

  claim result.is_rectangle(number, top, bottom, left, right)

  all = List.filled((right - left) / side + 2, Word.max_value())
  prove every i in 0..right - left { has_mark(all, i) }
  var band = Band {}
  for lane in 0..side {
    invariant band.is_built(lane)
    invariant band.stored_size()
      == max(min(bottom, number * side + lane) - max(top, number * side), 0) * (right - left)

    invariant every y in 0..lane {
      every column: Int {
        band.stored_index(y, column)
          == if top <= number * side + y < bottom and left <= column < right {
            (number * side + y - max(top, number * side)) * (right - left) + column - left
          } else {
            -1
          }
      }
    }

    band.start_row(lane)
    if top <= number * side + lane < bottom { band.add_span(lane, left, right, all, 0) }
  }

  band.counted()
}

// Takes pieces from left to right, with a gap between each two. The rows may be listed backward.
internal fn Band.of_pieces(pieces: [Piece], flips: Bool) -> Band {
  proved require are_left_to_right(pieces)
  claim result.is_valid()
  claim every lane in 0..side {
    every column: Int {
      result.has(lane, column) == has_cell(pieces, pieces.size, flipped(lane, flips), column)
    }
  }

  var band = Band {}
  for lane in 0..side {
    spec before = band
    band.start_row(lane)
    for k, piece in pieces {
      invariant band.is_built(lane + 1) and band.keeps_rows(before, lane)
      invariant if k < pieces.size { band.has_gap_before(lane, pieces[k].left) }
      invariant every column: Int {
        band.has(lane, column) == has_cell(pieces, k, flipped(lane, flips), column)
      }

      band.add_words(lane, piece.left, piece.squares.row(flipped(lane, flips)))
    }
  }

  band.counted()
}

pub fn flipped(lane: Lane, flips: Bool) -> Lane {
  if flips { side - 1 - lane } else { lane }
}

// To build a band, start each of its rows in turn and add that row's spans. Then call `counted`.
internal inline fn Band.start_row(edit self, lane: Lane) {
  proved require @is_built(lane)
  claim @is_built(lane + 1) and @keeps_rows(old self, lane) and @is_fresh_row(lane)
  claim @stored_size() == (old self).stored_size() and @row_at(lane) == @stored_size()

  spec before = self
  @row_starts[lane + 1] = @spans.size
  proof started_row(before, self, lane)
}

internal fn Band.counted(take self) -> Band {
  proved require @is_built(side)
  claim result.is_valid() and result.keeps_rows(self, side)
  claim result.stored_size() == @stored_size()

  @cell_count = @marks.sum(word => word.count_ones())
  self
}

// Adds the span start..end to the row that's being built. Its marks start at a bit of `from`.
internal simd fn Band.add_span(
  edit self,
  lane: Lane,
  start: Int,
  end: Int,
  from: [Word],
  bit: Int,
) {
  proved require @is_built(lane + 1), marks_a_span(from, bit, bit + (end - start))
  proved require @is_empty_row(lane) or @last_column() + side < start
  claim @is_built(lane + 1) and @keeps_rows(old self, lane)
  claim not @is_empty_row(lane) and @last_column() == end - 1
  claim @stored_size() == (old self).stored_size() + (end - start)
  claim every column: Int {
    @stored_index(lane, column)
      == if start <= column < end {
        (old self).stored_size() + (column - start)
      } else {
        (old self).stored_index(lane, column)
      }
  }

  claim every column: Int {
    @has(lane, column)
      == if start <= column < end {
        has_mark(from, bit + (column - start))
      } else {
        (old self).has(lane, column)
      }
  }

  spec before = self
  at = @size()
  @spans.push(Span { start, end, at })
  @row_starts[lane + 1] = @spans.size
  @marks.grow_to(word_of(at + (end - start) - 1) + 2, 0)
  proof marks.padded_marks(before.marks, @marks)
  copy_marks(from, bit, edit @marks, at, end - start)
  proof marks.copied_span(from, bit, @marks, at, end - start)
  proof added_span(before, self, lane)
}

// Starts a row and adds all its cells. The first bit is for the column `left`, and the last word is
// a spare one, with no cells.
internal fn Band.add_row(edit self, lane: Lane, left: Int, words: [Word]) {
  proved require @is_built(lane), words.last() == 0
  claim @is_built(lane + 1) and @keeps_rows(old self, lane)
  claim every column: Int { @has(lane, column) == has_mark(words, column - left) }

  @start_row(lane)
  @add_words(lane, left, words)
}

// Adds more cells to the row that's being built, after a gap. The words are as for add_row.
internal inline fn Band.add_words(edit self, lane: Lane, left: Int, words: [Word]) {
  proved require @is_built(lane + 1), @has_gap_before(lane, left), words.last() == 0
  claim @is_built(lane + 1) and @keeps_rows(old self, lane)
  claim @has_gap_before(lane, left + words.size * side)
  claim every column: Int {
    @has(lane, column) == ((old self).has(lane, column) or has_mark(words, column - left))
  }

  var i = 0
  while i < words.size - 1 {
    invariant every column: Int {
      @has(lane, column)
        == ((old self).has(lane, column)
          or (column - left < i * side and has_mark(words, column - left)))
    }

    proof marks.word_ends(words, i)
    if words[i] != 0 {
      start = i * side + words[i].trailing_zeros()
      while words[i].leading_zeros() + words[i + 1].trailing_zeros() < side {
        proof { marks.word_ends(words, i + 1) }

        i += 1
      }

      proof marks.word_ends(words, i)
      proof marks.word_ends(words, i + 1)
      end = (i + 1) * side - words[i].leading_zeros()
      @add_span(lane, left + start, left + end, words, start)
    }

    i += 1
  }
}

// Fills the row that's being built from a row of another band, and adds `step` to each column.
internal inline fn Band.add_shifted(edit self, lane: Lane, from: Band, from_lane: Lane, step: Int) {
  proved require @is_built(lane + 1), @is_fresh_row(lane), from.is_valid()
  claim @is_built(lane + 1) and @keeps_rows(old self, lane)
  claim @stored_size() == (old self).stored_size() + from.row_size(from_lane)
  claim every column: Int { @has(lane, column) == from.has(from_lane, column - step) }
  claim every column: Int {
    at = from.stored_index(from_lane, column - step)
    @stored_index(lane, column)
      == if at < 0 { -1 } else { (old self).stored_size() + (at - from.row_at(from_lane)) }
  }

  spec first = from.row_starts[from_lane]
  proof row_bounds(from, side, from_lane)

  for i, span in from.row(from_lane) {
    invariant @stored_size()
      == (old self).stored_size() + (from.span_offset(first + i) - from.row_at(from_lane))
    invariant if i == 0 {
      @is_empty_row(lane)
    } else {
      @last_column() == from.spans[first + i - 1].end + step - 1
    }

    invariant every column: Int {
      @has(lane, column)
        == (from.span_at(from_lane, column - step) < first + i
          and from.has(from_lane, column - step))
    }

    invariant every column: Int {
      @stored_index(lane, column)
        == if 0 <= from.span_at(from_lane, column - step) < first + i {
          (old self).stored_size()
            + (from.stored_index(from_lane, column - step) - from.row_at(from_lane))
        } else {
          -1
        }
    }

    proof span_cells(from, from_lane, first + i)
    proof if i > 0 {
      spans_in_order(from, side, from_lane, first + i - 1, first + i)
    }

    @add_span(lane, span.start + step, span.end + step, from.marks, span.at)
  }
}

// The same, but it then takes column c to column -c. `backward` is scratch space.
internal inline fn Band.add_reversed(
  edit self,
  lane: Lane,
  from: Band,
  from_lane: Lane,
  step: Int,
  edit backward: List<Word>,
) {
  proved require @is_built(lane + 1), @is_fresh_row(lane), from.is_valid()
  claim @is_built(lane + 1) and @keeps_rows(old self, lane)
  claim @stored_size() == (old self).stored_size() + from.row_size(from_lane)
  claim every column: Int { @has(lane, column) == from.has(from_lane, -column - step) }
  claim every column: Int {
    at = from.stored_index(from_lane, -column - step)
    @stored_index(lane, column)
      == if at < 0 {
        -1
      } else {
        (old self).stored_size() + (from.row_at(from_lane + 1) - 1 - at)
      }
  }

  spec first = from.row_starts[from_lane]
  proof row_bounds(from, side, from_lane)

  for i, span in reverse from.row(from_lane) {
    invariant @stored_size()
      == (old self).stored_size() + (from.row_at(from_lane + 1) - from.span_offset(first + i))
    invariant if from.is_in_row(first + i, from_lane) {
      @last_column() == -(from.spans[first + i].start + step)
    } else {
      @is_empty_row(lane)
    }

    invariant every column: Int {
      @has(lane, column)
        == (from.span_at(from_lane, -column - step) >= first + i
          and from.has(from_lane, -column - step))
    }

    invariant every column: Int {
      @stored_index(lane, column)
        == if from.span_at(from_lane, -column - step) >= first + i {
          (old self).stored_size()
            + (from.row_at(from_lane + 1) - 1 - from.stored_index(from_lane, -column - step))
        } else {
          -1
        }
    }

    proof span_cells(from, from_lane, first + i)
    proof if from.is_in_row(first + i + 1, from_lane) {
      spans_in_order(from, side, from_lane, first + i, first + i + 1)
    }

    last = span.at + span.size() - 1
    reverse_marks(from.marks[word_of(span.at)..word_of(last) + 1], edit backward)
    (start, end, bit) = (1 - (span.end + step), 1 - (span.start + step), side - 1 - lane_of(last))
    proof marks.sliced_marks(from.marks, word_of(span.at), word_of(last) + 1)

    proof marks.reversed_span(from.marks, span.at, backward, bit, end - start)
    @add_span(lane, start, end, backward, bit)
  }
}

// Replaces `backward` with the same bits from last to first, and then a spare word.
simd fn reverse_marks(words: [Word], edit backward: List<Word>) {
  claim every i in 0..words.size * side {
    has_mark(backward, i) == has_mark(words, words.size * side - 1 - i)
  }

  backward.clear()
  backward.grow_by(words.size + 1, 0)
  for i in 0..words.size {
    invariant backward.size == words.size + 1
    invariant every k in 0..i { backward[k] == words[words.size - 1 - k].reverse_bits() }

    backward[i] = words[words.size - 1 - i].reverse_bits()
  }

  prove every i in 0..words.size * side {
    has_mark(backward, i) == has_mark(words, words.size * side - 1 - i)
  } by {
    marks.reversed_word(words[words.size - 1 - i / side])
    prove backward[i / side] == words[words.size - 1 - i / side].reverse_bits()
    prove (words.size * side - 1 - i) / side == words.size - 1 - i / side
    unfold has_mark(backward, i)
    unfold has_mark(words, words.size * side - 1 - i)
  }
}

// Adds `step` to the column of each cell in a row.
internal inline fn Band.shift_row(edit self, lane: Lane, step: Int) {
  proved require @is_valid()
  claim @is_valid() and @stored_size() == (old self).stored_size()
  claim @cell_count == old @cell_count and @row_starts == old @row_starts
  claim every y in 0..side {
    every column: Int {
      from = if y == lane { column - step } else { column }
      @stored_index(y, column) == (old self).stored_index(y, from)
        and @has(y, column) == (old self).has(y, from)
    }
  }

  spec before = self
  for s in @row_starts[lane]..@row_starts[lane + 1] {
    edit span = @spans[s]
    span.start += step
    span.end += step
  }

  proof shifted_row(before, self, lane, step)
}

// The number of values that a band stores, including its holes.
pub fn Band.size(self) -> Int {
  claim result == @stored_size()

  last = @spans.last() else return 0
  last.at + last.size()
}

// The first and last rows that have cells, in a band that has any.
internal fn Band.first_lane(self) -> Lane {
  proved require @is_valid(), not @spans.is_empty()
  claim @row_starts[result] == 0 and not @is_empty_row(result)

  lane = @row_starts.partition_point(start => start == 0) - 1
  lane
}

internal fn Band.last_lane(self) -> Lane {
  proved require @is_valid(), not @spans.is_empty()
  claim @row_starts[result + 1] == @spans.size and not @is_empty_row(result)

  lane = @row_starts.partition_point(start => start < @spans.size) - 1
  lane
}

pub inline fn Band.row(self, lane: Lane) -> [Span] {
  @spans[@row_starts[lane]..@row_starts[lane + 1]]
}

// A row's part of its band's values.
internal inline fn Band.values_of<T: Plain>(self, lane: Lane, values: [T]) -> [T] {
  from values
  proved require @is_valid(), values.size == @stored_size()
  claim 0 <= @row_at(lane) <= @row_at(lane + 1) <= values.size
  claim identical(result, values[@row_at(lane)..@row_at(lane + 1)])

  spans = @row(lane)
  last = spans.last() else return []
  values[spans[0].at..last.at + last.size()]
}

// Lists the values of the band with this number, a span at a time. `add` is given a span and its
// row, and has to add that span's values to the list.
internal inline fn Band.fill_spans<T: Plain>(
  self,
  number: Int,
  edit list: List<T>,
  add: fn(Span, Int, edit List<T>),
) {
  proved require @is_valid(), list.is_empty()

  for lane in 0..side {
    invariant list.size == @row_at(lane)

    for k, span in @row(lane) {
      invariant list.size == @span_offset(@row_starts[lane] + k)

      proof span_indexes(self, lane, @row_starts[lane] + k)
      add(span, number * side + lane, edit list)
    }
  }
}

// A row's first span that has cells at or after a column.
internal inline fn Band.span_from(self, lane: Lane, column: Int) -> Span? {
  proved require @is_valid()
  claim if result is some(span) {
    column < span.end and span.start < span.end and @stores(lane, span)
  }

  claim @stores_nothing(
    lane,
    column,
    if result is some(span) { span.start } else { Int.max_value() },
  )

  spans = @row(lane)
  if spans.size == 1 {
    proof first_span(self, lane, column, @row_starts[lane] + Int(spans[0].end <= column))
    return if spans[0].end > column { spans[0] } else { none }
  }

  skipped = spans.partition_point(span => span.end <= column)
  proof first_span(self, lane, column, @row_starts[lane] + skipped)
  spans.get(skipped)
}

// Where a present cell's value is stored.
internal fn Band.index_of(self, lane: Lane, column: Int) -> Int? {
  proved require @is_valid()
  claim if @has(lane, column) {
    result is some(index) and index == @stored_index(lane, column)
  } else {
    result is none
  }

  span = try @span_from(lane, column)
  if column < span.start { return none }
  index = span.at + (column - span.start)
  if is_marked(@marks, index) { index } else { none }
}

internal inline fn Band.window(self, lane: Lane, left: Int) -> Window {
  proved require @is_valid()
  claim result.shows(self, lane, left)

  span = @span_from(lane, left) else return Window {}
  if span.start - left >= side { return Window {} }
  (start, end) = (max(span.start - left, 0), min(span.end - left, side))
  (stored, at) = (lanes(start, end), span.at + (left - span.start))
  Window { present: (word_at(@marks, at + start) <<% start) & stored, stored, at }
}
