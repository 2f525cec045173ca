// What a band means, and the one way in which it may be stored. Claims are written in these terms.
part of band

pub spec fn Span.holds(self, column: Int) -> Bool { @start <= column < @end }

// The index in its band after a span's last value.
pub spec fn Span.stored_end(self) -> Int { @at + (@end - @start) }

spec fn Span.is_shifted(self, before: Span, step: Int) -> Bool {
  @start == before.start + step and @end == before.end + step and @at == before.at
}

pub spec fn Band.is_in_row(self, span: Int, lane: Int) -> Bool {
  0 <= lane < side and 0 <= span < @spans.size and @row_starts[lane] <= span < @row_starts[lane + 1]
}

pub spec fn Band.is_empty_row(self, lane: Int) -> Bool {
  not (0 <= lane < side) or @row_starts[lane] >= @row_starts[lane + 1]
}

// The position in `spans` of the one that stores a cell, or -1 if none does.
pub spec fn Band.span_at(self, lane: Int, column: Int) -> Int {
  opaque

  claim result == -1 or (@is_in_row(result, lane) and @spans[result].holds(column))
  claim every s in 0..@spans.size {
    if @is_in_row(s, lane) and @spans[s].holds(column) { result >= 0 }
  }

  for s, span in @spans {
    if @is_in_row(s, lane) and span.holds(column) { return s }
  }

  -1
}

// The index at which a cell or a hole is stored, or -1 if it isn't.
pub spec fn Band.stored_index(self, lane: Int, column: Int) -> Int {
  opaque

  claim result == -1 or not @is_empty_row(lane)
  claim result == -1 or Int.min_value() <= column < Int.max_value()

  s = @span_at(lane, column)
  if s < 0 { -1 } else { @spans[s].at + (column - @spans[s].start) }
}

// Whether a cell is present.
pub spec fn Band.has(self, lane: Int, column: Int) -> Bool {
  opaque

  claim if result {
    @stored_index(lane, column) >= 0 and Int.min_value() <= column < Int.max_value()
  }

  has_mark(@marks, @stored_index(lane, column))
}

// The opposite of `stored_index`: the position in `spans`, the row and the column of a stored
// value.
spec fn Band.span_of(self, index: Int) -> Int {
  opaque

  claim result == -1
    or (0 <= result < @spans.size and @spans[result].at <= index < @spans[result].stored_end())
  claim every span in @spans {
    if span.at <= index < span.stored_end() { result >= 0 }
  }

  @spans.find_where(span => span.at <= index < span.stored_end()) else -1
}

pub spec fn Band.lane_at(self, index: Int) -> Int {
  opaque

  @lane_of_span(@span_of(index), side)
}

pub spec fn Band.column_at(self, index: Int) -> Int {
  opaque

  s = @span_of(index)
  if s < 0 { 0 } else { @spans[s].start + (index - @spans[s].at) }
}

// Which of the first rows a span is in.
spec fn Band.lane_of_span(self, span: Int, rows: Int) -> Int {
  opaque

  require 0 <= rows <= side
  claim if @row_starts[0] <= span < @row_starts[rows] {
    0 <= result < rows and @row_starts[result] <= span < @row_starts[result + 1]
  }

  if rows == 0 or @row_starts[rows - 1] <= span { rows - 1 } else { @lane_of_span(span, rows - 1) }
}

pub spec fn Band.stored_size(self) -> Int {
  if @spans.is_empty() { 0 } else { @spans[@spans.size - 1].stored_end() }
}

// The index at which a span's values start, or would if it were added.
pub spec fn Band.span_offset(self, span: Int) -> Int {
  if 0 <= span < @spans.size { @spans[span].at } else { @stored_size() }
}

// The same for a row.
pub spec fn Band.row_at(self, lane: Int) -> Int {
  opaque

  if 0 <= lane <= side { @span_offset(@row_starts[lane]) } else { 0 }
}

pub spec fn Band.row_size(self, lane: Int) -> Int { @row_at(lane + 1) - @row_at(lane) }

// Whether a row has been started, and no more.
pub spec fn Band.is_fresh_row(self, lane: Int) -> Bool {
  @is_empty_row(lane)
    and every column: Int { @stored_index(lane, column) == -1 and not @has(lane, column) }
}

// Whether a row stores a span's cells where the span says, and then has a gap.
pub spec fn Band.stores(self, lane: Int, span: Span) -> Bool {
  0 <= span.at < span.stored_end() <= @stored_size()
    and (every column in span.start..span.end {
      @stored_index(lane, column) == span.at + (column - span.start)
        and @has(lane, column) == has_mark(@marks, span.at + (column - span.start))
    })
    and @stores_nothing(lane, span.end, span.end + side)
}

pub spec fn Band.stores_nothing(self, lane: Int, left: Int, right: Int) -> Bool {
  every column in left..right { @stored_index(lane, column) == -1 }
}

// Whether a window tells the truth about a row's cells, from the column `left` on.
pub spec fn Window.shows(self, band: Band, lane: Int, left: Int) -> Bool {
  every x in 0..side {
    has_lane(@present, x) == band.has(lane, left + x)
      and has_lane(@stored, x) == (band.stored_index(lane, left + x) >= 0)
      and (not has_lane(@stored, x) or band.stored_index(lane, left + x) == @at + x)
  }
}

// Whether a band stores its part of a rectangle row by row, and nothing else.
pub spec fn Band.is_rectangle(
  self,
  number: Int,
  top: Int,
  bottom: Int,
  left: Int,
  right: Int,
) -> Bool {
  opaque

  (first, end) = (max(top, number * side), min(bottom, (number + 1) * side))
  @stored_size() == max(end - first, 0) * (right - left) and every lane in 0..side {
    every column: Int {
      row = number * side + lane
      @stored_index(lane, column)
        == if top <= row < bottom and left <= column < right {
          (row - first) * (right - left) + column - left
        } else {
          -1
        }
    }
  }
}

// Whether band n's values are those of the wanted cells, with a zero for each that's absent.
pub spec fn Band.is_filled<T: Plain + Addable>(
  self,
  values: [T],
  n: Int,
  wanted: fn(Int, Int) -> T?,
) -> Bool {
  values.size == @stored_size() and every lane in 0..side {
    every column: Int {
      at = @stored_index(lane, column)
      at < 0 or (at < values.size and identical(values[at], wanted(column, n * side + lane) else 0))
    }
  }
}

// The same for a list that has just the first of those values.
pub spec fn Band.is_filled_so_far<T: Plain + Addable>(
  self,
  values: [T],
  n: Int,
  wanted: fn(Int, Int) -> T?,
) -> Bool {
  every i in 0..values.size {
    identical(values[i], wanted(@column_at(i), n * side + @lane_at(i)) else 0)
  }
}

// The column of the last cell that was added.
spec fn Band.last_column(self) -> Int {
  if @spans.is_empty() { 0 } else { @spans[@spans.size - 1].end - 1 }
}

// Whether a new span could start at a column of the row that's being built.
pub spec fn Band.has_gap_before(self, lane: Int, start: Int) -> Bool {
  (@is_empty_row(lane) or @last_column() + side < start) and every column: Int {
    if @has(lane, column) { column < start }
  }
}

pub spec fn Band.is_valid(self) -> Bool { @is_built(side) and @cell_count == mark_count(@marks) }

// Whether a band is as it should be once its first rows have been started.
pub spec fn Band.is_built(self, rows: Int) -> Bool {
  opaque

  0 <= rows <= side
    and @row_starts[0] == 0
    and @row_starts[rows] == @spans.size
    and (every y in 0..=rows {
      every x in 0..y { @row_starts[x] <= @row_starts[y] }
    })
    and (every y in rows + 1..=side { @row_starts[y] == 0 })
    and is_packed(@spans)
    and (every lane in 0..rows {
      are_spans_apart(@spans, @row_starts[lane], @row_starts[lane + 1])
    })
    and (every span in @spans { marks_a_span(@marks, span.at, span.stored_end()) })
    and @marks.size == (if @spans.is_empty() { 0 } else { (@stored_size() - 1) / side + 2 })
    and (every i in @stored_size()..@marks.size * side { not has_mark(@marks, i) })
}

// Whether the spans' values are stored one after another, from index 0.
spec fn is_packed(spans: [Span]) -> Bool {
  opaque

  (every span in spans { span.start < span.end })
    and (spans.is_empty() or spans[0].at == 0)
    and every t in 1..spans.size { spans[t].at == spans[t - 1].stored_end() }
}

// Whether some of the spans are in order, with at least a word's worth of cells between each two.
spec fn are_spans_apart(spans: [Span], first: Int, end: Int) -> Bool {
  opaque

  0 <= first and end <= spans.size and every t in first..end {
    every s in first..t { spans[s].end + side <= spans[t].start }
  }
}

// Whether the first rows are stored just as they were in an earlier band.
pub spec fn Band.keeps_rows(self, earlier: Band, rows: Int) -> Bool {
  (every y in 0..=rows { @row_at(y) == earlier.row_at(y) })
    and (every y in 0..rows {
      every column: Int { @stored_index(y, column) == earlier.stored_index(y, column) }
    })
    and (every y in 0..rows {
      every column: Int { @has(y, column) == earlier.has(y, column) }
    })
}
