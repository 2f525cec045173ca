// Lemmas about bands.
part of band

proof fn packed_spans(spans: [Span], s: Int, t: Int) {
  require is_packed(spans), 0 <= s <= t < spans.size
  decreases t
  claim 0 <= spans[t].at and spans[t].start < spans[t].end
  claim s == t or spans[s].stored_end() <= spans[t].at

  if t > 0 { packed_spans(spans, min(s, t - 1), t - 1) }
}

// Where a row's spans are, in the band's spans and in its values.
pub proof fn row_bounds(band: Band, rows: Int, lane: Int) {
  require band.is_built(rows), 0 <= lane < rows
  claim rows <= side
  claim 0 <= band.row_starts[lane] <= band.row_starts[lane + 1] <= band.spans.size
  claim band.row_at(lane) == band.span_offset(band.row_starts[lane])
  claim band.row_at(lane + 1) == band.span_offset(band.row_starts[lane + 1])
}

pub proof fn span_bounds(band: Band, rows: Int, s: Int) {
  require band.is_built(rows), 0 <= s < band.spans.size
  claim 0 <= band.spans[s].at < band.spans[s].stored_end() <= band.stored_size()
  claim band.spans[s].stored_end() == band.span_offset(s + 1)
  claim marks_a_span(band.marks, band.spans[s].at, band.spans[s].stored_end())
}

pub proof fn spans_in_order(band: Band, rows: Int, lane: Int, s: Int, t: Int) {
  require band.is_built(rows), lane < rows, band.is_in_row(s, lane), band.is_in_row(t, lane)
  claim band.spans[s].start < band.spans[s].end and band.spans[t].start < band.spans[t].end
  claim if s < t { band.spans[s].end + side <= band.spans[t].start }
  claim if t < s { band.spans[t].end + side <= band.spans[s].start }

  unfold are_spans_apart(band.spans, band.row_starts[lane], band.row_starts[lane + 1])
}

// A cell is stored by whichever of its row's spans holds it.
pub proof fn in_span(band: Band, rows: Int, lane: Int, s: Int, column: Int) {
  require band.is_built(rows), lane < rows, band.is_in_row(s, lane), band.spans[s].holds(column)
  claim band.span_at(lane, column) == s
  claim band.stored_index(lane, column) == band.spans[s].at + (column - band.spans[s].start)
  claim band.has(lane, column) == has_mark(band.marks, band.stored_index(lane, column))
  claim 0 <= band.stored_index(lane, column) < band.stored_size()
}

// All that there is to know of one cell, stored or not.
pub proof fn locate(band: Band, rows: Int, lane: Int, column: Int) {
  require band.is_built(rows), lane < rows
  claim band.has(lane, column) == has_mark(band.marks, band.stored_index(lane, column))
  claim if band.span_at(lane, column) < 0 { band.stored_index(lane, column) == -1 }
  claim if band.span_at(lane, column) >= 0 {
    span = band.spans[band.span_at(lane, column)]
    band.stored_index(lane, column) == span.at + (column - span.start)
      and 0 <= band.stored_index(lane, column) < band.stored_size()
  }
}

// All that there is to know of one span.
pub proof fn span_cells(band: Band, lane: Int, s: Int) {
  require band.is_valid(), band.is_in_row(s, lane)

  spec span = band.spans[s]

  claim band.stores(lane, span) and marks_a_span(band.marks, span.at, span.stored_end())
  claim span.stored_end() == band.span_offset(s + 1)
  claim every column in span.start..span.end { band.span_at(lane, column) == s }

  prove every column in span.start..span.end {
    band.stored_index(lane, column) == span.at + (column - span.start)
      and band.has(lane, column) == has_mark(band.marks, span.at + (column - span.start))
  } by {
    in_span(band, side, lane, s, column)
  }

  prove every column in span.end..span.end + side { band.stored_index(lane, column) == -1 }
}

// Between a column and the first span that ends after it, nothing is stored.
proof fn first_span(band: Band, lane: Int, column: Int, s: Int) {
  require band.is_valid(), 0 <= lane < side, band.row_starts[lane] <= s <= band.row_starts[lane + 1]
  require if band.is_in_row(s - 1, lane) { band.spans[s - 1].end <= column }

  spec end = if band.is_in_row(s, lane) { band.spans[s].start } else { Int.max_value() }

  claim if band.is_in_row(s, lane) { band.stores(lane, band.spans[s]) }
  claim every c in column..end { band.stored_index(lane, c) == -1 }
}

proof fn kept_rows(before: Band, rows: Int, after: Band, new_rows: Int, kept: Int) {
  require before.is_built(rows), after.is_built(new_rows), 0 <= kept <= rows <= new_rows <= side
  require before.spans.size <= after.spans.size, after.spans[..before.spans.size] == before.spans
  require every i in 0..before.stored_size() {
    has_mark(after.marks, i) == has_mark(before.marks, i)
  }

  require every y in 0..=kept { after.row_starts[y] == before.row_starts[y] }
  require after.span_offset(before.spans.size) == before.stored_size()
  claim after.keeps_rows(before, kept)

  prove every y in 0..=kept { after.row_at(y) == before.row_at(y) }
}

proof fn started_row(before: Band, after: Band, lane: Int) {
  require before.is_built(lane), 0 <= lane < side
  require after.spans == before.spans, after.marks == before.marks
  require every y in 0..=side {
    after.row_starts[y] == if y == lane + 1 { before.spans.size } else { before.row_starts[y] }
  }

  claim after.is_built(lane + 1) and after.keeps_rows(before, lane) and after.is_empty_row(lane)
  claim after.row_at(lane) == after.stored_size()
  claim every column: Int {
    after.stored_index(lane, column) == -1 and not after.has(lane, column)
  }

  prove are_spans_apart(after.spans, after.spans.size, after.spans.size)
}

// Whether a band is an earlier one with one more span, at the end of the row that's being built.
spec fn Band.has_one_more(self, before: Band, lane: Int) -> Bool {
  0 <= lane < side
    and @spans.size == before.spans.size + 1
    and @spans[..before.spans.size] == before.spans
    and @spans[before.spans.size].at == before.stored_size()
    and (before.is_empty_row(lane) or before.last_column() + side < @spans[before.spans.size].start)
    and (every y in 0..=side {
      @row_starts[y] == if y == lane + 1 { @spans.size } else { before.row_starts[y] }
    })
    and (every i in 0..before.stored_size() { has_mark(@marks, i) == has_mark(before.marks, i) })
    and marks_a_span(@marks, before.stored_size(), @stored_size())
    and @marks.size == (@stored_size() - 1) / side + 2
    and (every i in @stored_size()..@marks.size * side { not has_mark(@marks, i) })
}

proof fn still_built(before: Band, after: Band, lane: Int) {
  require before.is_built(lane + 1), after.has_one_more(before, lane)
  claim after.is_built(lane + 1)

  last = before.spans.size

  prove every s in 0..last {
    marks_a_span(after.marks, after.spans[s].at, after.spans[s].stored_end())
  } by {
    span = before.spans[s]
    marks.copied_span(before.marks, span.at, after.marks, span.at, span.end - span.start)
  }

  prove every y in 0..=lane {
    are_spans_apart(after.spans, after.row_starts[y], after.row_starts[y + 1])
  }
}

proof fn added_span(before: Band, after: Band, lane: Int) {
  require before.is_built(lane + 1), after.has_one_more(before, lane)
  claim after.is_built(lane + 1) and after.keeps_rows(before, lane) and not after.is_empty_row(lane)
  claim every column: Int {
    span = after.spans[before.spans.size]
    if span.holds(column) {
      after.stored_index(lane, column) == span.at + (column - span.start)
        and after.has(lane, column) == has_mark(after.marks, span.at + (column - span.start))
    } else {
      after.stored_index(lane, column) == before.stored_index(lane, column)
        and after.has(lane, column) == before.has(lane, column)
    }
  } by {
    if after.spans[before.spans.size].holds(column) {
      in_span(after, lane + 1, lane, before.spans.size, column)
    }
  }

  still_built(before, after, lane)
  kept_rows(before, lane + 1, after, lane + 1, lane)
}

pub proof fn rows_in_order(band: Band, x: Int, y: Int) {
  require band.is_valid(), 0 <= x <= y <= side
  claim 0 <= band.row_starts[x] <= band.row_starts[y] <= band.spans.size
  claim band.row_starts[0] == 0 and band.row_starts[side] == band.spans.size
}

proof fn shifted_row(before: Band, after: Band, lane: Int, step: Int) {
  require before.is_valid(), 0 <= lane < side, after.spans.size == before.spans.size
  require after.marks == before.marks, after.row_starts == before.row_starts
  require every t in 0..after.spans.size {
    after.spans[t].is_shifted(before.spans[t], if before.is_in_row(t, lane) { step } else { 0 })
  }

  claim after.is_built(side) and after.stored_size() == before.stored_size()
  claim every y in 0..side {
    every column: Int {
      from = if y == lane { column - step } else { column }
      after.stored_index(y, column) == before.stored_index(y, from)
        and after.has(y, column) == before.has(y, from)
    }
  } by {
    from = if y == lane { column - step } else { column }
    if after.span_at(y, column) >= 0 { in_span(before, side, y, after.span_at(y, column), from) }
  }

  prove after.stored_size() == before.stored_size()
}

// No two cells are stored in one place.
pub proof fn index_is_unique(band: Band, lane: Int, column: Int) {
  require band.is_valid(), band.stored_index(lane, column) >= 0
  claim band.stored_index(lane, column) < band.stored_size()
  claim band.lane_at(band.stored_index(lane, column)) == lane
  claim band.column_at(band.stored_index(lane, column)) == column

  (index, s) = (band.stored_index(lane, column), band.span_at(lane, column))
  prove band.span_of(index) == s by {
    packed_spans(band.spans, min(s, band.span_of(index)), max(s, band.span_of(index)))
  }
}

// Each place is used.
pub proof fn index_is_used(band: Band, index: Int) {
  require band.is_valid(), 0 <= index < band.stored_size()
  claim 0 <= band.lane_at(index) < side
  claim band.stored_index(band.lane_at(index), band.column_at(index)) == index
  claim band.has(band.lane_at(index), band.column_at(index)) == has_mark(band.marks, index)
}

pub proof fn offsets_in_order(band: Band, rows: Int, s: Int, t: Int) {
  require band.is_built(rows), 0 <= s <= t <= band.spans.size
  decreases t
  claim 0 == band.span_offset(0) <= band.span_offset(s) <= band.span_offset(t) <= band.stored_size()

  if t > 0 { offsets_in_order(band, rows, min(s, t - 1), t - 1) }
}

// A row's values are stored together, after those of the rows before it.
pub proof fn row_values(band: Band, lane: Int) {
  require band.is_valid(), 0 <= lane < side

  spec first = band.row_starts[lane]
  spec end = band.row_starts[lane + 1]

  claim band.row_at(0) == 0 and band.row_at(side) == band.stored_size()
  claim 0 <= band.row_at(lane) <= band.row_at(lane + 1) <= band.stored_size()
  claim 0 <= first <= end <= band.spans.size
  claim if first == end {
    band.row_size(lane) == 0
  } else {
    band.row_at(lane) == band.spans[first].at
      and band.row_at(lane + 1) == band.spans[end - 1].stored_end()
  }

  claim every column: Int {
    if band.stored_index(lane, column) >= 0 {
      band.row_at(lane) <= band.stored_index(lane, column) < band.row_at(lane + 1)
    }
  } by {
    s = band.span_at(lane, column)
    offsets_in_order(band, side, first, s)
    offsets_in_order(band, side, s + 1, end)
  }

  offsets_in_order(band, side, first, end)
}

// A row's first and last stored cells are present.
pub proof fn row_ends(band: Band, lane: Int) {
  require band.is_valid(), not band.is_empty_row(lane)

  spec first = band.row_starts[lane]
  spec last = band.row_starts[lane + 1] - 1

  claim 0 <= first <= last < band.spans.size
  claim band.has(lane, band.spans[first].start) and band.has(lane, band.spans[last].end - 1)
  claim every column: Int {
    if band.stored_index(lane, column) >= 0 {
      band.spans[first].start <= column < band.spans[last].end
    }
  }

  span_cells(band, lane, last)
}

pub proof fn last_row(band: Band, lane: Int) {
  require band.is_built(lane + 1), lane >= 0
  claim band.row_at(lane + 1) == band.stored_size()
}

// Which cells a span's values belong to.
pub proof fn span_indexes(band: Band, lane: Int, s: Int) {
  require band.is_valid(), band.is_in_row(s, lane)

  spec span = band.spans[s]

  claim span.start < span.end and span.stored_end() == band.span_offset(s + 1)
  claim band.has(lane, span.start) and band.has(lane, span.end - 1)
  claim every i in span.at..span.stored_end() {
    band.lane_at(i) == lane and band.column_at(i) == span.start + (i - span.at)
  } by {
    index_is_unique(band, lane, span.start + (i - span.at))
  }

  span_cells(band, lane, s)
}

// A band is filled if each index has the value that's wanted there.
pub proof fn filled_by_index<T: Plain + Addable>(
  band: Band,
  values: [T],
  n: Int,
  wanted: fn(Int, Int) -> T?,
) {
  require band.is_valid(), values.size == band.stored_size()
  require every i in 0..values.size {
    identical(values[i], wanted(band.column_at(i), n * side + band.lane_at(i)) else 0)
  }

  claim band.is_filled(values, n, wanted)

  prove every lane in 0..side {
    every column: Int {
      at = band.stored_index(lane, column)
      at < 0 or (at < values.size and band.lane_at(at) == lane and band.column_at(at) == column)
    }
  } by {
    index_is_unique(band, lane, column)
  }
}

// `stored_index` is the opposite of lane_at and column_at.
pub proof fn every_index_is_used(band: Band) {
  require band.is_valid()
  claim every i in 0..band.stored_size() {
    0 <= band.lane_at(i) < side and band.stored_index(band.lane_at(i), band.column_at(i)) == i
  } by {
    index_is_used(band, i)
  }
}

// Which cells a window's values belong to.
pub proof fn window_indexes(band: Band, lane: Int, left: Int, window: Window) {
  require band.is_valid(), window.shows(band, lane, left)
  claim every i in window.at..window.at + side {
    if has_lane(window.stored, i - window.at) {
      0 <= i < band.stored_size()
        and band.lane_at(i) == lane
        and band.column_at(i) == left + (i - window.at)
    }
  } by {
    index_is_unique(band, lane, left + (i - window.at))
  }

  claim every i in 0..band.stored_size() {
    if band.lane_at(i) == lane and left <= band.column_at(i) < left + side {
      i - window.at == band.column_at(i) - left
        and has_lane(window.stored, i - window.at)
        and has_lane(window.present, i - window.at) == band.has(lane, band.column_at(i))
    }
  } by {
    index_is_used(band, i)
  }
}

// A hole is only stored between two cells that are present.
pub proof fn stored_between(band: Band, lane: Int, left: Int, right: Int) {
  require band.is_valid(),
    every column: Int {
      if band.has(lane, column) { left <= column < right }
    }

  claim every column: Int {
    if band.stored_index(lane, column) >= 0 { left <= column < right }
  }

  if not band.is_empty_row(lane) { row_ends(band, lane) }
}

// Values are stored in reading order.
pub proof fn indexes_in_order(band: Band, i: Int, j: Int) {
  require band.is_valid(), 0 <= i < j < band.stored_size()
  claim band.lane_at(i) < band.lane_at(j)
    or (band.lane_at(i) == band.lane_at(j) and band.column_at(i) < band.column_at(j))

  (x, y) = (band.lane_at(i), band.lane_at(j))
  index_is_used(band, i)
  index_is_used(band, j)
  locate(band, side, x, band.column_at(i))
  (s, t) = (band.span_at(x, band.column_at(i)), band.span_at(y, band.column_at(j)))
  packed_spans(band.spans, min(s, t), max(s, t))
}
