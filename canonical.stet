// There's only one way to store each set of cells and values. So == can compare maps as they're
// stored, however they were made. This file is only here for its proofs.
import ./band { Band, in_span, index_is_used, locate, span_bounds, span_cells, spans_in_order }
import ./marks { has_mark, is_gap, same_marks, side }
import ./rows { Rows, cell_of }
import ./shape { Shape, end_rows, in_band }

spec fn have_same_cells(a: Band, b: Band) -> Bool {
  a.is_valid() and b.is_valid() and every lane in 0..side {
    every column: Int { a.has(lane, column) == b.has(lane, column) }
  }
}

// A span can't go on past the end of one that it overlaps, since that's followed by a gap.
proof fn ends_no_later(a: Band, b: Band, lane: Int, s: Int, t: Int) {
  require have_same_cells(a, b), a.is_in_row(s, lane), b.is_in_row(t, lane)
  require a.spans[s].start < b.spans[t].end
  claim a.spans[s].end <= b.spans[t].end

  (span, end) = (a.spans[s], b.spans[t].end)
  span_cells(a, lane, s)
  span_cells(b, lane, t)
  if end < span.end {
    gap = span.at + (end - span.start)

    prove is_gap(a.marks, gap)
  }
}

// Each span of one band is a span of the other.
proof fn same_span(a: Band, b: Band, lane: Int, s: Int) {
  require have_same_cells(a, b), a.is_in_row(s, lane)

  spec t = b.span_at(lane, a.spans[s].start)

  claim b.is_in_row(t, lane)
    and b.spans[t].start == a.spans[s].start
    and b.spans[t].end == a.spans[s].end

  span_cells(a, lane, s)
  prove a.has(lane, a.spans[s].start)
  locate(b, side, lane, a.spans[s].start)

  // Neither ends later than the other.
  ends_no_later(a, b, lane, s, t)
  ends_no_later(b, a, lane, t, s)

  span_cells(b, lane, t)
  locate(a, side, lane, b.spans[t].start)
  earlier = a.span_at(lane, b.spans[t].start)
  ends_no_later(b, a, lane, t, earlier)
}

spec fn start_alike(a: Band, b: Band, count: Int) -> Bool {
  count <= a.spans.size and count <= b.spans.size and every s in 0..count {
    a.spans[s].start == b.spans[s].start and a.spans[s].end == b.spans[s].end
  }
}

// If the spans before it match, so does a row's next one.
proof fn same_next_span(a: Band, b: Band, lane: Int, s: Int) {
  require have_same_cells(a, b), a.is_in_row(s, lane), start_alike(a, b, s)
  require a.row_starts[lane] == b.row_starts[lane]
  claim b.is_in_row(s, lane) and start_alike(a, b, s + 1)

  t = b.span_at(lane, a.spans[s].start)
  if t < s { spans_in_order(a, side, lane, s, t) }
  if t > s {
    same_span(b, a, lane, s)
    u = a.span_at(lane, b.spans[s].start)
    spans_in_order(b, side, lane, s, t)
    if u < s { spans_in_order(b, side, lane, s, u) }
  }
}

proof fn same_row(a: Band, b: Band, lane: Int, s: Int) {
  require have_same_cells(a, b), 0 <= lane < side, a.row_starts[lane] == b.row_starts[lane]
  require a.row_starts[lane] <= s <= min(a.row_starts[lane + 1], b.row_starts[lane + 1]),
    start_alike(a, b, s)
  decreases a.row_starts[lane + 1] - s
  claim a.row_starts[lane + 1] == b.row_starts[lane + 1]
    and start_alike(a, b, a.row_starts[lane + 1])

  if s < b.row_starts[lane + 1] { same_next_span(b, a, lane, s) }
  if s < a.row_starts[lane + 1] {
    same_next_span(a, b, lane, s)
    same_row(a, b, lane, s + 1)
  }
}

proof fn same_first_rows(a: Band, b: Band, rows: Int) {
  require have_same_cells(a, b), 0 <= rows <= side
  claim every y in 0..=rows { a.row_starts[y] == b.row_starts[y] }
  claim start_alike(a, b, a.row_starts[rows])

  if rows > 0 {
    same_first_rows(a, b, rows - 1)
    same_row(a, b, rows - 1, a.row_starts[rows - 1])
  }
}

proof fn same_offsets(a: Band, b: Band, count: Int) {
  require a.is_valid(), b.is_valid(), start_alike(a, b, a.spans.size), 0 <= count <= a.spans.size
  claim every s in 0..=count { a.span_offset(s) == b.span_offset(s) }

  if count > 0 {
    same_offsets(a, b, count - 1)
    span_bounds(a, side, count - 1)
  }
}

proof fn same_band(a: Band, b: Band) {
  require have_same_cells(a, b)
  claim identical(a, b)

  same_first_rows(a, b, side)
  same_offsets(a, b, a.spans.size)

  prove every i in 0..a.stored_size() { has_mark(a.marks, i) == has_mark(b.marks, i) } by {
    index_is_used(a, i)
    (lane, column) = (a.lane_at(i), a.column_at(i))
    in_span(b, side, lane, a.span_at(lane, column), column)
  }

  same_marks(a.marks, b.marks)
}

proof fn same_shape(a: Shape, b: Shape) {
  require a.is_valid(),
    b.is_valid(),
    every row: Int {
      every column: Int { a.has(column, row) == b.has(column, row) }
    }

  claim identical(a, b)

  end_rows(a)
  end_rows(b)
  prove every i in 0..a.bands.size { identical(a.bands[i], b.bands[i]) } by {
    prove every lane in 0..side {
      every column: Int { a.bands[i].has(lane, column) == b.bands[i].has(lane, column) }
    } by {
      in_band(a, column, a.row_in(i, lane))
      in_band(b, column, a.row_in(i, lane))
    }

    same_band(a.bands[i], b.bands[i])
  }
}

pub proof fn same_rows<T: Plain + Addable>(a: Rows<T>, b: Rows<T>) {
  require a.is_valid(), b.is_valid()
  require every row: Int {
    every column: Int { identical(a.at(column, row), b.at(column, row)) }
  }

  claim identical(a, b)

  same_shape(a.shape, b.shape)
  prove every n in 0..a.values.size { identical(a.values[n], b.values[n]) } by {
    band = a.shape.bands[n]
    prove every i in 0..band.stored_size() { identical(a.values[n][i], b.values[n][i]) } by {
      index_is_used(band, i)
      (column, row) = (band.column_at(i), a.shape.row_in(n, band.lane_at(i)))
      cell_of(a, column, row)
      cell_of(b, column, row)
    }
  }
}
