// Lists a map's cells with their values, in the order in which they're stored.
import parallel
import ./band {
  Band, index_is_used, indexes_in_order, span_bounds, row_bounds, row_values, index_is_unique,
  span_indexes,
}
import ./hex { Hex, Orientation, cell_stored_at }
import ./marks {
  all_marked, each_lane, has_mark, marked, marked_at, marks_at, more_marked, none_marked, side,
}
import ./rows { Rows }
import ./shape { end_rows }

// The stored row and column of a cell.
spec fn line_of(orientation: Orientation, cell: Hex) -> Int {
  if orientation == :flat_top { cell.q } else { cell.r }
}

spec fn place_of(orientation: Orientation, cell: Hex) -> Int {
  if orientation == :flat_top { cell.r } else { cell.q }
}

// Whether some entries go line by line, and along each line, with no cell twice.
pub spec fn are_in_order<T: Plain>(entries: [(Hex, T)], orientation: Orientation) -> Bool {
  every k in 1..entries.size { is_before(entries[k - 1].0, entries[k].0, orientation) }
}

// Whether a map lists one cell before another.
pub spec fn is_before(a: Hex, b: Hex, orientation: Orientation) -> Bool {
  line_of(orientation, a) < line_of(orientation, b)
    or (line_of(orientation, a) == line_of(orientation, b)
      and place_of(orientation, a) < place_of(orientation, b))
}

pub spec fn has_entry<T: Plain>(entries: [(Hex, T)], cell: Hex) -> Bool {
  opaque

  any entry in entries { entry.0 == cell }
}

// Whether some entries are just those of the rows top..bottom, in order.
spec fn lists_rows<T: Plain + Addable>(
  entries: [(Hex, T)],
  rows: Rows<T>,
  orientation: Orientation,
  top: Int,
  bottom: Int,
) -> Bool {
  are_in_order(entries, orientation)
    and (every entry in entries {
      row = line_of(orientation, entry.0)
      top <= row < bottom and identical(rows.at(place_of(orientation, entry.0), row), some(entry.1))
    })
    and every cell: Hex {
      row = line_of(orientation, cell)
      if top <= row < bottom and rows.at(place_of(orientation, cell), row) is not none {
        has_entry(entries, cell)
      }
    }
}

pub spec fn lists_all<T: Plain + Addable>(
  entries: [(Hex, T)],
  rows: Rows<T>,
  orientation: Orientation,
) -> Bool {
  lists_rows(
    entries,
    rows,
    orientation,
    rows.shape.row_in(0, 0),
    rows.shape.row_in(rows.shape.bands.size, 0),
  )
}

internal fn list<T: Plain + Addable>(rows: Rows<T>, orientation: Orientation) -> List<(Hex, T)> {
  proved require rows.is_valid()
  claim result.size == rows.shape.cell_count and lists_all(result, rows, orientation)

  bands = rows.shape.bands[..]
  var bounds = List.filled(bands.size + 1, 0)
  for i, band in bands {
    invariant bounds.size == bands.size + 1
      and bounds[0] == 0
      and bounds[i] == bands[..i].sum(each => each.cell_count)
    invariant every k in 0..i { bounds[k + 1] == bounds[k] + bands[k].cell_count }

    bounds[i + 1] = bounds[i] + band.cell_count
  }

  // The list starts as blanks, so that each core can write its own part.
  blank: (Hex, T) = (Hex { q: 0, r: 0 }, 0)
  var entries = List.filled(rows.shape.cell_count, blank)
  proof end_rows(rows.shape)

  // allow(slow-guard): It checks one bound for each band.
  parallel.parts(edit entries, bounds, (index, edit part) => {
    invariant entries.size == rows.shape.cell_count
    invariant every n in 0..min(index, bands.size) {
      0 <= bounds[n] <= bounds[n + 1] <= bounds[min(index, bands.size)] <= entries.size
        and lists_band(entries[bounds[n]..bounds[n + 1]], rows, orientation, n)
    }

    list_band(rows, orientation, index, edit part)
  })

  proof joined_bands(entries, bounds, rows, orientation, bands.size)
  entries
}

spec fn lists_band<T: Plain + Addable>(
  entries: [(Hex, T)],
  rows: Rows<T>,
  orientation: Orientation,
  n: Int,
) -> Bool {
  opaque

  lists_rows(entries, rows, orientation, rows.shape.row_in(n, 0), rows.shape.row_in(n + 1, 0))
}

proof fn joined_bands<T: Plain + Addable>(
  entries: [(Hex, T)],
  bounds: [Int],
  rows: Rows<T>,
  orientation: Orientation,
  count: Int,
) {
  require 0 <= count < bounds.size, bounds[0] == 0, 0 <= bounds[count] <= entries.size
  require every n in 0..count {
    0 <= bounds[n] <= bounds[n + 1] <= entries.size
      and lists_band(entries[bounds[n]..bounds[n + 1]], rows, orientation, n)
  }

  decreases count
  claim lists_rows(
    entries[..bounds[count]],
    rows,
    orientation,
    rows.shape.row_in(0, 0),
    rows.shape.row_in(count, 0),
  )

  if count > 0 {
    (start, end) = (bounds[count - 1], bounds[count])
    prove 0 <= start <= end and lists_band(entries[start..end], rows, orientation, count - 1)
    joined_bands(entries, bounds, rows, orientation, count - 1)
  }
}

// Whether an entry is for the value at an index of a band whose first row is `top`.
spec fn is_entry<T: Plain>(
  entry: (Hex, T),
  orientation: Orientation,
  band: Band,
  values: [T],
  top: Int,
  index: Int,
) -> Bool {
  line_of(orientation, entry.0) == top + band.lane_at(index)
    and place_of(orientation, entry.0) == band.column_at(index)
    and identical(values.get(index), some(entry.1))
}

// Whether the first `count` entries are for the marked values before an index.
spec fn lists_marked<T: Plain>(
  entries: [(Hex, T)],
  count: Int,
  orientation: Orientation,
  band: Band,
  values: [T],
  top: Int,
  end: Int,
) -> Bool {
  count == marked(band.marks, end).size
    and count <= entries.size
    and every k, index in marked(band.marks, end) {
      is_entry(entries[k], orientation, band, values, top, index)
    }
}

fn list_band<T: Plain + Addable>(
  rows: Rows<T>,
  orientation: Orientation,
  n: Int,
  edit entries: [(Hex, T)],
) {
  proved require rows.is_valid(),
    0 <= n < rows.shape.bands.size,
    entries.size == rows.shape.bands[n].cell_count
  claim lists_band(entries, rows, orientation, n)

  (band, top, values) = (rows.shape.bands[n], rows.shape.first_row(n), rows.values[n])
  var count = 0
  proof row_values(band, 0)
  for lane in 0..side {
    invariant lists_marked(entries, count, orientation, band, values, top, band.row_at(lane))

    proof row_bounds(band, side, lane)
    for k, span in band.row(lane) {
      invariant lists_marked(
        entries,
        count,
        orientation,
        band,
        values,
        top,
        band.span_offset(band.row_starts[lane] + k),
      )

      proof span_indexes(band, lane, band.row_starts[lane] + k)
      proof span_bounds(band, side, band.row_starts[lane] + k)
      for word in 0..span.size().ceil_div(side) {
        invariant lists_marked(
          entries,
          count,
          orientation,
          band,
          values,
          top,
          min(span.at + word * side, span.stored_end()),
        )

        (at, start) = (span.at + word * side, span.start + word * side)
        count = add_entries(
          band,
          values,
          orientation,
          top,
          lane,
          at,
          start,
          min(span.end - start, side),
          count,
          edit entries,
        )
      }
    }
  }

  proof listed_band(entries, rows, orientation, n, count)
}

// Adds the entries for `size` cells of a row, which are stored from `at` on. Returns the new count.
inline fn add_entries<T: Plain>(
  band: Band,
  values: [T],
  orientation: Orientation,
  top: Int,
  lane: Int,
  at: Int,
  start: Int,
  size: Int,
  first: Int,
  edit entries: [(Hex, T)],
) -> Int {
  proved require at >= 0,
    0 < size <= side,
    lists_marked(entries, first, orientation, band, values, top, at)
  proved require every i in at..at + size {
    band.lane_at(i) == lane and band.column_at(i) == start + (i - at)
  }

  claim lists_marked(entries, result, orientation, band, values, top, at + size)

  var count = first
  present = marks_at(band.marks, at, size)
  spec var end = at
  each_lane(present, x => {
    invariant at <= end <= at + min(x, size)
      and lists_marked(entries, count, orientation, band, values, top, end)
    invariant every i in end..at + min(x, size) { not has_mark(band.marks, i) }

    proof none_marked(band.marks, end, at + x)
    proof more_marked(band.marks, at + x)
    entries[count] = (cell_stored_at(orientation, start + x, top + lane), values[at + x])
    count += 1
    spec end = at + x + 1
  })

  proof none_marked(band.marks, end, at + size)
  count
}

proof fn listed_band<T: Plain + Addable>(
  entries: [(Hex, T)],
  rows: Rows<T>,
  orientation: Orientation,
  n: Int,
  count: Int,
) {
  require rows.is_valid(),
    0 <= n < rows.shape.bands.size,
    entries.size == rows.shape.bands[n].cell_count

  spec band = rows.shape.bands[n]
  spec top = rows.shape.row_in(n, 0)
  spec indexes = marked(band.marks, band.stored_size())

  require lists_marked(entries, count, orientation, band, rows.values[n], top, band.stored_size())

  claim lists_band(entries, rows, orientation, n)

  none_marked(band.marks, band.stored_size(), band.marks.size * side)
  all_marked(band.marks, band.marks.size)
  prove every k in 1..entries.size { is_before(entries[k - 1].0, entries[k].0, orientation) } by {
    indexes_in_order(band, indexes[k - 1], indexes[k])
  }

  prove every k, entry in entries {
    row = line_of(orientation, entry.0)
    top <= row < top + side
      and identical(rows.at(place_of(orientation, entry.0), row), some(entry.1))
  } by {
    index_is_used(band, indexes[k])
  }

  prove every cell: Hex {
    row = line_of(orientation, cell)
    if top <= row < top + side and rows.at(place_of(orientation, cell), row) is not none {
      has_entry(entries, cell)
    }
  } by {
    (column, lane) = (place_of(orientation, cell), line_of(orientation, cell) - top)
    index_is_unique(band, lane, column)
    marked_at(band.marks, band.stored_index(lane, column), band.stored_size())
  }
}
