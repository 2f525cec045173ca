// Moves values from rows into columns, for a shape with any outline.
import parallel
import ./shape { Shape, extent }

// Values move in squares of this side, which are transposed in vector registers if they're full.
const block = 8

// Columns are filled this many at a time, so that the ends being written to stay in the cache, and
// a row's cells in them fit in the bits of a u64.
const strip_width = 64

// Lists the values column by column, from the first column or else from the last. `from` has to
// store each of its rows in one piece, and `to` has to be from.transposed().
pub fn transposed_values<T: Plain + Addable>(
  from: Shape,
  values: [T],
  to: Shape,
  is_last_first: Bool = false,
) -> List<T> {
  // The columns in the order that they're stored, and where each one starts.
  var starts = List.filled(to.height() + 1, 0)
  for i in 0..to.height() {
    column = if is_last_first { to.bottom() - 1 - i } else { to.top + i }
    starts[i + 1] = starts[i] + to.row(column).sum(run => run.size())
  }

  strips = to.height().ceil_div(strip_width)
  bounds = List.filled_by(strips + 1, strip => starts[min(strip * strip_width, to.height())])
  var moved = List<T>.filled(values.size, 0)

  // allow(slow-guard): It checks one bound for every 64 columns.
  parallel.parts(edit moved, bounds, (strip, edit part) => {
    first = strip * strip_width
    width = min(strip_width, to.height() - first)
    left = if is_last_first { to.bottom() - first - width } else { to.top + first }
    var cursors = [0; strip_width]
    for i in 0..width {
      cursors[if is_last_first { width - 1 - i } else { i }] = starts[first + i] - starts[first]
    }

    (top, bottom) = extent(to.rows(left, left + width))
    for row in top..bottom by block {
      move_band(values, band_at(from, row, left, left + width), edit part, edit cursors)
    }
  })

  moved
}

// The cells that a block's worth of rows have in a strip. For each row, there's a bit for each
// column that's present, and the index of the first value.
data Band { present: [u64; block], starts: [Int; block] }

fn band_at(from: Shape, top: Int, left: Int, right: Int) -> Band {
  var band = Band { present: [0; block], starts: [0; block] }
  for y in 0..block {
    for i, run in from.row_from(top + y, left) {
      if run.start >= right { break }
      (start, end) = (max(run.start, left), min(run.end, right))
      if i == 0 { band.starts[y] = run.at + (start - run.start) }
      band.present[y] |= (u64.max_value() >> (64 - (end - start))) << (start - left)
    }
  }

  band
}

// Adds a band's values to the ends of their columns. A cursor is where a column's next value goes.
simd fn move_band<T: Plain + Addable>(
  values: [T],
  band: Band,
  edit moved: [T],
  edit cursors: [Int; strip_width],
) {
  var next = band.starts, in_every_row = u64.max_value()
  for y in 0..block { in_every_row &= band.present[y] }

  for left in 0..strip_width by block {
    if u8.wrap(in_every_row >> left) == 0xff {
      var square: [[T; block]; block] = [[0; block]; block]
      for y in 0..block {
        line = values[next[y]..][..block]
        for x in 0..block { square[y][x] = line[x] }
        next[y] += block
      }

      for x in 0..block {
        edit line = moved[cursors[left + x]..][..block]
        for y in 0..block { line[y] = square[y][x] }
        cursors[left + x] += block
      }
    } else {
      for y in 0..block {
        var remaining = u8.wrap(band.present[y] >> left)
        while remaining != 0 {
          decreases remaining

          column = left + remaining.trailing_zeros()
          moved[cursors[column]] = values[next[y]]
          cursors[column] += 1
          next[y] += 1
          remaining &= remaining - 1
        }
      }
    }
  }
}
