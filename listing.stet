// Writes a row of cells out as optionals, with none for each that's absent.
import ./band { span_cells }
import ./marks { Word, each_lane, has_lane, has_mark, lane_of, marks_at, other_lanes, side }
import ./rows { Rows, cell_of, is_listed }

// Writes any row's present cells over a list of nones, which starts at the column `left`.
internal fn list_row<T: Plain + Addable>(rows: Rows<T>, left: Int, row: Int, edit cells: [T?]) {
  proved require rows.is_valid()
  claim every x, cell in cells { is_listed(cell, (old cells)[x], rows.at(left + x, row)) }

  if not rows.shape.has_row(row) { return }
  index = rows.shape.band_index(row)
  (band, lane, values) = (rows.shape.bands[index], lane_of(row), rows.values[index])
  prove every x in 0..cells.size {
    identical(
      rows.at(left + x, row),
      if band.has(lane, left + x) { values.get(band.stored_index(lane, left + x)) } else { none },
    ) and (not band.has(lane, left + x) or band.span_at(lane, left + x) >= 0)
  } by {
    cell_of(rows, left + x, row)
  }

  spec first = band.row_starts[lane]
  for k, span in band.row(lane) {
    invariant every x, cell in cells {
      is_listed(
        cell,
        (old cells)[x],
        if band.span_at(lane, left + x) < first + k { rows.at(left + x, row) } else { none },
      )
    }

    proof span_cells(band, lane, first + k)
    list_span(
      values[span.at..][..span.size()],
      band.marks,
      span.at,
      edit cells[span.start - left..][..span.size()],
    )
  }
}

// The span's marks start at the bit `first`.
inline fn list_span<T: Plain>(values: [T], marks: [Word], first: Int, edit cells: [T?]) {
  proved require values.size == cells.size
  claim every x, cell in cells {
    is_listed(cell, (old cells)[x], if has_mark(marks, first + x) { some(values[x]) } else { none })
  }

  for word in 0..cells.size.ceil_div(side) {
    invariant every x, cell in cells {
      is_listed(
        cell,
        (old cells)[x],
        if x < word * side and has_mark(marks, first + x) { some(values[x]) } else { none },
      )
    }

    (at, count) = (word * side, min(cells.size - word * side, side))
    list_word(values[at..][..count], marks_at(marks, first + at, count), edit cells[at..][..count])
  }
}

inline fn list_word<T: Plain>(values: [T], present: Word, edit cells: [T?]) {
  proved require values.size == cells.size <= side
  claim every x, cell in cells {
    is_listed(cell, (old cells)[x], if has_lane(present, x) { some(values[x]) } else { none })
  }

  if present.count_ones() > side / 2 and cells.size == side {
    for x in 0..side { cells[x] = values[x] }
    proof other_lanes(present)
    each_lane(~present, x => {
      invariant every k, cell in cells {
        identical(cell, if k >= x or has_lane(present, k) { some(values[k]) } else { none })
      }

      cells[x] = none
    })
  } else {
    each_lane(present, x => {
      invariant every k, cell in cells {
        identical(
          cell,
          if k < x and has_lane(present, k) { some(values[k]) } else { (old cells)[k] },
        )
      }

      cells[x] = values[x]
    })
  }
}
