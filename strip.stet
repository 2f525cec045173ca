// The part of a grid that holds one band of a map's rows.
import ./band { Band, span_cells }
import ./marks {
  Lane, Word, copy_marks, each_lane, has_lane, has_mark, is_marked, lane_of, marks_at, other_lanes,
  side,
}
import ./rows { Rows, cell_of, is_listed, with_room }
import ./shape { Shape, has_rows, in_band }
import ./slide { Slide }
import ./transpose { Transpose }

// The slots left..right of the rows top..bottom.
pub data Frame { left: Int, right: Int, top: Int, bottom: Int }

fn Frame.width(self) -> Int { @right - @left }

fn Frame.size(self) -> Int { (@bottom - @top) * @width() }

fn Frame.index_of(self, column: Int, row: Int) -> Int {
  claim result == @row_at(row) + (column - @left)

  (row - @top) * @width() + (column - @left)
}

// The index of a row's first slot.
spec fn Frame.row_at(self, row: Int) -> Int {
  opaque

  (row - @top) * (@right - @left)
}

proof fn rows_in_order(frame: Frame, row: Int) {
  require frame.left <= frame.right, frame.top <= row < frame.bottom
  claim frame.row_at(row + 1) == frame.row_at(row) + (frame.right - frame.left)
  claim 0 <= frame.row_at(row)
    and frame.row_at(row + 1) <= (frame.bottom - frame.top) * (frame.right - frame.left)
  claim every y in frame.top..row {
    0 <= frame.row_at(y) and frame.row_at(y) + (frame.right - frame.left) <= frame.row_at(row)
  }
}

// Whether a frame is within one of a shape's bands, and has a slot for all that the band stores.
pub spec fn Frame.holds(self, shape: Shape, index: Int, slide: Slide) -> Bool {
  @left <= @right
    and shape.row_in(index, 0) <= @top <= @bottom <= shape.row_in(index, side)
    and every row in shape.row_in(index, 0)..shape.row_in(index, side) {
      every column: Int {
        if shape.slot(column, row) >= 0 {
          @top <= row < @bottom and @left <= column + slide.distance(row) < @right
        }
      }
    }
}

// A band's rows, without the columns at each side that are absent in all of them. A list of
// optionals can't be filled by vector instructions, so there's a bit for each slot, and the value
// in an absent one is a zero that means nothing.
pub data Strip<T: Plain + Addable> { frame: Frame, values: List<T>, marks: List<Word> }

pub spec fn Strip.at(self, column: Int, row: Int) -> T? {
  opaque

  index = @frame.row_at(row) + (column - @frame.left)
  if @frame.left <= column < @frame.right and has_mark(@marks, index) {
    @values.get(index)
  } else {
    none
  }
}

pub spec fn Strip.is_blank(self) -> Bool { @values.is_empty() and @marks.is_empty() }

// Whether just a shape's cells are marked.
pub spec fn Strip.is_marked_as(self, shape: Shape, slide: Slide) -> Bool {
  are_marked(@frame, @marks, shape, slide, @frame.bottom)
}

spec fn are_marked(frame: Frame, marks: [Word], shape: Shape, slide: Slide, bottom: Int) -> Bool {
  every row in frame.top..bottom {
    every column in frame.left..frame.right {
      has_mark(marks, frame.row_at(row) + (column - frame.left))
        == shape.has(column - slide.distance(row), row)
    }
  }
}

// Whether each of the wanted cells has its value.
pub spec fn Strip.has_values(self, wanted: fn(Int, Int) -> T?) -> Bool {
  are_written(@frame, @values, wanted, @frame.bottom)
}

spec fn are_written<T: Plain>(
  frame: Frame,
  values: [T],
  wanted: fn(Int, Int) -> T?,
  bottom: Int,
) -> Bool {
  every row in frame.top..bottom {
    every column in frame.left..frame.right {
      wanted(column, row) is none
        or identical(values.get(frame.row_at(row) + (column - frame.left)), wanted(column, row))
    }
  }
}

// An empty strip with room for one of a shape's bands, in a grid that starts at `left` and `top`.
internal fn Strip.around(shape: Shape, index: Int, slide: Slide, left: Int, top: Int) -> Strip<T> {
  proved require shape.is_valid(), 0 <= index < shape.bands.size, top <= shape.top
  claim result.is_blank() and result.frame.holds(shape, index, slide)
  claim result.frame.top == max(shape.row_in(index, 0), top)
  claim result.frame.bottom == min(shape.row_in(index, side), shape.bottom)

  proof has_rows(shape)
  first = shape.first_row(index)
  (start, end) = shape.columns(first, first + side, slide) else (left, left)
  frame = Frame {
    left: start,
    right: end,
    top: max(first, top),
    bottom: min(first + side, shape.bottom),
  }

  size = frame.size()
  Strip { frame, values: with_room<T>(size), marks: with_room<Word>(size / side + 2) }
}

pub inline fn Strip.get(self, column: Int, row: Int) -> T? {
  claim identical(result, @at(column, row))

  if not (@frame.left <= column < @frame.right) { return none }
  index = @frame.index_of(column, row)

  // Loading the value first spares a branch, which holes would make hard to predict.
  value = @values[index]
  if is_marked(@marks, index) { value } else { none }
}

// Writes a row's present cells over a list of nones.
internal fn Strip.list(self, row: Int, edit cells: [T?]) {
  proved require cells.size == @frame.right - @frame.left
  claim every x, cell in cells { is_listed(cell, (old cells)[x], @at(@frame.left + x, row)) }

  first = @frame.index_of(@frame.left, row)
  values = @values[first..][..cells.size]
  for word in 0..cells.size.ceil_div(side) {
    invariant every x, cell in cells {
      is_listed(
        cell,
        (old cells)[x],
        if x < word * side and has_mark(@marks, first + x) { some(values[x]) } else { none },
      )
    }

    (at, count) = (word * side, min(cells.size - word * side, side))
    list_word(values[at..][..count], marks_at(@marks, first + at, count), edit cells[at..][..count])
  }
}

inline fn list_word<T: Plain>(values: [T], present: Word, edit cells: [T?]) {
  proved require values.size == cells.size <= side
  claim every x, cell in cells {
    is_listed(cell, (old cells)[x], if has_lane(present, x) { some(values[x]) } else { none })
  }

  if present.count_ones() > side / 2 and cells.size == side {
    for x in 0..side { cells[x] = values[x] }
    proof other_lanes(present)
    each_lane(~present, x => {
      invariant every k, cell in cells {
        identical(cell, if k >= x or has_lane(present, k) { some(values[k]) } else { none })
      }

      cells[x] = none
    })
  } else {
    each_lane(present, x => {
      invariant every k, cell in cells {
        identical(
          cell,
          if k < x and has_lane(present, k) { some(values[k]) } else { (old cells)[k] },
        )
      }

      cells[x] = values[x]
    })
  }
}

// Marks the cells of one of a shape's bands.
internal fn Strip.mark(edit self, shape: Shape, index: Int, slide: Slide) {
  proved require shape.is_valid(), @frame.holds(shape, index, slide), @marks.is_empty()
  claim @is_marked_as(shape, slide)
    and identical(@frame, old @frame)
    and identical(@values, old @values)

  (frame, band) = (@frame, shape.bands[index])
  @marks.grow_by(frame.size() / side + 2, 0)
  for row in frame.top..frame.bottom {
    invariant are_marked(frame, @marks, shape, slide, row)
    invariant every i in frame.row_at(row)..@marks.size * side { not has_mark(@marks, i) }

    proof rows_in_order(frame, row)
    origin = frame.index_of(slide.of_row(row), row)
    prove every i in 0..@marks.size * side {
      if band.slot(lane_of(row), i - origin) >= 0 { frame.row_at(row) <= i < frame.row_at(row + 1) }
    } by {
      in_band(shape, i - origin, row)
    }

    mark_row(band, lane_of(row), origin, edit @marks)
  }
}

// Marks the cells of a band's row. Its column 0 is at the bit `origin`.
inline fn mark_row(band: Band, lane: Lane, origin: Int, edit marks: [Word]) {
  proved require band.is_valid()
  proved require every i in 0..marks.size * side {
    if band.slot(lane, i - origin) >= 0 { not has_mark(marks, i) }
  }

  claim every i in 0..marks.size * side {
    has_mark(marks, i) == (has_mark(old marks, i) or band.has(lane, i - origin))
  }

  spec first = band.row_starts[lane]
  prove every i in 0..marks.size * side {
    if band.has(lane, i - origin) { band.span_at(lane, i - origin) >= 0 }
  }

  for k, span in band.row(lane) {
    invariant every i in 0..marks.size * side {
      has_mark(marks, i)
        == (has_mark(old marks, i)
          or (band.span_at(lane, i - origin) < first + k and band.has(lane, i - origin)))
    }

    proof span_cells(band, lane, first + k)
    copy_marks(band.marks, span.at, edit marks, origin + span.start, span.size())
  }
}

// Copies the values of one band of rows.
internal fn Strip.copy_rows(edit self, rows: Rows<T>, index: Int, slide: Slide) {
  proved require rows.is_valid(), @frame.holds(rows.shape, index, slide), @values.is_empty()
  claim @has_values((column, row) => rows.at(column - slide.distance(row), row))
  claim identical(@frame, old @frame) and identical(@marks, old @marks)

  (frame, band, values) = (@frame, rows.shape.bands[index], rows.values[index])
  @values.grow_by(frame.size(), 0)
  for row in frame.top..frame.bottom {
    proof rows_in_order(frame, row)
    origin = frame.index_of(slide.of_row(row), row)
    prove every i in 0..@values.size {
      if band.slot(lane_of(row), i - origin) >= 0 { frame.row_at(row) <= i }
    } by {
      in_band(rows.shape, i - origin, row)
    }

    copy_row(band, lane_of(row), values, origin, edit @values)
    prove every column in frame.left..frame.right {
      wanted = rows.at(column - slide.distance(row), row)
      wanted is none or identical(@values.get(frame.row_at(row) + (column - frame.left)), wanted)
    } by {
      cell_of(rows, column - slide.distance(row), row)
    }
  }
}

// Copies the values of a band's row. Its column 0 is at the index `origin`.
inline fn copy_row<T: Plain>(band: Band, lane: Lane, values: [T], origin: Int, edit slots: [T]) {
  proved require band.is_valid()
  claim every i in 0..slots.size {
    slot = band.slot(lane, i - origin)
    identical(some(slots[i]), if slot >= 0 { values.get(slot) } else { some((old slots)[i]) })
  }

  spec first = band.row_starts[lane]

  for k, span in band.row(lane) {
    invariant every i in 0..slots.size {
      is_copied = 0 <= band.span_at(lane, i - origin) < first + k
      identical(
        some(slots[i]),
        if is_copied { values.get(band.slot(lane, i - origin)) } else { some((old slots)[i]) },
      )
    }

    proof span_cells(band, lane, first + k)
    shift_row(values[span.at..][..span.size()], edit slots[origin + span.start..][..span.size()])
  }
}

// Moves a span of values to its shifted place.
simd fn shift_row<T: Plain>(span: [T], edit slots: [T]) {
  require slots.size == span.size
  claim identical(slots, span)

  for i in 0..span.size { slots[i] = span[i] }
}

// Copies the values that a transpose puts in band n.
internal fn Strip.copy_columns(edit self, columns: Rows<T>, plan: Transpose, n: Int) {
  proved require columns.is_valid(), plan.is_for(columns.shape), @values.is_empty()
  proved require @frame.left <= @frame.right,
    n * side <= @frame.top <= @frame.bottom <= (n + 1) * side
  proved require every y in n * side..(n + 1) * side {
    every x: Int {
      if plan.has(columns.shape, x, y) {
        @frame.top <= y < @frame.bottom and @frame.left <= x < @frame.right
      }
    }
  }

  claim @has_values((x, y) => plan.at(columns.shape, columns.values, x, y))
  claim identical(@frame, old @frame) and identical(@marks, old @marks)

  frame = @frame
  @values.grow_by(frame.size(), 0)
  if frame.left == frame.right { return }
  target = Band.rectangle(n, frame.top, frame.bottom, frame.left, frame.right)
  proof unfold target.is_rectangle(n, frame.top, frame.bottom, frame.left, frame.right)
  plan.fill_band(columns.shape, columns.values, n, target, edit @values)
}
