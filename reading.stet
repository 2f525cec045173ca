// Reads a rectangle that's listed row by row.
import ./band { Band, Window, filled_by_index, every_index_is_used, stored_between, window_indexes }
import ./marks { Word, each_lane, has_lane, has_mark, side }
import ./rows { Rows, filled_rows }
import ./shape { Shape, band_of, in_band }
import ./squares { Piece, Squares }

// On the way down a rectangle, its cells are prefetched this many rows before they're needed.
const lookahead = 8

// What a rectangle has in a slot. It has nothing beyond its edges.
pub spec fn cell_in<T: Plain>(width: Int, height: Int, cells: [T?], column: Int, row: Int) -> T? {
  opaque

  claim if result is not none { 0 <= column < width and 0 <= row < height }

  index = row * width + column
  if 0 <= column < width and 0 <= row < height and 0 <= index < cells.size {
    cells[index]
  } else {
    none
  }
}

pub spec fn value_in<T: Plain>(width: Int, height: Int, values: [T], column: Int, row: Int) -> T? {
  opaque

  claim if values.size == width * height {
    (result is not none) == (0 <= column < width and 0 <= row < height)
  }

  if 0 <= column < width and 0 <= row < height { values.get(row * width + column) } else { none }
}

// Takes a rectangle in which every cell has a value.
internal fn all_values<T: Plain + Addable>(width: Size, height: Size, values: [T]) -> Rows<T> {
  proved require values.size == width * height, values.size > 0
  claim result.is_valid()
  claim every row: Int {
    every column: Int {
      identical(result.at(column, row), value_in(width, height, values, column, row))
    }
  }

  rectangle = Shape.rectangle(width, height)
  rows = Rows<T>.filled(rectangle, (index, shape, edit list) => {
    add_values(width, height, values, shape.bands[index], band_of(shape.top) + index, edit list)
  })

  proof filled_rows(rows, (column, row) => value_in(width, height, values, column, row))
  rows
}

fn add_values<T: Plain + Addable>(
  width: Size,
  height: Size,
  values: [T],
  band: Band,
  number: Int,
  edit list: List<T>,
) {
  proved require values.size == width * height, values.size > 0, list.is_empty()
  proved require band.is_rectangle(number, 0, height, 0, width)
  claim band.is_filled(list, number, (column, row) => value_in(width, height, values, column, row))

  list.extend(values.chunk_up_to(number, side * width))
}

// Takes the cells of a rectangle that have values.
pub fn by_rows<T: Plain + Addable>(width: Size, height: Size, cells: [T?]) -> Rows<T> {
  claim result.is_valid()
  claim every row: Int {
    every column: Int {
      identical(result.at(column, row), cell_in(width, height, cells, column, row))
    }
  }

  present = Shape.of(0, height, number => band_of_rows(width, height, cells, number))

  rows = Rows<T>.filled(present, (index, shape, edit list) => {
    add_rows(width, height, cells, shape.bands[index], band_of(shape.top) + index, edit list)
  })

  proof filled_rows(rows, (column, row) => cell_in(width, height, cells, column, row))
  rows
}

fn band_of_rows<T: Plain>(width: Size, height: Size, cells: [T?], number: Int) -> Band {
  claim result.is_valid()
  claim every lane in 0..side {
    every column: Int {
      result.has(lane, column)
        == (cell_in(width, height, cells, column, number * side + lane) is not none)
    }
  }

  var band = Band {}, words = List<Word>.filled(width.ceil_div(side) + 1, 0)
  for lane in 0..side {
    row = number * side + lane
    if row >= height {
      band.start_row(lane)
      continue
    }

    line = cells.chunk(row, width)
    mark_line(line, edit words)
    band.add_row(lane, 0, words)
    prove every column: Int {
      band.has(lane, column) == (cell_in(width, height, cells, column, row) is not none)
    }
  }

  band.counted()
}

// Marks a line's present cells. The last word is a spare one.
inline fn mark_line<T: Plain>(line: [T?], edit words: [Word]) {
  proved require words.size == line.size.ceil_div(side) + 1, words[words.size - 1] == 0
  claim words[words.size - 1] == 0
  claim every bit in 0..words.size * side {
    has_mark(words, bit) == (bit < line.size and line[bit] is not none)
  }

  for i in 0..words.size - 1 {
    invariant words[words.size - 1] == 0

    words[i] = marks_of(line[i * side..])
  }
}

fn add_rows<T: Plain + Addable>(
  width: Size,
  height: Size,
  cells: [T?],
  band: Band,
  number: Int,
  edit list: List<T>,
) {
  proved require band.is_valid(), list.is_empty()
  proved require every lane in 0..side {
    every column: Int {
      if band.has(lane, column) { 0 <= column < width and 0 <= number * side + lane < height }
    }
  }

  claim band.is_filled(list, number, (column, row) => cell_in(width, height, cells, column, row))

  band.fill_spans(number, edit list, (span, row, edit values) => {
    invariant band.is_filled_so_far(list, number, (x, y) => cell_in(width, height, cells, x, y))

    values.grow_by(span.size(), 0)
    unwrap(cells[row * width + span.start..][..span.size()], edit values[span.at..])
  })

  proof filled_by_index(band, list, number, (x, y) => cell_in(width, height, cells, x, y))
}

// The same as transposing by_rows, but each value only moves once.
pub fn by_columns<T: Plain + Addable>(width: Size, height: Size, cells: [T?]) -> Rows<T> {
  claim result.is_valid()
  claim every row: Int {
    every column: Int {
      identical(result.at(column, row), cell_in(width, height, cells, row, column))
    }
  }

  present = Shape.of(0, width, number => band_of_columns(width, height, cells, number))
  prove every i, band in present.bands {
    every lane in 0..side {
      every y: Int {
        band.has(lane, y) == (cell_in(width, height, cells, present.row_in(i, lane), y) is not none)
      }
    }
  }

  rows = Rows<T>.filled(present, (index, shape, edit list) => {
    add_columns(width, height, cells, shape, index, edit list)
  })

  proof filled_rows(rows, (column, row) => cell_in(width, height, cells, row, column))
  rows
}

fn band_of_columns<T: Plain>(width: Size, height: Size, cells: [T?], number: Int) -> Band {
  proved require number >= 0
  claim result.is_valid()
  claim every lane in 0..side {
    every y: Int {
      result.has(lane, y) == (cell_in(width, height, cells, number * side + lane, y) is not none)
    }
  }

  var squares = Squares.new(height.ceil_div(side))
  for tile in 0..height.ceil_div(side) {
    invariant every x in 0..side {
      every y in 0..squares.count * side {
        squares.has(x, y)
          == (y < tile * side and cell_in(width, height, cells, number * side + x, y) is not none)
      }
    }

    top = tile * side
    var square = [Word(0); side]
    for y in 0..min(height - top, side) {
      invariant every k in 0..side {
        every x in 0..side {
          has_lane(square[k], x)
            == (k < y and cell_in(width, height, cells, number * side + x, top + k) is not none)
        }
      }

      prefetch_word(cells, (top + y + lookahead) * width + number * side)
      square[y] = marks_of(cells.chunk(top + y, width)[number * side..])
    }

    squares.put_transposed(tile, square)
  }

  Band.of_pieces([Piece { left: 0, squares }], false)
}

fn add_columns<T: Plain + Addable>(
  width: Size,
  height: Size,
  cells: [T?],
  shape: Shape,
  index: Int,
  edit list: List<T>,
) {
  proved require shape.is_valid(), 0 <= index < shape.bands.size, list.is_empty()
  proved require every lane in 0..side {
    every y: Int {
      shape.bands[index].has(lane, y)
        == (cell_in(width, height, cells, shape.row_in(index, lane), y) is not none)
    }
  }

  claim shape.bands[index].is_filled(
    list,
    band_of(shape.top) + index,
    (y, x) => cell_in(width, height, cells, x, y),
  )

  (band, left) = (shape.bands[index], shape.first_row(index))
  list.grow_by(band.size(), 0)
  (first, end) = shape.columns(left, left + side) else (0, 0)
  proof every_index_is_used(band)
  prove every i in 0..list.size { first <= band.column_at(i) < end } by {
    in_band(shape, band.column_at(i), left + band.lane_at(i))
  }

  for tile in 0..(end - first).ceil_div(side) {
    top = first + tile * side
    for lane in 0..side {
      invariant every i in 0..list.size {
        wanted = cell_in(width, height, cells, left + band.lane_at(i), band.column_at(i)) else 0
        identical(
          list[i],
          if band.column_at(i) < top + (if band.lane_at(i) < lane { side } else { 0 }) {
            wanted
          } else {
            0
          },
        )
      }

      prefetch_word(cells, (top + side + lane) * width + left)
      window = band.window(lane, top)
      proof window_indexes(band, lane, top, window)
      proof stored_between(band, lane, 0, if 0 <= left + lane < width { height } else { 0 })
      read_column(width, height, cells, left + lane, top, window, edit list)
    }
  }

  proof filled_by_index(
    band,
    list,
    band_of(shape.top) + index,
    (y, x) => cell_in(width, height, cells, x, y),
  )
}

// Writes a window's values, from a column of the rectangle. It may skip the holes.
inline fn read_column<T: Plain + Addable>(
  width: Size,
  height: Size,
  cells: [T?],
  column: Int,
  top: Int,
  window: Window,
  edit list: [T],
) {
  spec written = if window.stored == Word.max_value() { window.stored } else { window.present }

  proved require every y in 0..side {
    if has_lane(written, y) { 0 <= column < width and 0 <= top + y < height }
  }

  claim every i in 0..list.size {
    wanted = cell_in(width, height, cells, column, top + (i - window.at)) else 0
    identical(list[i], if has_lane(written, i - window.at) { wanted } else { (old list)[i] })
  }

  corner = top * width + column
  if window.stored == Word.max_value() {
    edit values = list[window.at..][..side]
    for y in 0..side { values[y] = cells[corner + y * width] else 0 }
  } else {
    each_lane(window.present, y => {
      invariant every i in 0..list.size {
        wanted = cell_in(width, height, cells, column, top + (i - window.at)) else 0
        identical(
          list[i],
          if i - window.at < y and has_lane(written, i - window.at) {
            wanted
          } else {
            (old list)[i]
          },
        )
      }

      list[window.at + y] = cells[corner + y * width] else 0
    })
  }
}

// Prefetches a word's worth of cells. Seven optional Ints fill a cache line.
inline fn prefetch_word<T: Plain>(cells: [T?], at: Int) {
  for x in 0..side + 7 by 7 { cells.prefetch(at + x) }
}

// Says which of the first cells are present, up to a word's worth of them.
inline fn marks_of<T: Plain>(cells: [T?]) -> Word {
  claim every x in 0..side {
    has_lane(result, x) == (x < cells.size and cells[x] is not none)
  }

  var present: Word = 0
  if cells.size >= side {
    for x in 0..side { present |= Word(cells[x] is not none) << x }
  } else {
    for x in 0..cells.size { present |= Word(cells[x] is not none) << x }
  }

  present
}

fn unwrap<T: Plain + Addable>(cells: [T?], edit values: [T]) {
  require values.size == cells.size
  claim every i in 0..values.size { identical(values[i], cells[i] else 0) }

  // Optionals don't go in vectors, but eight at a time saves most of the loop's own work.
  whole = cells.size - cells.size % 8
  for at in 0..whole by 8 {
    for k in 0..8 { values[at + k] = cells[at + k] else 0 }
  }

  for i in whole..cells.size { values[i] = cells[i] else 0 }
}
