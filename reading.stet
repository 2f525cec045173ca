// Reads a rectangle that's listed row by row.
import ./band { Band }
import ./marks { Word, each_lane, side }
import ./rows { Rows }
import ./shape { Shape }
import ./slide { no_slide }

// On the way down a rectangle, its cells are prefetched this many rows before they're needed.
const lookahead = 8

// Takes a rectangle in which every cell has a value.
pub fn all_values<T: Plain + Addable>(width: Size, height: Size, values: [T]) -> Rows<T> {
  Rows<T>.filled(Shape.rectangle(width, height), (index, _, edit list) => {
    list.extend(values.chunk_up_to(index, side * width))
  })
}

// Takes the cells of a rectangle that have values.
pub fn by_rows<T: Plain + Addable>(width: Size, height: Size, cells: [T?]) -> Rows<T> {
  present = Shape.of(0, height, number => {
    var band = Band {}, words = List<Word>.filled(width.ceil_div(side) + 1, 0)
    for lane in 0..side {
      if number * side + lane >= height {
        band.start_row(lane)
        continue
      }

      line = cells.chunk(number * side + lane, width)
      for i in 0..words.size - 1 { words[i] = marks_of(line[i * side..]) }
      band.add_row(lane, 0, words)
    }

    band.counted()
  })

  Rows<T>.filled(present, (index, shape, edit list) => {
    for row in shape.first_row(index)..shape.first_row(index + 1) {
      for span in shape.row(row) {
        list.grow_by(span.size(), 0)
        unwrap(cells[row * width + span.start..][..span.size()], edit list[span.at..])
      }
    }
  })
}

// The same as transposing by_rows, but each value only moves once.
pub fn by_columns<T: Plain + Addable>(width: Size, height: Size, cells: [T?]) -> Rows<T> {
  stride = height.ceil_div(side) + 1
  present = Shape.of(0, width, number => {
    var words = List<Word>.filled(side * stride, 0)
    for top in 0..height by side {
      var square = [Word(0); side]
      for y in 0..min(height - top, side) {
        prefetch_word(cells, (top + y + lookahead) * width + number * side)
        square[y] = marks_of(cells.chunk(top + y, width)[number * side..])
      }

      marks.transpose(edit square)
      for x in 0..side { words[x * stride + top / side] = square[x] }
    }

    Band.of_words(0, words, stride, false)
  })

  Rows<T>.filled(present, (index, shape, edit list) => {
    (band, left) = (shape.bands[index], shape.first_row(index))
    list.grow_by(band.size(), 0)
    (first, end) = shape.columns(left, left + side, no_slide) else return
    for top in first..end by side {
      for lane in 0..side {
        prefetch_word(cells, (top + side + lane) * width + left)
        window = band.window(lane, top)
        corner = top * width + left + lane
        if window.stored == Word.max_value() {
          edit values = list[window.at..][..side]
          for y in 0..side { values[y] = cells[corner + y * width] else 0 }
        } else {
          each_lane(window.present, y => { list[window.at + y] = cells[corner + y * width] else 0 })
        }
      }
    }
  })
}

// Prefetches a word's worth of cells. Seven optional Ints fill a cache line.
inline fn prefetch_word<T: Plain>(cells: [T?], at: Int) {
  for x in 0..side + 7 by 7 { cells.prefetch(at + x) }
}

// Says which of the first cells are present, up to a word's worth of them.
inline fn marks_of<T: Plain>(cells: [T?]) -> Word {
  var present: Word = 0
  if cells.size >= side {
    for x in 0..side { present |= Word(cells[x] is not none) << x }
  } else {
    for x in 0..cells.size { present |= Word(cells[x] is not none) << x }
  }

  present
}

fn unwrap<T: Plain + Addable>(cells: [T?], edit values: [T]) {
  require values.size == cells.size

  // Optionals don't go in vectors, but eight at a time saves most of the loop's own work.
  whole = cells.size - cells.size % 8
  for at in 0..whole by 8 {
    for k in 0..8 { values[at + k] = cells[at + k] else 0 }
  }

  for i in whole..cells.size { values[i] = cells[i] else 0 }
}
