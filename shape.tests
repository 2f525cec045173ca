test "the present cells are numbered in reading order" (cells: List<u8?>) {
  width = each(1, 2, 5)
  height = cells.size / width
  shape = Shape.of_present(width, height, cells)
  var count = 0
  for row in -1..=height {
    for column in -1..=width {
      if 0 <= row < height and 0 <= column < width and cells[row * width + column] is not none {
        expect shape.index_of(column, row) == count
        count += 1
      } else {
        expect shape.index_of(column, row) is none
      }
    }
  }
}

test "empty rows are kept only between rows that have cells" {
  cells: List<Int?> = [none, none, none, 1, 2, none, none, none, none, 3, none, 4, none, none, none]
  expect Shape.of_present(3, 5, cells) == Shape {
    top: 1,
    row_starts: [0, 1, 1, 3],
    runs: [
      Run { start: 0, end: 2, at: 0 },
      Run { start: 0, end: 1, at: 2 },
      Run { start: 2, end: 3, at: 3 },
    ],
  }
}

test "a full rectangle has one shape, however it's made" {
  (width, height) = (each(0..3), each(0..3))
  cells = List<Int?>.filled(width * height, 7)
  expect Shape.of_present(width, height, cells) == Shape.rectangle(width, height)
}

test "a shift moves each row by its own distance" {
  shape = Shape.rectangle(2, 3).shifted(row => -row)
  expect shape.index_of(0, 0) == 0 and shape.index_of(-1, 2) == 5
  expect shape.index_of(0, 2) is none
}
