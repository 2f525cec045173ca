import ./reading

fn shape_of(width: Size, height: Size, cells: [Int?]) -> Shape {
  reading.by_rows(width, height, cells).shape
}

fn Shape.index_of(self, column: Int, row: Int) -> Int? {
  if @has_row(row) { @bands[@band_index(row)].index_of(lane_of(row), column) } else { none }
}

test "just the present cells are found, and each has its own value" (cells: List<u8?>) {
  width = each(1, 2, 5, 33)
  height = cells.size / width
  rows = reading.by_rows(width, height, cells)
  for row in -1..=height {
    for column in -1..=width {
      is_inside = 0 <= row < height and 0 <= column < width
      expect rows.get(column, row) == if is_inside { cells[row * width + column] } else { none }
    }
  }
}

test "empty rows are kept only between rows that have cells" {
  cells: List<Int?> = [none, none, none, 1, 2, none, none, none, none, 3, none, 4, none, none, none]
  shape = shape_of(3, 5, cells)
  expect (shape.top, shape.bottom, shape.cell_count) == (1, 4, 4)
  expect shape.row(1) == [Span { start: 0, end: 2, at: 0 }]
  expect shape.row(2).is_empty()
  expect shape.row(3) == [Span { start: 0, end: 3, at: 2 }]
}

test "empty bands are kept only between bands that have cells" {
  shape =
    shape_of(1, 200, List<Int?>.filled_by(200, row => if row is 63 | 128 { row } else { none }))
  expect (shape.top, shape.bottom, shape.bands.size) == (63, 129, 4)
}

test "a row is parted at a gap of a whole word, and no smaller one" {
  (first, gap) = (each(0, 1, 31, 32), each(0, 1, 30, 31, 32, 33, 64))
  cells = List<Int?>.filled_by(100, x => if x == first or x == first + gap + 1 { x } else { none })
  shape = shape_of(100, 1, cells)
  expect shape.row(0).size == if gap < 32 { 1 } else { 2 }
  for left in -40..110 {
    window = shape.bands[0].window(0, left)
    for x in 0..side {
      index = if ((window.present >> x) & 1) == 1 { some(window.at + x) } else { none }
      expect index == shape.index_of(left + x, 0)
    }
  }
}

test "a full rectangle has one shape, however it's made" {
  (width, height) = (each(0, 1, 2, 31, 32, 33), each(0, 1, 2, 32, 33))
  cells = List<Int?>.filled(width * height, 7)
  expect shape_of(width, height, cells) == Shape.rectangle(width, height)
}

test "a shift moves each row by its own distance" {
  shape = Shape.rectangle(2, 3).shifted_in_place(:shear(-1))
  expect shape.index_of(0, 0) == 0 and shape.index_of(-1, 2) == 5
  expect shape.index_of(0, 2) is none
}
