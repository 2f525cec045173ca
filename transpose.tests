import ./reading
import ./samples { Outline, Sample }

fn check_transpose(width: Size, height: Size, cells: [Int?]) {
  plain = List.filled_by(cells.size, i => cells[(i % height) * width + i / height])
  expected = reading.by_rows(height, width, plain)
  expect reading.by_rows(width, height, cells).transposed(no_slide) == expected
  expect reading.by_columns(width, height, cells) == expected
}

test "a transpose agrees with a plain one" (sample: Sample) {
  check_transpose(sample.width, sample.height, sample.cells())
}

test "every outline is transposed, at a size that has full blocks" {
  sample = Sample { width: 70, height: each(7, 8, 17, 70), outline: each(Outline.all), seed: 1 }
  check_transpose(sample.width, sample.height, sample.cells())
}

test "rectangles that end in or at the edge of a tile are transposed" {
  (width, height) = (each(31, 32, 63, 64, 65, 128, 200), each(1, 8, 9, 23, 32, 33))
  check_transpose(width, height, List<Int?>.filled_by(width * height, i => i))
}

test "every pattern of holes in a small rectangle is transposed" {
  for pattern in 0..1 << 9 {
    check_transpose(3, 3, List<Int?>.filled_by(9, i => if ((pattern >> i) & 1) == 1 {
      i
    } else {
      none
    }))
  }
}
