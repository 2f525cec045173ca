import ./reading
import ./samples { Outline, Sample }
import ./slide { RowMove }

fn check_transpose(width: Size, height: Size, cells: [Int?]) {
  plain = List.filled_by(cells.size, i => cells[(i % height) * width + i / height])
  expected = reading.by_rows(height, width, plain)
  expect reading.by_rows(width, height, cells).transposed(no_slide) == expected
  expect reading.by_columns(width, height, cells) == expected
}

test "a transpose agrees with a plain one" (sample: Sample) {
  check_transpose(sample.width, sample.height, sample.cells())
}

test "every outline is transposed, at a size that has full blocks" {
  sample = Sample { width: 70, height: each(7, 8, 17, 70), outline: each(Outline.all), seed: 1 }
  check_transpose(sample.width, sample.height, sample.cells())
}

test "rectangles that end in or at the edge of a tile are transposed" {
  (width, height) = (each(31, 32, 63, 64, 65, 128, 200), each(1, 8, 9, 23, 32, 33))
  check_transpose(width, height, List<Int?>.filled_by(width * height, i => i))
}

test "every pattern of holes in a small rectangle is transposed" {
  for pattern in 0..1 << 9 {
    check_transpose(3, 3, List<Int?>.filled_by(9, i => if ((pattern >> i) & 1) == 1 {
      i
    } else {
      none
    }))
  }
}

test "every pattern of tiles along a column is transposed, whichever way its rows are flipped" {
  (flips_before, flips_after) = (each(false, true), each(false, true))
  for pattern in 0..1 << 6 {
    // A tile's cell is in its first or last row, so two that are a tile apart may be 33 rows apart.
    cells = List<Int?>.filled_by(6 * side, row => {
      tile = row / side
      if ((pattern >> tile) & 1) == 1 and row % side == tile / 2 % 2 * (side - 1) {
        row
      } else {
        none
      }
    })

    turned = reading.by_rows(1, cells.size, cells).transposed(no_slide, flips_before, flips_after)
    line = reading.by_rows(cells.size, 1, cells)
    expect turned == line.rearranged_copy(RowMove { reverses: flips_before })
  }
}
