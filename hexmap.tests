import ./model { Model, cell_in_slot, check_grid, check_matches, model_of }
import ./samples { Sample }

test "each value is read into its slot's cell" (sample: Sample, source: Layout) {
  (map, model) = (sample.map(source), model_of(sample, source))
  check_matches(map, model)
  for row in -2..sample.height + 2 {
    for column in -2..sample.width + 2 {
      cell = cell_in_slot(source, column, row)
      expect map.get(cell) == model.get(cell)
    }
  }
}

test "entries are listed line by line" (sample: Sample, source: Layout) {
  expect sample.map(source).entries().is_sorted_by(((cell, _)) => {
    if source.orientation == :pointy_top { (cell.r, cell.q) } else { (cell.q, cell.r) }
  })
}

test "plain values read the same as cells that are all present" (sample: Sample, source: Layout) {
  full = Sample { ..sample, outline: :full }
  values = full.cells().filter_map(cell => cell)
  expect HexMap.from_values(source, full.width, full.height, values) == full.map(source)
}

test "zero demand is present, and the cells around the map aren't" {
  map = HexMap<Int>.from_cells(each(Layout.all), 2, 1, [0, none])
  expect map.get(Hex { q: 0, r: 0 }) == 0
  expect map.get(Hex { q: 1, r: each(-1, 0) }) is none
  expect map.get(Hex { q: hex.max_distance, r: 0 }.turned(each(0..6))) is none
}

test "a size that doesn't fit the cells is refused" {
  (width, height) = each((2, 2), (2, 4), (-2, -3), (0, 6), (Int.max_value(), Int.max_value()))
  refusal = WrongSize { width, height, cell_count: 6 }
  expect HexMap<Int>.from_values(:odd_rows, width, height, [1, 2, 3, 4, 5, 6]) fails refusal
  expect HexMap<Int>.from_cells(:odd_rows, width, height, [1, 2, 3, 4, 5, none]) fails refusal
}

test "a rectangle with no cells makes an empty map, however long its other side" {
  (width, height) = each((0, Int.max_value()), (Int.max_value(), 0))
  expect HexMap<Int>.from_values(:odd_columns, width, height, []).cell_count() == 0
  expect HexMap<Int>.from_cells(:odd_columns, width, height, []).cell_count() == 0
}

fn moved(model: Model, destination: fn(Hex) -> Hex) -> Model {
  Map.of_pairs(model.map((cell, value) => (destination(cell), value)))
}

test "a turn moves each value with its cell" (sample: Sample, source: Layout, turns: Int) {
  turned = sample.map(source).turned(turns)
  expected = moved(model_of(sample, source), cell => cell.turned(turns))
  check_matches(turned, expected)
  check_grid(turned, expected, source)
}

test "a mirror moves each value with its cell" (sample: Sample, source: Layout, mirror: Mirror) {
  map = sample.map(source)
  expected = moved(model_of(sample, source), cell => cell.mirrored(mirror, source.orientation))
  check_matches(map.mirrored(mirror), expected)
  expect map.mirrored(mirror).mirrored(mirror) == map
}

test "six turns restore a map" (sample: Sample, source: Layout) {
  map = sample.map(source)
  var turned = map.turned(1)
  for turns in 1..6 {
    expect turned == map.turned(turns)
    turned = turned.turned(1)
  }

  expect turned == map
}

fn check_six_turns<T: Plain + Addable + Equal>(extremes: [T]) {
  values = List.filled_by(131 * 75, i => extremes[i % extremes.size])
  var map = HexMap.from_values(:odd_rows, 131, 75, values)
  for _ in 0..6 { map = map.turned(1) }
  expect map.to_grid(:odd_rows).cells() == values.map(value => some(value))
}

test "six turns restore the extreme numbers of each width" {
  check_six_turns<Int>([Int.min_value(), Int.max_value(), 0, -1, (1 << 53) + 1])
  check_six_turns<i32>([i32.min_value(), i32.max_value(), 0])
  check_six_turns<u16>([65_535, 0, 256])
  check_six_turns<u8>([255, 0, 128])
  check_six_turns<F64>([F64.max_value(), 0.1, 0.0])
}

// The pairs of values whose cells touch. A sample's values are all different.
fn neighbors(map: HexMap<Int>) -> Set<(Int, Int)> {
  var pairs = Set<(Int, Int)>()
  for (cell, value) in map.entries() {
    for (q, r) in [(1, 0), (0, 1), (-1, 1), (-1, 0), (0, -1), (1, -1)] {
      if map.get(Hex { q: cell.q + q, r: cell.r + r }) is some(other) { pairs.add((value, other)) }
    }
  }

  pairs
}

type Step = turn(Turn) | mirror(Mirror) | convert(Layout)
type Steps = List<Step> where it.size <= 6

test "neighbors remain neighbors" (sample: Sample, source: Layout, steps: Steps) {
  var map = sample.map(source)
  before = neighbors(map)
  for step in steps {
    map = match step {
      :turn(turn) => map.turned(turn)
      :mirror(mirror) => map.mirrored(mirror)
      :convert(target) => {
        written = map.with_orientation(target.orientation).to_grid(target)
        HexMap.from_cells(target, written.width, written.height, written.cells())
      }
    }
  }

  expect neighbors(map) == before
}

test "a shear slides rows east, or columns south" {
  by_rows = HexMap<Int>.from_values(:slanted_rows, 2, 2, [1, 2, 3, 4]).sheared(1)
  expect by_rows.to_grid(:slanted_rows).cells() == [1, 2, none, none, 3, 4]
  by_columns = HexMap<Int>.from_values(:slanted_columns, 2, 2, [1, 2, 3, 4]).sheared(1)
  expect by_columns.to_grid(:slanted_columns).cells() == [1, none, 3, 2, none, 4]
}

test "a shear moves each value with its cell" (sample: Sample, source: Layout, steps: i8) {
  map = sample.map(source)
  sheared = map.sheared(steps)
  expected = moved(model_of(sample, source), cell => {
    cell.sheared(steps, source.orientation) else panic("small shears are in range")
  })

  check_matches(sheared, expected)
  expect sheared.sheared(-Int(steps)) == map

  // Its rows may no longer overlap, which leaves gaps in the columns.
  check_matches(sheared.turned(2), moved(expected, cell => cell.turned(2)))
}

test "a shear may go as far as coordinates do, and no further" {
  map = HexMap<Int>.from_values(:slanted_rows, 2, 2, [1, 2, 3, 4])
  expect map.sheared(hex.max_distance - 2).get(Hex { q: hex.max_distance - 1, r: 1 }) == 4
  expect map.sheared(hex.max_distance - 1) fails TooFar { cell: Hex { q: 1, r: 1 } }
  expect map.sheared(each(Int.min_value(), Int.max_value())) fails TooFar { .. }
}

test "so may a shear the other way, or of columns" {
  layout = each(Layout.slanted_rows, :slanted_columns)
  map = HexMap<Int>.from_values(layout, 2, 2, [1, 2, 3, 4])
  first = cell_stored_at(map.orientation, 0, 1)
  last = cell_stored_at(map.orientation, 1 - hex.max_distance, 1)
  expect map.sheared(-hex.max_distance).get(last) == 4
  expect map.sheared(-hex.max_distance - 1) fails TooFar { cell: first }
}

test "a shear that goes too far names a cell that has a gap beside it, and never a hole" {
  map = HexMap<Int>.from_cells(
    :slanted_rows,
    7,
    2,
    List<Int?>.filled(7, none) + [1, 2, 3, none, 5, 6, 7],
  )
  (room, column) = each((0, 0), (1, 2), (2, 2), (3, 4), (4, 4), (5, 6), (6, 6))
  expect map.sheared(hex.max_distance - room) fails TooFar { cell: Hex { q: column, r: 1 } }
}

test "in a row of several spans, a shear names a cell of the first span that goes too far" {
  tops = each(Orientation.all)
  pairs = [0, 1, 50, 51, 52, 100].map(column => (cell_stored_at(tops, column, 1), 7))
  (room, column) = each((0, 0), (1, 1), (2, 50), (51, 52), (53, 100), (100, 100))
  expect HexMap<Int>.from_pairs(tops, pairs).sheared(hex.max_distance - room) fails TooFar {
    cell: cell_stored_at(tops, column, 1),
  }
}

test "a map at the edge of the coordinates can still be turned, mirrored and cut" {
  cells = List<Int?>.filled_by(80, i => if i < 40 or i == 50 { none } else { i })
  map = HexMap.from_cells(:slanted_rows, 40, 2, cells).sheared(hex.max_distance - 40)
  (model, turns) = (Map.of_pairs(map.entries()), each(0..6))
  check_matches(map.turned(turns), moved(model, cell => cell.turned(turns)))
  check_matches(
    map.mirrored(:east_west),
    moved(model, cell => cell.mirrored(:east_west, :pointy_top)),
  )
  corner = Hex { q: hex.max_distance - 1, r: 1 }.turned(turns)
  expect map.turned(turns).neighborhoods_turned([corner], 1, [0]).cells.filter_map(cell => cell)
    == [79, 78]
}

test "a long, thin map stays small when it's turned" {
  strip = HexMap.from_values(:odd_rows, 20_000, 1, List<Int>.filled_by(20_000, i => i))
  turned = strip.turned(each(0..6))
  expect turned.rows.values.sum(band => band.size) == 20_000
  expect turned.rows.shape.bands.sum(band => band.spans.size) <= 20_000
}

test "many bands of rows, and one very long row, are reversed and flipped whole" {
  (width, height) = each((301, 440), (140_000, 1))
  values = List<Int>.filled_by(width * height, i => i)
  map = HexMap.from_values(:slanted_rows, width, height, values)
  expect map.turned(3).rows.values.flatten() == values.reversed()
  expect map.mirrored(:north_south).rows.values.flatten()
    == values.chunks(width).map(row => row.list()).reversed().flatten()
}

test "a failure says what was wrong" {
  wrong_size = WrongSize { width: 2, height: 4, cell_count: 6 }
  wrong_orientation = WrongOrientation { layout: :odd_columns }
  too_far = TooFar { cell: Hex { q: 1, r: 2 } }
  expect "{wrong_size}" == "6 cells can't make a grid 2 wide and 4 high"
  expect "{wrong_orientation}" == "odd_columns needs a map whose orientation is flat_top"
  expect "{too_far}" == "the shear would take (1, 2) out of range"
}
