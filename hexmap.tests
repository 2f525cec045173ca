import ./samples { Sample }

// The plain version of a map.
type Model = Map<Hex, Int>

fn Sample.map(self, source: Layout) -> HexMap<Int> {
  HexMap.from_cells(source, @width, @height, @cells())
}

fn Sample.model(self, source: Layout) -> Model {
  var model = Model()
  for i, cell in @cells() {
    if cell is some(value) { model[slot(source, i % @width, i / @width)] = value }
  }

  model
}

fn slot(source: Layout, column: Int, row: Int) -> Hex {
  source.hex_at(column, row) else panic("small slots are in range")
}

fn check_matches(map: HexMap<Int>, model: Model) {
  expect map.cell_count() == model.size
  expect Map.of_pairs(map.entries()) == model
}

test "each value is read into its slot's cell" (sample: Sample, source: Layout) {
  (map, model) = (sample.map(source), sample.model(source))
  check_matches(map, model)
  for row in -2..sample.height + 2 {
    for column in -2..sample.width + 2 {
      cell = slot(source, column, row)
      expect map.get(cell) == model.get(cell)
    }
  }
}

test "plain values read the same as cells that are all present" (sample: Sample, source: Layout) {
  full = Sample { ..sample, outline: :full }
  values = full.cells().filter_map(cell => cell)
  expect HexMap.from_values(source, full.width, full.height, values) == full.map(source)
}

test "zero demand is present, and the cells around the map aren't" {
  map = HexMap<Int>.from_cells(each(Layout.all), 2, 1, [0, none])
  expect map.get(Hex { q: 0, r: 0 }) == 0
  expect map.get(Hex { q: 1, r: each(-1, 0) }) is none
  expect map.get(Hex { q: hex.max_distance, r: 0 }.turned(each(0..6))) is none
}

test "a size that doesn't fit the cells is refused" {
  (width, height) = each((2, 2), (2, 4), (-2, -3), (0, 6), (Int.max_value(), Int.max_value()))
  refusal = WrongSize { width, height, cell_count: 6 }
  expect HexMap<Int>.from_values(:odd_rows, width, height, [1, 2, 3, 4, 5, 6]) fails refusal
  expect HexMap<Int>.from_cells(:odd_rows, width, height, [1, 2, 3, 4, 5, none]) fails refusal
}

test "a rectangle with no cells makes an empty map, however long its other side" {
  (width, height) = each((0, Int.max_value()), (Int.max_value(), 0))
  expect HexMap<Int>.from_values(:odd_columns, width, height, []).cell_count() == 0
  expect HexMap<Int>.from_cells(:odd_columns, width, height, []).cell_count() == 0
}
