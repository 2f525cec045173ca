// A plain table of cells, for tests to compare maps and their grids with.
import ./hexmap { Hex, HexMap, Layout }
import ./samples { Sample }

pub type Model = Map<Hex, Int>

pub fn model_of(sample: Sample, source: Layout) -> Model {
  var model = Model()
  for i, cell in sample.cells() {
    if cell is some(value) {
      model[cell_in_slot(source, i % sample.width, i / sample.width)] = value
    }
  }

  model
}

pub fn cell_in_slot(source: Layout, column: Int, row: Int) -> Hex {
  source.hex_at(column, row) else panic("small slots are in range")
}

pub fn check_matches(map: HexMap<Int>, model: Model) {
  expect map.cell_count() == model.size
  expect Map.of_pairs(map.entries()) == model
}

pub fn check_grid(map: HexMap<Int>, model: Model, target: Layout) {
  written = map.to_grid(target)
  (left, top) = (written.left, written.top)
  expect written.cells().count(cell => cell is not none) == model.size
  for row in top - 1..=top + written.height {
    for column in left - 1..=left + written.width {
      expect written.get(column, row) == model.get(cell_in_slot(target, column, row))
    }
  }

  // The rectangle is the smallest that starts where its layout needs.
  slots = model.keys().map(cell => target.slot_of(cell))
  (columns, rows) = (slots.map(place => place.column), slots.map(place => place.row))
  (first_column, first_row) = (columns.min() else 0, rows.min() else 0)
  expect left
    == first_column - if target is :odd_columns | :even_columns { first_column & 1 } else { 0 }
  expect top == first_row - if target is :odd_rows | :even_rows { first_row & 1 } else { 0 }
  expect left + written.width == (columns.max() else -1) + 1
  expect top + written.height == (rows.max() else -1) + 1

  // Someone who is given just the array and its layout sees the same map, with its origin moved.
  reread = HexMap.from_cells(target, written.width, written.height, written.cells())
  origin = cell_in_slot(target, left, top)
  expect reread.entries().all(((cell, value)) => {
    model.get(Hex { q: cell.q + origin.q, r: cell.r + origin.r }) == value
  })
}
