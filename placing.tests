import ./examples { at, city, listed }
import ./hex { Hex, max_distance }
import ./hexmap { HexMap, MovedTooFar, PlacedTooFar, WrongSize }
import ./samples { Sample }

test "the city moves by a step, and back" {
  moved = city().moved(5, -3)
  expect [at(5, -3), at(6, -2), at(4, -1), at(0, 0)].map(cell => moved.get(cell)) == [1, 0, 7, none]
  grid = moved.to_grid(:odd_rows)
  expect (grid.left, grid.top, grid.width, grid.height) == (3, -4, 4, 4)
  expect grid.cells() == [none, none, none, none, 1, 2, 3, none, none, 4, 0, 6, 7, 8, 9, none]
  expect HexMap.from_cells_at(:odd_rows, 3, -4, 4, 4, grid.cells()) == moved
  expect moved.moved(-5, 3) == city()
}

test "a move may go as far as coordinates do, and no further" {
  expect city().moved(max_distance - 3, 0).get(at(max_distance - 1, 1)) == 6
  expect city().moved(max_distance - 2, 0) fails MovedTooFar { q: max_distance - 2, r: 0 }
}

test "a step may cross the whole range" {
  start = at(max_distance, 0).turned(each(0..6))
  map = HexMap<Int>.from_values(each(Layout.all), 1, 1, [7]).moved(start.q, start.r)
  expect map.moved(-2 * start.q, -2 * start.r).entries() == [(start.turned(3), 7)]
}

// Numbers that are near 0, the edge of the coordinates, the edge of the slots or the ends of an
// Int.
data Far { base: Base, offset: i8, is_negative: Bool }

table Base | value: Int {
  origin   | 0
  half     | max_distance / 2
  edge     | max_distance
  slots    | max_distance / 2 * 3
  end      | Int.max_value()
}

fn Far.number(self) -> Int {
  (if @is_negative { -@base.value } else { @base.value }).saturating_add(@offset)
}

test "a move takes each value with its cell, or is refused if one can't go" (
  sample: Sample,
  source: Layout,
  far_q: Far,
  far_r: Far,
) {
  map = sample.map(source)
  (q, r) = (far_q.number(), far_r.number())
  expected = map.entries().filter_map(((cell, value)) => (try cell.moved(q, r), value))
  if expected.size < map.cell_count() {
    expect map.moved(q, r) fails MovedTooFar { q, r }
  } else {
    expect map.moved(q, r).entries() == expected
    if not expected.is_empty() { expect map.moved(q, r).moved(-q, -r) == map }
  }
}

test "an empty map can move by any step" {
  empty = HexMap<Int>.from_cells(each(Layout.all), 1, 1, [none])
  ends = [Int.min_value(), 1, Int.max_value()]
  expect empty.moved(each(ends), each(ends)) == empty
}

test "a tile's rows are staggered by their numbers in the city" {
  tile = HexMap<Int>.from_values_at(:odd_rows, 0, 1, 3, 2, [4, 0, 6, 7, 8, 9])
  expect listed(tile) == listed(city())[3..]
}

test "so are its columns, at an odd and negative place" {
  tile = HexMap<Int>.from_cells_at(:even_columns, -3, -1, 2, 2, [1, none, 3, 4])
  expect listed(tile) == [(-3, 0, 1), (-3, 1, 3), (-2, 1, 4)]
}

test "only a present cell can be placed too far" {
  expect HexMap<Int>.from_values_at(:slanted_rows, max_distance, 0, 2, 1, [
    5, 6,
  ]) fails PlacedTooFar { left: max_distance, top: 0 }
  expect HexMap<Int>.from_cells_at(:slanted_rows, max_distance, 0, 2, 1, [
    5, 6,
  ]) fails PlacedTooFar { left: max_distance, top: 0 }
  expect listed(HexMap<Int>.from_cells_at(:slanted_rows, max_distance, 0, 2, 1, [5, none]))
    == [(max_distance, 0, 5)]
}

test "a wrong size is refused before a place that's too far" {
  (layout, far) = (each(Layout.all), each(Int.min_value(), Int.max_value()))
  expect HexMap<Int>.from_values_at(layout, far, far, 2, 2, [1]) fails WrongSize { .. }
  expect HexMap<Int>.from_cells_at(layout, far, far, 2, 2, [1]) fails WrongSize { .. }
}

test "a source with no present cells can be read anywhere" {
  (layout, ends) = (each(Layout.all), [Int.min_value(), 1, Int.max_value()])
  (left, top, empty) = (each(ends), each(ends), HexMap<Int>.from_values(layout, 0, 0, []))
  expect HexMap<Int>.from_values_at(layout, left, top, 0, Int.max_value(), []) == empty
  expect HexMap<Int>.from_cells_at(layout, left, top, 2, 1, [none, none]) == empty
}

test "each value is read into its slot of the city, or is refused if that has no cell" (
  sample: Sample,
  source: Layout,
  far_left: Far,
  far_top: Far,
) {
  (left, top, width, height) = (far_left.number(), far_top.number(), sample.width, sample.height)
  cells = sample.cells()
  var expected = Map<Hex, Int>()
  for i, cell in cells {
    value = cell else continue
    if cell_in(source, left, top, i % width, i / width) is some(place) {
      expected[place] = value
    } else {
      expect HexMap.from_cells_at(source, left, top, width, height, cells) fails PlacedTooFar {
        left,
        top,
      }

      return
    }
  }

  map = HexMap.from_cells_at(source, left, top, width, height, cells)
  expect Map.of_pairs(map.entries()) == expected
  if expected.size == cells.size {
    expect HexMap.from_values_at(source, left, top, width, height, cells.filter_map(cell => cell))
      == map
  }

  for target in Layout.all.filter(layout => layout.orientation == source.orientation) {
    grid = map.to_grid(target)
    expect HexMap.from_cells_at(target, grid.left, grid.top, grid.width, grid.height, grid.cells())
      == map
  }
}

fn cell_in(source: Layout, left: Int, top: Int, column: Int, row: Int) -> Hex? {
  source.hex_at(try left.checked_add(column), try top.checked_add(row))
}

test "a map in each corner of the coordinates comes back from its grid" {
  (target, corner) = (each(Layout.all), at(max_distance, 0).turned(each(0..6)))
  map = HexMap<Int>.from_values(target, 1, 1, [7]).moved(corner.q, corner.r)
  grid = map.to_grid(target)
  expect HexMap.from_cells_at(target, grid.left, grid.top, grid.width, grid.height, grid.cells())
    == map
}

test "a refusal says what was asked" {
  placed = PlacedTooFar { left: 3, top: -4 }
  expect "{placed}" == "a source at column 3 and row -4 would have a cell out of range"
  moved = MovedTooFar { q: 1, r: -2 }
  expect "{moved}" == "a move by (1, -2) would take a cell out of range"
}
