import ./examples { at, city }
import ./hex { Hex, max_distance }
import ./hexmap { HexMap, MovedTooFar }
import ./samples { Sample }

test "the city moves by a step, and back" {
  moved = city().moved(5, -3)
  expect [at(5, -3), at(6, -2), at(4, -1), at(0, 0)].map(cell => moved.get(cell)) == [1, 0, 7, none]
  grid = moved.to_grid(:odd_rows)
  expect (grid.left, grid.top, grid.width, grid.height) == (3, -4, 4, 4)
  expect grid.cells() == [none, none, none, none, 1, 2, 3, none, none, 4, 0, 6, 7, 8, 9, none]
  expect moved.moved(-5, 3) == city()
}

test "a move may go as far as coordinates do, and no further" {
  expect city().moved(max_distance - 3, 0).get(at(max_distance - 1, 1)) == 6
  expect city().moved(max_distance - 2, 0) fails MovedTooFar { q: max_distance - 2, r: 0 }
}

test "a step may cross the whole range" {
  start = at(max_distance, 0).turned(each(0..6))
  map = HexMap<Int>.from_values(each(Layout.all), 1, 1, [7]).moved(start.q, start.r)
  expect map.moved(-2 * start.q, -2 * start.r).entries() == [(start.turned(3), 7)]
}

// Numbers that are near 0, the edge of the coordinates, the edge of the slots or the ends of an
// Int.
data Far { base: Base, offset: i8, is_negative: Bool }

table Base | value: Int {
  origin   | 0
  half     | max_distance / 2
  edge     | max_distance
  slots    | max_distance / 2 * 3
  end      | Int.max_value()
}

fn Far.number(self) -> Int {
  (if @is_negative { -@base.value } else { @base.value }).saturating_add(@offset)
}

test "a move takes each value with its cell, or is refused if one can't go" (
  sample: Sample,
  source: Layout,
  far_q: Far,
  far_r: Far,
) {
  map = HexMap.from_cells(source, sample.width, sample.height, sample.cells())
  (q, r) = (far_q.number(), far_r.number())
  expected = map.entries().filter_map(((cell, value)) => (try cell.moved(q, r), value))
  if expected.size < map.cell_count() {
    expect map.moved(q, r) fails MovedTooFar { q, r }
  } else {
    expect map.moved(q, r).entries() == expected
    if not expected.is_empty() { expect map.moved(q, r).moved(-q, -r) == map }
  }
}

test "an empty map can move by any step" {
  empty = HexMap<Int>.from_cells(each(Layout.all), 1, 1, [none])
  ends = [Int.min_value(), 1, Int.max_value()]
  expect empty.moved(each(ends), each(ends)) == empty
}

test "a refusal says what was asked" {
  moved = MovedTooFar { q: 1, r: -2 }
  expect "{moved}" == "a move by (1, -2) would take a cell out of range"
}
