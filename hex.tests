import ./geometry { Point, center }

test "a turn is 60 degrees clockwise" (q: i8, r: i8, turns: i8, orientation: Orientation) {
  cell = Hex { q, r }
  expected = center(cell, orientation).turned_clockwise(60.0 * F64(turns))
  expect center(cell.turned(turns), orientation).is_at(expected)
}

test "a mirror swaps the directions that it names" (q: i8, r: i8, orientation: Orientation) {
  cell = Hex { q, r }
  Point { east, north } = center(cell, orientation)
  across = center(cell.mirrored(:east_west, orientation), orientation)
  upside_down = center(cell.mirrored(:north_south, orientation), orientation)
  expect across.is_at(Point { east: -east, north })
  expect upside_down.is_at(Point { east, north: -north })
}

test "the cells at distance 1 are those that touch" {
  cell = Hex { q: each(-3..=3), r: each(-3..=3) }
  Point { east, north } = center(cell, :pointy_top)
  touches = (east * east + north * north - 1.0).abs() < 1e-9
  expect (cell.distance(Hex { q: 0, r: 0 }) == 1) == touches
}

test "coordinates that could overflow are refused" {
  expect Hex.at(max_distance, 1) is none
  expect Hex.at(Int.max_value(), Int.max_value()) is none
  expect Hex.at(0, Int.min_value()) is none
  corner = Hex.at(max_distance, -max_distance) else panic("this corner is in range")
  expect corner.distance(corner.turned(3)) == 2 * max_distance
}
