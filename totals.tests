import ./examples { at, city }
import ./hex { Hex, Orientation, Turn }
import ./hexmap { HexMap, Layout, Neighborhoods, RingOverflow }
import ./order { spiral }
import ./samples { Sample }

fn town_values() -> List<u8> {
  [1, 2, 3, 4, 5, 6, 10, 20, 7, 8, 9, 30, 50, 0, 2, 3, 40, 15, 4, 6, 7, 1, 0, 5, 9]
}

fn town(source: Layout = :odd_rows) -> HexMap<Int> {
  HexMap.from_values(source, 5, 5, town_values().map(value => Int(value)))
}

fn around<T: Plain + Addable>(map: HexMap<T>, stations: [Hex], radius: Int) -> Neighborhoods<T> {
  map.neighborhoods(stations, radius, at(3, 2), map.ring_start())
}

test "each total covers one ring, nearest first" {
  found = around(town(), [at(1, 2)], 2)
  expect found.list(0) == [50, 0, 15, 40, 30, 10, 20, 2, 4, 5, 0, 1, 3, 9, 6, 2, 3, 4, 7]
  expect found.ring_totals(0) == [50, 115, 46]
}

test "the totals are the same for each turn, and in bytes" {
  (turn, bytes) = (each(0..6), HexMap.from_values(:odd_rows, 5, 5, town_values()))
  expect town().neighborhoods_turned([at(1, 2)], 2, [turn]).ring_totals(0) == [50, 115, 46]
  expect bytes.neighborhoods_turned([at(1, 2)], 2, [turn]).ring_totals(0) == [50, 115, 46]
  expect around(bytes, [at(1, 2)], 2).ring_totals(0) == [50, 115, 46]
}

test "each station has its own totals, even if it's listed twice" {
  found = around(town(), [at(1, 1), at(2, 3), at(1, 1)], 1)
  expect found.ring_totals(0) == [10, 111]
  expect found.ring_totals(1) == [4, 37]
  expect found.ring_totals(2) == [10, 111]
}

expect around(town(), [at(2, 2)], 0).ring_totals(0) == [0]
expect around(town(:odd_columns), [at(2, 1)], 2).ring_totals(0) == [50, 82, 87]

test "negative values count as they are" {
  tens = HexMap.from_values(:odd_rows, 5, 5, List.filled(25, 10))
  expect around(town().minus(tens), [at(1, 2)], 2).ring_totals(0) == [40, 55, -74]
}

test "a ring of zeros totals zero" {
  map = HexMap<Int>.from_values(:odd_rows, 3, 3, [5, 0, 0, 0, 7, 0, 5, 0, 0])
  expect around(map, [at(1, 1)], 1).ring_totals(0) == [7, 0]
}

test "floats have totals" {
  map = HexMap<F64>.from_values(:odd_rows, 3, 3, [9.0, 0.5, 0.25, 1.5, 2.5, 0.0, 9.0, -1.0, 2.0])
  expect around(map, [at(1, 1)], 1).ring_totals(0) == [2.5, 3.25]
}

// The totals of a station whose list has these cells until it's turned.
fn totals_of<T: Plain + Checked>(radius: Int, cells: [T?], turn: Turn = 0) -> List<T?> {
  offsets = spiral(radius)
  pairs = List.filled_by(offsets.size, p => p).filter_map(p => (offsets[p], try cells[p]))
  map = HexMap.from_pairs(:pointy_top, pairs)
  map.neighborhoods_turned([at(0, 0)], radius, [turn]).ring_totals(0)
}

test "a ring with an absent cell has no total, and the other rings keep theirs" {
  hole = each(0..19)
  var expected: List<Int?> = [1, 6, 12]
  expected[spiral(2)[hole].distance(at(0, 0))] = none
  expect totals_of<Int>(2, List.filled_by(19, p => if p == hole { none } else { 1 })) == expected
}

test "a ring that crosses the map's edge has no total" {
  found = around(city(), [at(1, 1), at(2, 0), at(50, 50)], 2)
  expect found.ring_totals(0) == [0, 32, none]
  expect found.ring_totals(1) == [3, none, none]
  expect found.ring_totals(2) == [none, none, none]
}

test "totals agree with adding up the map's cells by their distance" (
  sample: Sample,
  source: Layout,
) {
  map = sample.map(source)
  stations = List.filled_by(8, i => at(i * 17 % 30, i * 29 % 40))
  (found, entries) = (around(map, stations, 9), map.entries())
  for i, station in stations {
    near = entries.filter(entry => entry.0.distance(station) <= 9)
    expect found.ring_totals(i) == List<Int?>.filled_by(10, distance => {
      ring = near.filter(entry => entry.0.distance(station) == distance)
      if ring.size == max(6 * distance, 1) { ring.sum(entry => entry.1) } else { none }
    })
  }
}

fn check_limits<T: Plain + Checked>(least: T, most: T, one: T, turn: Turn) {
  expect totals_of<T>(1, [most, most - one, 0, one, 0, 0, 0], turn) == [most, most]
  expect totals_of<T>(1, [0, most, 0, one, 0, 0, 0], turn) fails RingOverflow { distance: 1, .. }
  expect totals_of<T>(1, [one, most, most, most, none, most, most], turn) == [one, none]
  if least != 0 {
    (low, minus_one) = (0 - most, 0 - one)
    expect totals_of<T>(1, [least, least + one, 0, minus_one, 0, 0, 0], turn) == [least, least]
    expect totals_of<T>(1, [0, least, 0, minus_one, 0, 0, 0], turn) fails RingOverflow {
      distance: 1,
      ..,
    }

    // These go out of range partway round, and come back.
    expect totals_of<T>(1, [0, most, most, most, low, low, low], turn) == [0, 0]
    expect totals_of<T>(1, [0, most, most, most, low, low, 0], turn) == [0, most]
    expect totals_of<T>(1, [0, most, most, most, low, low, one], turn) fails RingOverflow {
      distance: 1,
      ..,
    }
  }
}

type Usd = Decimal(2)
type Rides = distinct u16
type Lead = distinct i8

test "each type's totals go to its limits and no further, whatever the turn" {
  turn = each(0..6)
  check_limits<u8>(u8.min_value(), u8.max_value(), 1, turn)
  check_limits<u16>(u16.min_value(), u16.max_value(), 1, turn)
  check_limits<u32>(u32.min_value(), u32.max_value(), 1, turn)
  check_limits<u64>(u64.min_value(), u64.max_value(), 1, turn)
  check_limits<i8>(i8.min_value(), i8.max_value(), 1, turn)
  check_limits<i16>(i16.min_value(), i16.max_value(), 1, turn)
  check_limits<i32>(i32.min_value(), i32.max_value(), 1, turn)
  check_limits<Int>(Int.min_value(), Int.max_value(), 1, turn)
  check_limits<i128>(i128.min_value(), i128.max_value(), 1, turn)
  check_limits<Usd>(Usd.units(Int.min_value()), Usd.units(Int.max_value()), 0.01, turn)
  check_limits<Duration>(-(1 << 60) * 1us, (1 << 60) * 1us, 1us, turn)
  check_limits<Rides>(0, 65_535, 1, turn)
  check_limits<Lead>(-128, 127, 1, turn)
}

test "exact fares have the same totals for each turn" {
  fares = HexMap<Usd>.from_values(:odd_rows, 3, 3, [
    9.99, 0.10, 0.20, 12.34, 5.00, 0.00, 9.99, -1.05, 7.77,
  ])
  expect fares.neighborhoods_turned([at(1, 1)], 1, [each(0..6)]).ring_totals(0) == [5.00, 19.36]
}

test "a total is exact, or the nearest ring that doesn't fit is named" (values: [i8; 19]) {
  (cells, turn) = (values.map(value => some(value)), each(0..6))
  exact = [values[..1], values[1..7], values[7..]].map(ring => i8.of(ring.sum()))
  if exact.find(none) is some(distance) {
    expect totals_of(2, cells, turn) fails RingOverflow { station: 0, distance: (distance) }
  } else {
    expect totals_of(2, cells, turn) == exact
  }
}

test "a refusal names its station, and leaves the others their totals" {
  map = HexMap.from_values(:odd_rows, 5, 5, town_values().map(value => 3 * value))
  found = around(map, [at(2, 3), at(2, 3), at(1, 2)], 1)
  expect found.ring_totals(0) == [12, 111]
  expect found.ring_totals(2) fails RingOverflow { station: 2, distance: 1 }

  overflow = RingOverflow { station: 2, distance: 1 }
  expect "{overflow}" == "the total of ring 1 of station 2 doesn't fit its type"
}

test "floats are added in the order of the list" {
  (cells, turn) = ([0.0, 1e16, 1.0, -1e16, 1.0, 0.0, 0.0].map(value => some(value)), each(0..6))
  expect totals_of(1, cells, turn) == [0.0, [1.0, 1.0, 1.0, 0.0, 1.0, 0.0][turn]]
}

test "floats follow their usual arithmetic, and are never refused" {
  (most, infinity, minus_zero) = (F64.max_value(), F64.infinity(), F64.from_bits(1 << 63))
  expect totals_of<F64>(1, [most, most, most, -most, -most, 0.0, 0.0]) == [most, infinity]
  expect totals_of<F64>(1, [1.0, infinity, -infinity, 0.0, 0.0, 0.0, 0.0])[1]?.is_nan() == true
  expect totals_of(1, List<F64?>.filled(7, minus_zero)).map(total => total?.bits())
    == [1 << 63, 1 << 63]
  expect totals_of<F32>(1, [0.5, 16_777_216.0, 1.0, 1.0, 0.0, 0.0, 0.0]) == [0.5, 16_777_216.0]
}
