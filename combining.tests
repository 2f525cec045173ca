import random
import ./examples { at, city, listed }
import ./hex { Hex, Orientation, cell_stored_at, max_distance }
import ./hexmap { Checked, Clash, DifferentTops, HexMap, Layout, OnClash, Overflow }
import ./samples { Sample }

fn rival() -> HexMap<Int> {
  HexMap.from_pairs(:pointy_top, [(at(0, 0), 1), (at(3, 0), 10), (at(1, 1), 5), (at(0, 2), 2)])
}

fn line<T: Plain + Addable>(cells: [T?]) -> HexMap<T> {
  HexMap.from_cells(:slanted_rows, cells.size, 1, cells)
}

test "two tiles join into the city, in either order" {
  north = HexMap<Int>.from_values_at(:odd_rows, 0, 0, 3, 1, [1, 2, 3])
  south = HexMap<Int>.from_values_at(:odd_rows, 0, 1, 3, 2, [4, 0, 6, 7, 8, 9])
  whole = north.joined(south, :refuse)
  expect whole == city() and south.joined(north, :refuse) == city()
  expect whole.neighborhoods([at(1, 1)], 1, at(2, 1), whole.ring_start()).list(0)
    == [0, 6, 9, 8, 4, 2, 3]
}

test "a clash is refused, or the first map wins" {
  expect city().joined(rival(), :refuse) fails Clash { cell: at(1, 1) }
  expect listed(city().joined(rival(), :first_wins)) == [
    (0, 0, 1),
    (1, 0, 2),
    (2, 0, 3),
    (3, 0, 10),
    (0, 1, 4),
    (1, 1, 0),
    (2, 1, 6),
    (-1, 2, 7),
    (0, 2, 8),
    (1, 2, 9),
  ]
  expect listed(rival().joined(city(), :first_wins)) == [
    (0, 0, 1),
    (1, 0, 2),
    (2, 0, 3),
    (3, 0, 10),
    (0, 1, 4),
    (1, 1, 5),
    (2, 1, 6),
    (-1, 2, 7),
    (0, 2, 2),
    (1, 2, 9),
  ]
}

test "different tops are refused, even if one map is empty" {
  (flat, on_clash) = (HexMap<Int>.from_pairs(:flat_top, []), each(OnClash.all))
  expect city().joined(flat, on_clash) fails DifferentTops {}
  expect flat.joined(city(), on_clash) fails DifferentTops {}
  expect city().joined(rival().with_orientation(:flat_top), on_clash) fails DifferentTops {}
}

test "a hole never clashes with a value or hides one" {
  joined =
    line<Int>([1, none, 0, none, 5]).joined(line<Int>([1, 2, none, none, 5]), each(OnClash.all))
  expect joined == line<Int>([1, 2, 0, none, 5])
}

test "two NaNs don't clash, nor do 0 and -0, and the first map's bits are kept" {
  (nan, other_nan) = (F64.from_bits(0x7ff8_0000_0000_0001), F64.from_bits(0x7ff8_0000_0000_0002))
  minus_zero = F64.from_bits(1 << 63)
  ours = line<F64>([nan, 0.0, minus_zero])
  joined = ours.joined(line<F64>([other_nan, minus_zero, 0.0]), :refuse)
  expect joined.entries().map(entry => entry.1.bits()) == [nan.bits(), 0, 1 << 63]
  expect ours.joined(line<F64>([1.0]), :refuse) fails Clash { cell: at(0, 0) }
  expect ours.joined(line<F64>([none, nan]), :refuse) fails Clash { cell: at(1, 0) }
}

// Two maps that partly overlap, at any lane of a band and a word. Their values are 7, except for
// a few that are random.
data Two { first: Sample, second: Sample, source: Layout, q: Step, r: Step, rarity: u8 }
type Step = Int where -45 <= it <= 45

fn Two.maps(self) -> (HexMap<u8>, HexMap<u8>) {
  var rng = random.new(@rarity)
  maps = [@first, @second].map(sample => {
    cells = sample.cells().map(
      cell => cell.map(
        _ => u8(if rng.below(8 * Int(@rarity) + 1) == 0 { rng.below(256) } else { 7 })
      )
    )
    HexMap.from_cells_at(@source, -33, -20, sample.width, sample.height, cells)
  })

  (maps[0], maps[1].moved(@q, @r))
}

test "a join has each cell that either map has, and names the first clash" (two: Two) {
  (a, b) = two.maps()
  expected = Map.of_pairs(b.entries() + a.entries())
  joined = a.joined(b, :first_wins)
  expect joined == HexMap.from_pairs(a.orientation, expected.map((cell, value) => (cell, value)))
  if a.entries().first_where(((cell, value)) => (b.get(cell) else value) != value)
      is some((cell, _)) {
    expect a.joined(b, :refuse) fails Clash { cell }
  } else {
    expect a.joined(b, :refuse) == joined
  }
}

type TileSide = Int where 7 <= it <= 45

test "tiles that are joined in any order make the city" (
  sample: Sample,
  source: Layout,
  left: i32,
  top: i32,
  wide: TileSide,
  high: TileSide,
) {
  cells = sample.cells()
  var rng = random.new(sample.seed), tiles = List<HexMap<Int>>()
  for row in 0..sample.height by high {
    for column in 0..sample.width by wide {
      // Some tiles share a margin with the next.
      width = min(wide + rng.below(3), sample.width - column)
      height = min(high + rng.below(3), sample.height - row)
      tile = List.filled_by(
        width * height,
        i => cells[(row + i / width) * sample.width + column + i % width],
      )
      tiles.push(HexMap.from_cells_at(source, left + column, top + row, width, height, tile))
    }
  }

  tiles.push(HexMap<Int>.from_pairs(source.orientation, []))
  while tiles.size > 1 {
    (a, b) = (tiles.swap_remove(rng.below(tiles.size)), tiles.swap_remove(rng.below(tiles.size)))
    tiles.push(a.joined(b, :refuse))
  }

  expect tiles[0] == HexMap.from_cells_at(source, left, top, sample.width, sample.height, cells)
}

test "a join takes no room for being far from (0, 0), or for a gap along a line" {
  (tops, corner) = (each(Orientation.all), at(max_distance, 0).turned(each(0..6)))
  (far, empty) = (HexMap.from_pairs(tops, [(corner, 1)]), HexMap<Int>.from_pairs(tops, []))
  expect [far.joined(empty, :refuse), empty.joined(far, :refuse), far.joined(far, :refuse)].all(
    map => map == far
  )

  west = (cell_stored_at(tops, -max_distance, 0), 1)
  east = (cell_stored_at(tops, max_distance, 0), 2)
  expect HexMap.from_pairs(tops, [east]).joined(HexMap.from_pairs(tops, [west]), :refuse).entries()
    == [west, east]
}

test "a sum or a difference has only the cells that both maps have" {
  expect listed(city().plus(rival())) == [(0, 0, 2), (1, 1, 5), (0, 2, 10)]
  expect listed(city().minus(rival())) == [(0, 0, 0), (1, 1, -5), (0, 2, 6)]

  empty = HexMap<Int>.from_pairs(:pointy_top, [])
  expect city().plus(empty) == empty and empty.minus(city()) == empty
}

test "maps with different tops can't be added or subtracted, even if one is empty" {
  flat = HexMap<Int>.from_pairs(:flat_top, [])
  expect city().plus(flat) fails DifferentTops {}
  expect flat.minus(city()) fails DifferentTops {}
}

fn in_bytes(map: HexMap<Int>) -> HexMap<u8> {
  HexMap.from_pairs(map.orientation, map.entries().map(((cell, value)) => (cell, u8(value))))
}

test "a byte that wouldn't fit is refused" {
  small = in_bytes(city())
  expect small.minus(in_bytes(rival())) fails Overflow { cell: at(1, 1) }
  expect listed(small.plus(HexMap<u8>.from_pairs(:pointy_top, [(at(2, 0), 252)]))) == [(2, 0, 255)]
  expect small.plus(HexMap<u8>.from_pairs(:pointy_top, [
    (at(2, 0), 252),
    (at(2, 1), 250),
  ])) fails Overflow { cell: at(2, 1) }
}

test "the cell that a clash or an overflow names depends on the tops" {
  (tops, first) = each((Orientation.pointy_top, at(1, 0)), (Orientation.flat_top, at(0, 5)))
  a = HexMap<u8>.from_pairs(tops, [(at(0, 5), 200), (at(1, 0), 201)])
  b = HexMap<u8>.from_pairs(tops, [(at(0, 5), 100), (at(1, 0), 101)])
  expect a.joined(b, :refuse) fails Clash { cell: first }
  expect a.plus(b) fails Overflow { cell: first }
  expect b.minus(a) fails Overflow { cell: first }
}

fn check_limits<T: Plain + Checked>(least: T, most: T, one: T) {
  (ones, zeros) = (line<T>([one, one]), line<T>([0, 0]))
  expect line<T>([0, most - one]).plus(ones) == line<T>([one, most])
  expect line<T>([one, least + one]).minus(ones) == line<T>([0, least])
  expect line<T>([0, most]).plus(ones) fails Overflow { cell: at(1, 0) }
  expect line<T>([one, least]).minus(ones) fails Overflow { cell: at(1, 0) }
  if least != 0 {
    expect line<T>([0, least]).plus(zeros.minus(ones)) fails Overflow { cell: at(1, 0) }
    expect line<T>([0, most]).minus(zeros.minus(ones)) fails Overflow { cell: at(1, 0) }
  }
}

type Usd = Decimal(2)
type Rides = distinct u16

test "each type's results go to its limits, and no further" {
  check_limits<u8>(u8.min_value(), u8.max_value(), 1)
  check_limits<u16>(u16.min_value(), u16.max_value(), 1)
  check_limits<u32>(u32.min_value(), u32.max_value(), 1)
  check_limits<u64>(u64.min_value(), u64.max_value(), 1)
  check_limits<i8>(i8.min_value(), i8.max_value(), 1)
  check_limits<i16>(i16.min_value(), i16.max_value(), 1)
  check_limits<i32>(i32.min_value(), i32.max_value(), 1)
  check_limits<Int>(Int.min_value(), Int.max_value(), 1)
  check_limits<i128>(i128.min_value(), i128.max_value(), 1)
  check_limits<Usd>(Usd.units(Int.min_value()), Usd.units(Int.max_value()), 0.01)
  check_limits<Duration>(-(1 << 60) * 1us, (1 << 60) * 1us, 1us)
  check_limits<Rides>(0, 65_535, 1)
}

test "floats follow their usual arithmetic" {
  (most, infinity) = (F64.max_value(), F64.infinity())
  expect line<F64>([0.1, most]).plus(line<F64>([0.2, most])) == line<F64>([0.1 + 0.2, infinity])
  expect line<F64>([infinity, 1.0])
      .minus(line<F64>([infinity, 3.0]))
      .entries()
      .map(entry => "{entry.1}")
    == ["NaN", "-2"]
  expect line<F32>([1.5]).plus(line<F32>([2.0])).minus(line<F32>([0.25])) == line<F32>([3.25])
}

test "a cell that only one map has isn't worked out, so it can't overflow or leave a trace" {
  expect line<u8>([9, none, 9, 9]).minus(line<u8>([1, 5, none, 2])) == line<u8>([8, none, none, 7])
}

fn added(a: HexMap<u8>, sign: Int, b: HexMap<u8>) -> HexMap<u8> {
  if sign > 0 { a.plus(b) } else { a.minus(b) }
}

test "a sum or a difference is exact, or names the first cell that doesn't fit" (two: Two) {
  (a, b) = two.maps()
  sign = each(1, -1)
  exact =
    a.entries().filter_map(((cell, value)) => (cell, Int(value) + sign * Int(try b.get(cell))))
  if exact.first_where(entry => not (0 <= entry.1 <= 255)) is some((cell, _)) {
    expect added(a, sign, b) fails Overflow { cell }
  } else {
    expect added(a, sign, b) == in_bytes(HexMap.from_pairs(a.orientation, exact))
  }
}

test "a sum takes no room for the distance between its maps" {
  (tops, corner) = (each(Orientation.all), at(max_distance, 0).turned(each(0..6)))
  (far, opposite) =
    (HexMap.from_pairs(tops, [(corner, 1)]), HexMap.from_pairs(tops, [(corner.turned(3), 1)]))
  expect far.plus(opposite).cell_count() == 0
  expect far.plus(far).entries() == [(corner, 2)]
}

test "a refusal says what was wrong" {
  overflow = Overflow { cell: at(1, -2) }
  expect "{overflow}" == "the result at (1, -2) doesn't fit its type"

  (tops, clash) = (DifferentTops {}, Clash { cell: at(1, -2) })
  expect "{tops}" == "one map has pointy tops, and the other has flat ones"
  expect "{clash}" == "the maps have different values at (1, -2)"
}
