// The laws that relate several calls. This file is only here for its proofs.
import ./entries { is_before }
import ./hex { Hex, Mirror, Orientation, Turn }
import ./hexmap {
  Bearing, Checked, Clash, DifferentTops, HexMap, MovedTooFar, Neighborhoods, OnClash, Overflow,
  PlacedTooFar, RepeatedCell, RingOverflow, WrongOrientation, WrongSize, same_map,
}
import ./layout { Layout, Slot }
import ./order {
  Radius, is_within, offset_has_a_place, offset_in_ring, position_of, ring_of, turn_slides_a_ring,
}
import ./reading { cell_in }
import ./totals { exact, exact_total, has_absent, in_order, is_integer }

pub proof fn turns_keep_neighbors(a: Hex, b: Hex, turns: Int) {
  claim a.turned(turns).distance(b.turned(turns)) == a.distance(b)
}

pub proof fn six_turns_restore_a_cell(cell: Hex) {
  claim cell.turned(1).turned(1).turned(1).turned(1).turned(1).turned(1) == cell
}

// A function that left every cell alone would obey the two laws above, but not this one.
pub proof fn a_turn_is_sixty_degrees(cell: Hex) {
  claim cell.turned(1).distance(cell) == cell.distance(Hex { q: 0, r: 0 })
}

pub proof fn turns_add_up(cell: Hex, first: i32, second: i32) {
  claim cell.turned(first).turned(second) == cell.turned(Int(first) + second)
}

pub proof fn mirrors_keep_neighbors(a: Hex, b: Hex, mirror: Mirror, orientation: Orientation) {
  claim a.mirrored(mirror, orientation).distance(b.mirrored(mirror, orientation)) == a.distance(b)
}

pub proof fn two_mirrors_restore_a_cell(cell: Hex, mirror: Mirror, orientation: Orientation) {
  claim cell.mirrored(mirror, orientation).mirrored(mirror, orientation) == cell
}

pub proof fn a_shear_can_be_undone(cell: Hex, steps: i32, orientation: Orientation) {
  claim if cell.sheared(steps, orientation) is some(moved) {
    moved.sheared(-Int(steps), orientation) == cell
  }
}

pub proof fn every_cell_has_its_own_slot(layout: Layout, cell: Hex) {
  claim layout.hex_at(layout.slot_of(cell).column, layout.slot_of(cell).row) == cell
}

pub proof fn every_slot_has_its_own_cell(layout: Layout, column: Int, row: Int) {
  claim if layout.hex_at(column, row) is some(cell) { layout.slot_of(cell) == Slot { column, row } }
}

pub proof fn layouts_keep_neighbors(layout: Layout, a: Hex, b: Hex) {
  claim (a.distance(b) == 1) == slots_touch(layout, layout.slot_of(a), layout.slot_of(b))
}

// Whether two slots' hexagons share an edge when they're drawn as the layout's name says.
spec fn slots_touch(layout: Layout, a: Slot, b: Slot) -> Bool {
  (a_line, a_halves) = drawn_at(layout, a)
  (b_line, b_halves) = drawn_at(layout, b)
  (lines, halves) = ((a_line - b_line).abs(), (a_halves - b_halves).abs())
  (lines == 0 and halves == 2) or (lines == 1 and halves == 1)
}

// The straight line of hexagons that a slot is in, and how many half cells along it.
spec fn drawn_at(layout: Layout, slot: Slot) -> (Int, Int) {
  match layout {
    :odd_rows => (slot.row, 2 * slot.column + slot.row.floor_mod(2))
    :even_rows => (slot.row, 2 * slot.column - slot.row.floor_mod(2))
    :slanted_rows => (slot.row, 2 * slot.column + slot.row)
    :odd_columns => (slot.column, 2 * slot.row + slot.column.floor_mod(2))
    :even_columns => (slot.column, 2 * slot.row - slot.column.floor_mod(2))
    :slanted_columns => (slot.column, 2 * slot.row + slot.column)
  }
}

// Six turns give back the very same map, down to how it's stored.
pub fn after_six_turns<T: Plain + Addable>(map: HexMap<T>) -> HexMap<T> {
  claim identical(result, map)

  var turned = map.turned(1)
  for turns in 1..6 {
    invariant every cell: Hex { identical(turned.at(cell.turned(turns)), map.at(cell)) }

    spec before = turned
    turned = turned.turned(1)

    // Each value follows its cell, whose turns add up.
    prove every cell: Hex { identical(turned.at(cell.turned(turns + 1)), map.at(cell)) } by {
      turns_add_up(cell, i32(turns), 1)
      prove identical(turned.at(cell.turned(turns).turned(1)), before.at(cell.turned(turns)))
    }
  }

  proof same_map(turned, map)
  turned
}

// So do two mirrors.
pub fn after_two_mirrors<T: Plain + Addable>(map: HexMap<T>, mirror: Mirror) -> HexMap<T> {
  claim identical(result, map)

  once = map.mirrored(mirror)
  twice = once.mirrored(mirror)

  proof same_map(twice, map)
  twice
}

// So do a move and the opposite move, and only the first of them can be refused.
pub fn after_opposite_moves<T: Plain + Addable>(map: HexMap<T>, q: Int, r: Int) -> HexMap<T>
    fails MovedTooFar {
  claim fails == any cell: Hex { map.at(cell) is not none and cell.moved(q, r) is none }
  claim if succeeds { identical(result, map) }

  back = map.moved(q, r).moved(-q, -r)
  proof same_map(back, map)
  back
}

// So does reading any of its grids at that grid's left and top, which is never refused.
pub fn read_from_its_grid<T: Plain + Addable>(map: HexMap<T>, target: Layout) -> HexMap<T>
    fails WrongOrientation | WrongSize | PlacedTooFar {
  claim fails == (target.orientation != map.orientation)
  claim if succeeds { identical(result, map) }

  grid = map.to_grid(target)
  (width, height, cells) = (grid.width, grid.height, grid.cells())
  prove every row in 0..height {
    every column in 0..width {
      identical(
        cell_in(width, height, cells, column, row),
        grid.at(grid.left + column, grid.top + row),
      )
    }
  } by {
    index = row * width + column
    prove 0 <= index < width * height and index / width == row and index % width == column
    unfold grid.listed(index)
    unfold cell_in(width, height, cells, column, row)
  }

  back = HexMap.from_cells_at(target, grid.left, grid.top, width, height, cells)
  proof same_map(back, map)
  back
}

// And so does building it from its own list of cells, which is never refused either.
pub fn built_from_its_cells<T: Plain + Addable>(map: HexMap<T>) -> HexMap<T> fails RepeatedCell {
  claim succeeds and identical(result, map)

  listed = map.entries()
  prove every j in 0..listed.size {
    every i in 0..j { is_before(listed[i].0, listed[j].0, map.orientation) }
  }

  back = HexMap.from_pairs(map.orientation, listed)
  proof same_map(back, map)
  back
}

// Each cell of a turned map, present or not, holds what just one cell did. So nothing is invented.
pub fn after_a_turn<T: Plain + Addable>(map: HexMap<T>, turns: Turn) -> HexMap<T> {
  claim every cell: Hex { identical(result.at(cell), map.at(cell.turned(-turns))) }

  map.turned(turns)
}

// However two maps of integers were made, they're == just when their tops and cells are.
pub proof fn equal_maps_have_the_same_cells(a: HexMap<Int>, b: HexMap<Int>) {
  claim (a == b)
    == (a.orientation == b.orientation and every cell: Hex { a.at(cell) == b.at(cell) })

  if a.orientation == b.orientation and every cell: Hex { a.at(cell) == b.at(cell) } {
    same_map(a, b)
  }
}

// Zero demand is never mistaken for absence. This follows one slot of a source through a turn, to a
// list, by the calls that a user makes. A slot beyond the source has to read as none.
pub fn listed_after_a_turn(
  source: Layout,
  width: Size,
  height: Size,
  cells: [Int?],
  turns: Turn,
  cell: Hex,
) -> Int? fails WrongSize {
  spec slot = source.slot_of(cell)

  claim fails == (width * height != cells.size)
  claim if succeeds {
    is_inside = 0 <= slot.column < width and 0 <= slot.row < height
    result == if is_inside { cells[slot.row * width + slot.column] } else { none }
  }

  map = HexMap.from_cells(source, width, height, cells).turned(turns)
  lists = map.neighborhoods_turned([cell.turned(turns)], 1, [0])
  spec center = Hex { q: 0, r: 0 }
  prove is_within(center, 1) and position_of(center) == 0
  prove lists.at(0, position_of(center)) == map.at(cell.turned(turns))
  lists.list(0)[0]
}

// Whether a map has some of a city's cells, and nothing else.
spec fn is_part<T: Plain + Addable>(part: HexMap<T>, city: HexMap<T>) -> Bool {
  part.orientation == city.orientation and every cell: Hex {
    part.at(cell) is none or identical(part.at(cell), city.at(cell))
  }
}

// Parts of one city never clash, and if they cover it, then in any order they join into that city.
pub fn joined_from_parts<T: Plain + Addable>(
  city: HexMap<T>,
  parts: [HexMap<T>],
  on_clash: OnClash,
) -> HexMap<T> fails RepeatedCell | DifferentTops | Clash {
  claim if every part in parts { is_part(part, city) } {
    succeeds
      and if every cell: Hex {
        city.at(cell) is none or any part in parts { part.at(cell) is not none }
      } {
        identical(result, city)
      }
  }

  spec are_parts = every part in parts { is_part(part, city) }
  var joined = HexMap<T>.from_pairs(city.orientation, [])
  for i, part in parts {
    invariant if are_parts { is_part(joined, city) }
    invariant every k in 0..i {
      every cell: Hex { parts[k].at(cell) is none or joined.at(cell) is not none }
    }

    joined = joined.joined(part, on_clash)
  }

  proof if are_parts and every cell: Hex { city.at(cell) is none or joined.at(cell) is not none } {
    same_map(joined, city)
  }

  joined
}

// A tile that's read at its place has just the cells that the city has there, so it's such a part.
pub fn read_as_a_tile<T: Plain + Addable>(
  source: Layout,
  city_width: Size,
  city_height: Size,
  city_cells: [T?],
  left: Size,
  top: Size,
  width: Size,
  height: Size,
  cells: [T?],
) -> (HexMap<T>, HexMap<T>) fails WrongSize | PlacedTooFar {
  spec is_cut_out = every row in 0..height {
    every column in 0..width {
      identical(
        cell_in(width, height, cells, column, row),
        cell_in(city_width, city_height, city_cells, left + column, top + row),
      )
    }
  }

  claim fails == (city_width * city_height != city_cells.size or width * height != cells.size)
  claim if succeeds and is_cut_out {
    (city, tile) = result
    is_part(tile, city) and every cell: Hex {
      Slot { column, row } = source.slot_of(cell)
      if left <= column < left + width and top <= row < top + height {
        identical(tile.at(cell), city.at(cell))
      }
    }
  }

  (
    HexMap.from_cells(source, city_width, city_height, city_cells),
    HexMap.from_cells_at(source, left, top, width, height, cells),
  )
}

// Floats clash unless they're equal or both NaNs. These words don't share the code's test for a
// NaN.
pub proof fn when_floats_clash(a: HexMap<F64>, b: HexMap<F64>, cell: Hex) {
  claim a.clashes(b, cell)
    == (a.at(cell) is some(x)
      and b.at(cell) is some(y)
      and if x.is_nan() or y.is_nan() { x.is_nan() != y.is_nan() } else { x < y or y < x })
}

// The exact sum or difference in a cell, which has no limit, or none unless both maps have that
// cell.
spec fn exactly(a: Int?, b: Int?, subtracts: Bool) -> Int? {
  if subtracts { try a - try b } else { try a + try b }
}

fn added<T: Plain + Checked>(a: HexMap<T>, b: HexMap<T>, subtracts: Bool) -> HexMap<T>
    fails DifferentTops | Overflow {
  if subtracts { a.minus(b) } else { a.plus(b) }
}

// No sum or difference treats an absent cell as zero or wraps around, and none that fits is
// refused.
pub fn add_u8s(a: HexMap<u8>, b: HexMap<u8>, subtracts: Bool) -> HexMap<u8>
    fails DifferentTops | Overflow {
  claim if fails Overflow { cell } {
    exactly(a.at(cell), b.at(cell), subtracts) is some(n)
      and not (u8.min_value() <= n <= u8.max_value())
  }

  claim if succeeds {
    every cell: Hex {
      result.at(cell) == exactly(a.at(cell), b.at(cell), subtracts)
    }
  }

  added(a, b, subtracts)
}

pub fn add_i32s(a: HexMap<i32>, b: HexMap<i32>, subtracts: Bool) -> HexMap<i32>
    fails DifferentTops | Overflow {
  claim if fails Overflow { cell } {
    exactly(a.at(cell), b.at(cell), subtracts) is some(n)
      and not (i32.min_value() <= n <= i32.max_value())
  }

  claim if succeeds {
    every cell: Hex {
      result.at(cell) == exactly(a.at(cell), b.at(cell), subtracts)
    }
  }

  added(a, b, subtracts)
}

pub fn add_ints(a: HexMap<Int>, b: HexMap<Int>, subtracts: Bool) -> HexMap<Int>
    fails DifferentTops | Overflow {
  claim if fails Overflow { cell } {
    exactly(a.at(cell), b.at(cell), subtracts) is some(n)
      and not (Int.min_value() <= n <= Int.max_value())
  }

  claim if succeeds {
    every cell: Hex {
      result.at(cell) == exactly(a.at(cell), b.at(cell), subtracts)
    }
  }

  added(a, b, subtracts)
}

// Floats follow their usual arithmetic, and never overflow.
pub fn add_floats(a: HexMap<F64>, b: HexMap<F64>, subtracts: Bool) -> HexMap<F64>
    fails DifferentTops | Overflow {
  claim fails == (a.orientation != b.orientation)
  claim if succeeds {
    every cell: Hex {
      if a.at(cell) is some(x) and b.at(cell) is some(y) {
        identical(result.at(cell), some(if subtracts { x - y } else { x + y }))
      } else {
        result.at(cell) is none
      }
    }
  }

  added(a, b, subtracts)
}

// The map's own cells at a distance from a station. No turn comes into it.
spec fn ring_around<T: Plain + Addable>(map: HexMap<T>, station: Hex, distance: Radius) -> [T?] {
  range_list(0, max(6 * distance, 1))
    .map(place => map.beside(station, offset_in_ring(distance, place)))
}

// Whether the map has every cell at a distance from a station.
spec fn has_ring<T: Plain + Addable>(map: HexMap<T>, station: Hex, distance: Int) -> Bool {
  every step: Hex {
    if ring_of(step.q, step.r) == distance { map.beside(station, step) is not none }
  }
}

// Whether it has them all, and no value of its type is their total.
spec fn is_too_large<T: Plain + Checked>(map: HexMap<T>, station: Hex, distance: Radius) -> Bool {
  has_ring(map, station, distance) and every value: T {
    exact(value) != exact_total(ring_around(map, station, distance))
  }
}

// Whatever turn a station took, a ring of its list has the same absences and sum as the map's.
proof fn ring_is_the_maps<T: Plain + Checked>(
  map: HexMap<T>,
  lists: Neighborhoods<T>,
  stations: [Hex],
  i: Int,
  distance: Radius,
) {
  require map.is_cut_into(lists, stations), 0 <= i < stations.size, distance <= lists.radius
  claim has_absent(lists.ring_cells(i, distance)) == not has_ring(map, stations[i], distance)
  claim exact_total(lists.ring_cells(i, distance))
    == exact_total(ring_around(map, stations[i], distance))

  (listed, ring) = (lists.ring_cells(i, distance), ring_around(map, stations[i], distance))
  turn = lists.turns[i]
  turn_slides_a_ring(distance, 0, turn)
  start = ring.size - turn * distance

  prove every place, cell in listed { identical(cell, (ring[start..] + ring[..start])[place]) } by {
    turn_slides_a_ring(distance, place, turn)
  }

  prove identical(listed, ring[start..] + ring[..start])
  prove has_absent(listed) == has_absent(ring)
  prove every step: Hex {
    if ring_of(step.q, step.r) == distance and map.beside(stations[i], step) is none {
      has_absent(ring)
    }
  } by {
    offset_has_a_place(step, distance)
    prove ring[position_of(step) - order.ring_at(distance)] is none
  }
}

// Position d of any station's totals is for the map's cells at distance d, whichever turn it took.
// It's none just when one of those is absent, and an integer is refused only if it doesn't fit.
pub fn totals_around<T: Plain + Checked>(
  map: HexMap<T>,
  stations: [Hex],
  radius: Radius,
  turns: [Turn],
  i: Int,
) -> List<T?> fails RingOverflow {
  require turns.size == stations.size, 0 <= i < stations.size
  claim if succeeds { result.size == radius + 1 }
  claim if succeeds {
    every distance, total in result {
      (total is not none) == has_ring(map, stations[i], distance)
        and if is_integer<T>() and total is not none {
          exact(total) == exact_total(ring_around(map, stations[i], distance))
        }
    }
  }

  claim if fails RingOverflow(e) and is_integer<T>() {
    e.station == i
      and 0 <= e.distance <= radius
      and is_too_large(map, stations[i], e.distance)
      and every nearer in 0..e.distance { not is_too_large(map, stations[i], nearer) }
  }

  lists = map.neighborhoods_turned(stations, radius, turns)
  prove every distance in 0..=radius {
    has_absent(lists.ring_cells(i, distance)) == not has_ring(map, stations[i], distance)
      and exact_total(lists.ring_cells(i, distance))
        == exact_total(ring_around(map, stations[i], distance))
  } by {
    ring_is_the_maps(map, lists, stations, i, distance)
  }

  lists.ring_totals(i)
}

// With integers, two turns give a station the same totals, or else the same refusal.
pub fn totals_agree<T: Plain + Checked>(
  map: HexMap<T>,
  station: Hex,
  radius: Radius,
  a: Turn,
  b: Turn,
) -> Bool {
  claim if is_integer<T>() { result }

  first = totals_around(map, [station], radius, [a], 0) catch refusal {
    _ = totals_around(map, [station], radius, [b], 0) catch other { return other == refusal }
    return false
  }

  second = totals_around(map, [station], radius, [b], 0) catch _ { return false }
  first == second
}

// The claims on integers would say nothing if these types weren't counted as integers.
pub proof fn integers_are_exact(a: u8, b: i32, c: Int) {
  claim is_integer<u8>() and is_integer<i32>() and is_integer<Int>()
  claim exact<u8>(a) == a and exact<i32>(b) == b and exact<Int>(c) == c
}

spec fn float_total(cells: [F64?]) -> F64? {
  claim (result is none) == (cells.is_empty() or has_absent(cells))
  claim identical(result, in_order(cells))

  last = try cells.last()
  if cells.size == 1 { last } else { try float_total(cells[..cells.size - 1]) + try last }
}

// Floats are added in the order of the list by their usual arithmetic, and never overflow.
pub fn total_floats(lists: Neighborhoods<F64>, station: Int) -> List<F64?> fails RingOverflow {
  require 0 <= station < lists.turns.size
  claim succeeds and result.size == lists.radius + 1
  claim if succeeds {
    every distance, total in result {
      identical(total, float_total(lists.ring_cells(station, distance)))
    }
  }

  prove every distance in 0..=lists.radius {
    identical(
      float_total(lists.ring_cells(station, distance)),
      in_order(lists.ring_cells(station, distance)),
    )
  }

  lists.ring_totals(station)
}

// Generic code is only proved for the types that it's called with. So this makes every call, for a
// narrow integer, a wide one and a float.
pub fn use_each_type(layout: Layout, cell: Hex, facing: Bearing) {
  use_every_call<u8>(layout, cell, facing)
  use_every_call<i32>(layout, cell, facing)
  use_every_call<Int>(layout, cell, facing)
  use_every_call<F64>(layout, cell, facing)
}

fn use_every_call<T: Plain + Checked>(layout: Layout, cell: Hex, facing: Bearing) {
  map = HexMap<T>.from_values(layout, 0, 0, [])
  _ = HexMap<T>.from_cells(layout, 0, 0, [])
  _ = (after_six_turns(map), after_two_mirrors(map, :east_west), after_a_turn(map, 1))
  _ = (map.get(cell), map.entries(), map.sheared(1), map.with_orientation(:flat_top))
  _ = HexMap<T>.from_values_at(layout, 1, 1, 0, 0, [])
  _ = (after_opposite_moves(map, 1, 1), read_from_its_grid(map, layout), built_from_its_cells(map))
  _ = (joined_from_parts(map, [map], :refuse), read_as_a_tile<T>(layout, 0, 0, [], 0, 0, 0, 0, []))
  _ = (map.plus(map), map.minus(map))
  _ = totals_agree(map, cell, 1, 0, 1)
  grid = map.to_grid(layout)
  lists = map.neighborhoods([cell], 1, cell, facing)
  _ = (grid.get(0, 0), grid.cells(), lists.ring(0, 0), lists.offsets(), lists.ring_totals(0))
}
