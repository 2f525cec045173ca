// Runs maps of two million cells, which are enough to be shared among real threads.
import hexmap { Bearing, Hex, HexMap, Layout, Overflow, RingOverflow }
import random

fn check(holds: Bool, rule: Str) {
  if not holds { panic("broken: {rule}") }
}

// Every value differs, and the two extreme Ints are among them. One slot in 101 is a hole.
fn demand(index: Int) -> Int? {
  match index {
    1 => Int.min_value()
    2 => Int.max_value()
    else => if index % 101 == 100 { none } else { index }
  }
}

fn check_map(source: Layout, width: Int, height: Int) {
  cells = List.filled_by(width * height, index => demand(index))
  map = HexMap.from_cells(source, width, height, cells)
  check(map.to_grid(source).cells() == cells, "a map is written as it was read")

  entries = map.entries()
  samples = List.filled_by(5000, i => entries[i * (entries.size - 1) / 4999])
  var turned = map.turned(1)
  for turns in 1..6 {
    check(turned == map.turned(turns), "turns add up")
    check(
      samples.all(((cell, value)) => turned.get(cell.turned(turns)) == value),
      "values turn with their cells",
    )

    turned = turned.turned(1)
  }

  check(turned == map, "six turns restore the map")
  check(map.mirrored(:east_west).mirrored(:north_south) == map.turned(3), "two mirrors make a turn")

  stations = samples.map(entry => entry.0)
  facing = Bearing.from_degrees(45.0) else panic("45 is finite")
  found = map.neighborhoods(stations, 4, stations[2500], facing)
  offsets = found.offsets()
  for i, station in stations {
    for position, offset in offsets {
      step = offset.turned(-found.turns[i])
      expected = map.get(Hex { q: station.q + step.q, r: station.r + step.r })
      check(found.list(i)[position] == expected, "a list has its station's cells")
    }
  }
}

// The city of bench/week.stet. Every answer is compared with looking a slot up in the source.
fn check_city(source: Layout) {
  side = 1000
  var rng = random.new(1)
  cells = List<Int?>.filled_by(side * side, i => {
    from_middle = (2 * (i % side) + 1 - side).pow(2) + (2 * (i / side) + 1 - side).pow(2)
    if from_middle <= side * side and rng.below(100) > 0 { i } else { none }
  })

  city = HexMap.from_cells(source, side, side, cells)
  check(city.cell_count() == cells.count(cell => cell is not none), "no cell is lost")

  slanted: Layout = if city.orientation == :pointy_top { :slanted_rows } else { :slanted_columns }
  grid = city.to_grid(slanted)
  for i, found in grid.cells() {
    cell = Hex { q: grid.left + i % grid.width, r: grid.top + i / grid.width }
    check(found == look_up(source, side, cells, cell), "a grid has each cell in its slot")
  }

  for turns in 0..6 {
    entries = city.turned(turns).mirrored(:east_west).entries()
    check(entries.size == city.cell_count(), "a turn and a mirror lose no cell")
    for (cell, value) in entries {
      original = cell.mirrored(:east_west, city.orientation).turned(-turns)
      check(value == look_up(source, side, cells, original), "each value moves with its cell")
    }
  }

  stations = List.filled_by(20_000, _ => {
    source.hex_at(rng.below(side), rng.below(side)) else panic("it's in range")
  })

  around = city.neighborhoods(stations, 5, stations[0], city.ring_start())
  offsets = around.offsets()
  for i, station in stations {
    toward = Bearing.between(station, stations[0], city.orientation)
    turn = toward.map(bearing => bearing.turn_toward(city.ring_start())) else 0
    check(around.turns[i] == turn, "a station takes the closest turn")
    var totals = List<Int?>.filled(6, 0)
    for position, offset in offsets {
      step = offset.turned(-turn)
      expected = look_up(source, side, cells, Hex { q: station.q + step.q, r: station.r + step.r })
      check(around.list(i)[position] == expected, "a list has its station's cells")
      distance = step.distance(Hex { q: 0, r: 0 })
      totals[distance] = sum_of(totals[distance], expected)
    }

    check(around.ring_totals(i) == totals, "a total has its ring's cells")
  }
}

fn sum_of(a: Int?, b: Int?) -> Int? { try a + try b }

// Each of 700 rings has the largest Int in one half and its negative in the other, so it goes far
// out of range before it comes back to zero.
fn check_wide_rings() {
  (radius, most) = (700, Int.max_value())
  side = 2 * radius + 1
  values = List.filled_by(side * side, i => (i - side * side / 2).sign() * most)
  map = HexMap.from_values_at(:slanted_rows, -radius, -radius, side, side, values)
  for turn in 0..6 {
    around = map.neighborhoods_turned([Hex { q: 0, r: 0 }], radius, [turn])
    check(around.ring_totals(0) == List<Int?>.filled(radius + 1, 0), "a total that fits is given")
  }

  _ = map.neighborhoods_turned([Hex { q: 0, r: 1 }], radius, [0])
      .ring_totals(0) catch RingOverflow(e) {
    check(e.distance == 1, "the nearest overflow is named")
    return
  }

  panic("broken: a total that doesn't fit is refused")
}

// Puts a city of a million slots together from tiles, far from (0, 0), and compares it with a
// rival.
fn check_sources(source: Layout) {
  (side, left, top) = (1000, -333, (1 << 59) + 1)
  cells = List.filled_by(side * side, index => demand(index))
  city = HexMap.from_cells_at(source, left, top, side, side, cells)
  var joined = HexMap<Int>.from_pairs(source.orientation, [])
  for n in 0..25 {
    // The tiles come in a scattered order, and each shares a margin with the next.
    (column, row) = (n * 7 % 5 * 200, n * 7 % 25 / 5 * 200)
    (width, height) = (min(203, side - column), min(203, side - row))
    tile = List.filled_by(width * height, i => cells[(row + i / width) * side + column + i % width])
    placed = HexMap.from_cells_at(source, left + column, top + row, width, height, tile)
    joined = joined.joined(placed, :refuse)
  }

  check(joined == city, "tiles make the city")
  check(
    HexMap.from_pairs(city.orientation, city.entries().reversed()) == city,
    "cells make the city",
  )

  rival = city.moved(3, 7)
  check(rival.moved(-3, -7) == city, "the opposite move undoes a move")

  // The two extreme Ints are in the city's margin, which the rival doesn't cover.
  inner = city.minus(city).plus(rival.minus(rival))
  (ours, theirs) = (city.plus(inner), rival.moved(-6, -14).plus(inner))
  differences = ours.entries().filter_map(((cell, value)) => (cell, value - try theirs.get(cell)))
  check(ours.minus(theirs).entries() == differences, "a difference has the cells that both have")

  // Every band has cells that overflow, and each is on some thread.
  huge =
    HexMap.from_pairs(city.orientation, ours.entries().map(entry => (entry.0, Int.max_value())))
  _ = huge.plus(ours) catch Overflow(e) {
    check(e.cell == ours.entries()[0].0, "the first overflow is named")
    return
  }

  panic("broken: an overflow is refused")
}

fn look_up(source: Layout, side: Int, cells: [Int?], cell: Hex) -> Int? {
  slot = source.slot_of(cell)
  if not (0 <= slot.column < side and 0 <= slot.row < side) { return none }
  cells[slot.row * side + slot.column]
}

fn main() {
  for source in Layout.all { check_city(source) }
  for source in Layout.all { check_sources(source) }
  check_wide_rings()
  check_map(:odd_rows, 1500, 1401)
  check_map(:even_columns, 1401, 1500)

  // Padded to a rectangle, these would have 10^10 cells or more after a turn.
  check_map(:even_rows, 200_000, 1)
  check_map(:odd_rows, 2, 200_000)
}
