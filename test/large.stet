// Runs maps of two million cells, which are enough to be shared among real threads.
import hexmap { Bearing, Hex, HexMap, Layout }

fn check(holds: Bool, rule: Str) {
  if not holds { panic("broken: {rule}") }
}

// Every value differs, and the two extreme Ints are among them. One slot in 101 is a hole.
fn demand(index: Int) -> Int? {
  match index {
    1 => Int.min_value()
    2 => Int.max_value()
    else => if index % 101 == 100 { none } else { index }
  }
}

fn check_map(source: Layout, width: Int, height: Int) {
  cells = List.filled_by(width * height, index => demand(index))
  map = HexMap.from_cells(source, width, height, cells)
  check(map.to_grid(source).cells() == cells, "a map is written as it was read")

  entries = map.entries()
  samples = List.filled_by(5000, i => entries[i * (entries.size - 1) / 4999])
  var turned = map.turned(1)
  for turns in 1..6 {
    check(turned == map.turned(turns), "turns add up")
    check(
      samples.all(((cell, value)) => turned.get(cell.turned(turns)) == value),
      "values turn with their cells",
    )

    turned = turned.turned(1)
  }

  check(turned == map, "six turns restore the map")
  check(map.mirrored(:east_west).mirrored(:north_south) == map.turned(3), "two mirrors make a turn")

  stations = samples.map(entry => entry.0)
  facing = Bearing.from_degrees(45.0) else panic("45 is finite")
  found = map.neighborhoods(stations, 4, stations[2500], facing)
  offsets = found.offsets()
  for i, station in stations {
    for position, offset in offsets {
      step = offset.turned(-found.turns[i])
      expected = map.get(Hex { q: station.q + step.q, r: station.r + step.r })
      check(found.list(i)[position] == expected, "a list has its station's cells")
    }
  }
}

fn main() {
  check_map(:odd_rows, 1500, 1401)
  check_map(:even_columns, 1401, 1500)

  // Padded to a rectangle, these would have 10^10 cells or more after a turn.
  check_map(:even_rows, 200_000, 1)
  check_map(:odd_rows, 2, 200_000)
}
