// Times each operation on a square map. The argument is the length of its side, such as 2000.
import hexmap { Bearing, Hex, HexMap }
import random

const rounds = 9

// Prints the best of several rounds. The work returns a count of cells, so that it isn't dropped.
fn time<E>(name: Str, work: fn() -> Int fails E) fails E {
  var best = 1h, cells = 0
  for _ in 0..rounds {
    start = Clock.monotonic()
    cells = work()
    best = min(best, Clock.monotonic() - start)
  }

  (milliseconds, each_cell) = (best.float_seconds() * 1e3, best.float_seconds() * 1e9 / F64(cells))
  Console.print(
    "{name.pad_end(34)}{milliseconds.to_fixed(3)} ms, {each_cell.to_fixed(2)} ns a cell"
  )
}

fn time_map<T: Plain + Addable>(kind: Str, side: Int, values: [T]) {
  map = HexMap.from_values(:odd_rows, side, side, copy values)
  time("{kind}: rows to slanted", () => map.to_grid(:slanted_rows).height * side)
  time("{kind}: columns to slanted", () => {
    HexMap.from_values(:odd_columns, side, side, copy values).to_grid(:slanted_columns).width * side
  })

  for turns in 1..6 {
    time("{kind}: turn {turns}", () => map.turned(turns).cell_count())
  }

  time("{kind}: mirror", () => map.mirrored(:east_west).cell_count())

  var rng = random.new(1)
  cells = values.map(value => if rng.below(100) == 0 { none } else { some(value) })
  time(
    "{kind}: read with 1% holes",
    () => HexMap.from_cells(:odd_rows, side, side, cells).cell_count(),
  )
  holed = HexMap.from_cells(:odd_rows, side, side, cells)
  time("{kind}: turn with 1% holes", () => holed.turned(1).cell_count())

  stations = List.filled_by(side * side / 40 + 1, _ => {
    hexmap.Layout.odd_rows.hex_at(rng.below(side), rng.below(side)) else panic("it's on the map")
  })

  for radius in [1, 3, 10] {
    time("{kind}: neighborhoods of radius {radius}", () => {
      map.neighborhoods(
        stations,
        radius,
        Hex { q: side / 4, r: side / 2 },
        map.ring_start(),
      ).cells.size
    })
  }
}

fn main() -> u8 {
  side = (Env.args().first()?.to_int() else 0)
  if not (1 <= side <= 1 << 20) {
    Log.line("give the length of the map's side, such as 2000")
    return 2
  }

  time_map("Int", side, List<Int>.filled_by(side * side, i => i))
  time_map("i32", side, List<i32>.filled_by(side * side, i => i32.wrap(i)))
  0
}
