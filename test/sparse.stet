// Runs maps that have few cells over a wide region. Each call has to take under a second, which is
// far more than their cells, rows and columns need, and far less than their area would.
import hexmap { Hex, HexMap, Orientation }

const n = 1_000_000

fn check(holds: Bool, rule: Str) {
  if not holds { panic("broken: {rule}") }
}

fn quickly<R, E>(name: Str, call: fn() -> R fails E) -> R fails E {
  start = Clock.monotonic()
  answer = call()
  time = Clock.monotonic() - start
  check(time < 1s, "{name} takes under a second, and not {time}")
  answer
}

fn at(q: Int, r: Int) -> Hex { Hex { q, r } }

fn corners(tops: Orientation) -> HexMap<Int> {
  HexMap.from_pairs(tops, [(at(0, 0), 1), (at(n, 0), 2), (at(0, n), 3), (at(n, n), 4)])
}

fn pickups() -> HexMap<Int> {
  pairs = List.filled_by(20_000, i => (at(50 * i, 7919 * i * i % 1_000_003), i))
  HexMap.from_pairs(:pointy_top, pairs)
}

fn ones(width: Int, height: Int) -> HexMap<Int> {
  HexMap.from_values(:odd_rows, width, height, List<Int>.filled(width * height, 1))
}

fn check_corners() {
  map = corners(:pointy_top)
  check(
    quickly("turning the corners", () => map.turned(2)).entries()
      == [(at(-n, 0), 3), (at(0, 0), 1), (at(-2 * n, n), 4), (at(-n, n), 2)],
    "the corners turn by 120 degrees",
  )

  check(
    quickly("turning the corners", () => map.turned(5)).entries()
      == [(at(n, -n), 2), (at(2 * n, -n), 4), (at(0, 0), 1), (at(n, 0), 3)],
    "the corners turn by 300 degrees",
  )

  check(
    quickly("giving the corners flat tops", () => map.with_orientation(:flat_top)).entries()
      == [(at(0, 0), 1), (at(0, n), 3), (at(n, 0), 2), (at(n, n), 4)],
    "the corners keep their cells with flat tops",
  )
}

fn check_pickups() {
  map = pickups()
  var turned = quickly("turning the pickups", () => map.turned(1))
  check(turned.cell_count() == 20_000, "no pickup is lost")
  for (cell, value) in [(at(0, 0), 0), (at(-7919, 7969), 1), (at(-746_100, 1_746_050), 19_999)] {
    check(turned.get(cell) == value, "a pickup turns with its cell")
  }

  for _ in 0..5 {
    turned = quickly("turning the pickups again", () => turned.turned(1))
  }

  check(turned == map, "six turns restore the pickups")
}

fn check_roads() {
  roads = ones(n, 1).joined(ones(1, n), :refuse)
  for (turns, ends) in [
    (1, [at(0, 999_999), at(-999_999, 500_000)]),
    (4, [at(0, -999_999), at(999_999, -500_000)]),
  ] {
    turned = quickly("turning the roads", () => roads.turned(turns))
    check(turned.cell_count() == 1_999_999, "the roads lose no cell")
    check(ends.all(end => turned.get(end) == 1), "the roads' ends turn")
  }
}

fn main() {
  check_corners()
  check_pickups()
  check_roads()
}
