// Runs maps that have few cells over a wide region. Each call has to take under a second, which is
// far more than their cells, rows and columns need, and far less than their area would.
import hexmap { HexMap, Layout, Mirror, Orientation }
import /bench/sparse_maps { at, city_and_stray, corners, n, pickups, roads }

fn check(holds: Bool, rule: Str) {
  if not holds { panic("broken: {rule}") }
}

// Other scripts run beside this one and may hold it up, so a call gets three tries.
fn quickly<R, E>(name: Str, call: fn() -> R fails E) -> R fails E {
  for _ in 0..3 {
    start = Clock.monotonic()
    answer = call()
    if Clock.monotonic() - start < 1s { return answer }
  }

  panic("broken: {name} takes under a second")
}

fn check_corners() {
  map = corners()
  check(
    quickly("turning the corners", () => map.turned(2)).entries()
      == [(at(-n, 0), 3), (at(0, 0), 1), (at(-2 * n, n), 4), (at(-n, n), 2)],
    "the corners turn by 120 degrees",
  )

  check(
    quickly("turning the corners", () => map.turned(5)).entries()
      == [(at(n, -n), 2), (at(2 * n, -n), 4), (at(0, 0), 1), (at(n, 0), 3)],
    "the corners turn by 300 degrees",
  )

  check(
    quickly("giving the corners flat tops", () => map.with_orientation(:flat_top)).entries()
      == [(at(0, 0), 1), (at(0, n), 3), (at(n, 0), 2), (at(n, n), 4)],
    "the corners keep their cells with flat tops",
  )
}

fn check_pickups() {
  map = pickups()
  var turned = quickly("turning the pickups", () => map.turned(1))
  check(turned.cell_count() == 20_000, "no pickup is lost")
  for (cell, value) in [(at(0, 0), 0), (at(-7919, 7969), 1), (at(-746_100, 1_746_050), 19_999)] {
    check(turned.get(cell) == value, "a pickup turns with its cell")
  }

  for _ in 0..5 {
    turned = quickly("turning the pickups again", () => turned.turned(1))
  }

  check(turned == map, "six turns restore the pickups")
}

fn check_roads() {
  map = roads()
  for (turns, ends) in [
    (1, [at(0, 999_999), at(-999_999, 500_000)]),
    (4, [at(0, -999_999), at(999_999, -500_000)]),
  ] {
    turned = quickly("turning the roads", () => map.turned(turns))
    check(turned.cell_count() == 1_999_999, "the roads lose no cell")
    check(ends.all(end => turned.get(end) == 1), "the roads' ends turn")
  }
}

// Makes every turn, mirror, change of tops and grid, and looks for the first and last cells in
// each.
fn check_every_call(name: Str, start: HexMap<Int>) {
  entries = start.entries()
  ends = [entries[0], entries[entries.size - 1]]
  var map = start
  for tops in [Orientation.flat_top, :pointy_top] {
    map = quickly("changing the tops of {name}", () => map.with_orientation(tops))
    for turns in 0..6 {
      turned = quickly("turning {name}", () => map.turned(turns))
      check(ends.all(((cell, value)) => turned.get(cell.turned(turns)) == value), "{name} turn")
    }

    for mirror in Mirror.all {
      mirrored = quickly("mirroring {name}", () => map.mirrored(mirror))
      check(
        ends.all(((cell, value)) => mirrored.get(cell.mirrored(mirror, tops)) == value),
        "{name} are mirrored",
      )
    }

    for layout in Layout.all.filter(target => target.orientation == tops) {
      grid = quickly("writing {name} in {layout}", () => map.to_grid(layout))
      for (cell, value) in ends {
        slot = layout.slot_of(cell)
        check(grid.get(slot.column, slot.row) == value, "{name} are in their slots")
      }
    }
  }
}

fn main() {
  check_corners()
  check_pickups()
  check_roads()
  check_every_call("the corners", corners())
  check_every_call("the pickups", pickups())
  check_every_call("the roads", roads())
  check_every_call("a city and a stray cell", city_and_stray())
}
