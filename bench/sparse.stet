// Times a map that has few cells over a wide region. The argument names the map. Each is run by
// itself, so that a tool such as `time` can give its peak memory.
import hexmap { HexMap, Layout, Mirror, Orientation }
import random
import ./sparse_maps { at, city_and_stray, corners, n, roads }

type Sample = corners | scattered | roads | stray | crowded

// Each cell has a column of its own, so none is listed twice.
fn scattered(count: Int) -> HexMap<Int> {
  var rng = random.new(1)
  HexMap.from_pairs(:pointy_top, List.filled_by(count, i => (at(i * (n / count), rng.below(n)), 1)))
}

fn Sample.map(self) -> HexMap<Int> {
  match self {
    :corners => corners()
    :scattered => scattered(20_000)
    :roads => roads()
    :stray => city_and_stray()
    :crowded => scattered(n)
  }
}

// The work returns a count, which is checked so that the work isn't dropped.
fn time<E>(work: fn() -> Int fails E) -> Duration fails E {
  start = Clock.monotonic()
  if work() <= 0 { panic("no sample is empty") }
  Clock.monotonic() - start
}

fn main() -> u8 {
  sample = Sample.from_name(Env.args().first() else "") else {
    Log.line("give corners, scattered, roads, stray or crowded")
    return 2
  }

  var map = sample.map(), turn = 0s, mirror = 0s, change = 0s, write = 0s
  for tops in [Orientation.flat_top, :pointy_top] {
    start = Clock.monotonic()
    map = map.with_orientation(tops)
    change = max(change, Clock.monotonic() - start)
    for turns in 1..6 { turn = max(turn, time(() => map.turned(turns).cell_count())) }
    for way in Mirror.all {
      mirror = max(mirror, time(() => map.mirrored(way).cell_count()))
    }

    for layout in Layout.all {
      if layout.orientation == tops { write = max(write, time(() => map.to_grid(layout).width)) }
    }
  }

  Console.print("the slowest turn: {turn.ms()} ms")
  Console.print("the slowest mirror: {mirror.ms()} ms")
  Console.print("the slowest change of tops: {change.ms()} ms")
  Console.print("the slowest grid: {write.ms()} ms")
  0
}
