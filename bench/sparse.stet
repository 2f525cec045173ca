// Times a map that has few cells over a wide region. The argument names the map. Each is run by
// itself, so that a tool such as `time` can give its peak memory.
import hexmap { Hex, HexMap, Layout, Mirror, Orientation }
import random

const n = 1_000_000

type Sample = corners | scattered | roads | stray | crowded

fn ones(width: Int, height: Int) -> HexMap<Int> {
  HexMap.from_values(:odd_rows, width, height, List<Int>.filled(width * height, 1))
}

fn map_of(places: [(Int, Int)]) -> HexMap<Int> {
  HexMap.from_pairs(:pointy_top, places.map(((q, r)) => (Hex { q, r }, 1)))
}

// Each cell has a column of its own, so none is listed twice.
fn scattered(count: Int) -> HexMap<Int> {
  var rng = random.new(1)
  map_of(List.filled_by(count, i => (i * (n / count), rng.below(n))))
}

fn Sample.map(self) -> HexMap<Int> {
  match self {
    :corners => map_of([(0, 0), (n, 0), (0, n), (n, n)])
    :scattered => scattered(20_000)
    :roads => ones(n, 1).joined(ones(1, n), :refuse)
    :stray => ones(1000, 1000).joined(map_of([(10 * n, 0)]), :refuse)
    :crowded => scattered(n)
  }
}

// The work returns a count, which is checked so that the work isn't dropped.
fn time<E>(work: fn() -> Int fails E) -> Duration fails E {
  start = Clock.monotonic()
  if work() <= 0 { panic("no sample is empty") }
  Clock.monotonic() - start
}

fn main() -> u8 {
  sample = Sample.from_name(Env.args().first() else "") else {
    Log.line("give corners, scattered, roads, stray or crowded")
    return 2
  }

  var map = sample.map(), turn = 0s, mirror = 0s, change = 0s, write = 0s
  for tops in [Orientation.flat_top, :pointy_top] {
    start = Clock.monotonic()
    map = map.with_orientation(tops)
    change = max(change, Clock.monotonic() - start)
    for turns in 1..6 { turn = max(turn, time(() => map.turned(turns).cell_count())) }
    for way in Mirror.all {
      mirror = max(mirror, time(() => map.mirrored(way).cell_count()))
    }

    for layout in Layout.all {
      if layout.orientation == tops { write = max(write, time(() => map.to_grid(layout).width)) }
    }
  }

  Console.print("the slowest turn: {turn.ms()} ms")
  Console.print("the slowest mirror: {mirror.ms()} ms")
  Console.print("the slowest change of tops: {change.ms()} ms")
  Console.print("the slowest grid: {write.ms()} ms")
  0
}
