// A call's time and memory grow with a map's cells plus the rows and columns that it spans, and
// never with the area between its cells. In a test, both are counted and not measured, so these
// give the same verdict on every machine.
import random
import sim
import tasks
import ./hexmap { Hex, HexMap, Layout, Mirror, Orientation, Turn }

// These are wide enough for a map's area to cost many times its allowance.
type Span = Int where 10_000 <= it <= 20_000
type Outline = corners | scattered | clusters | roads | cross | ring | city_and_stray
data Region { outline: Outline, width: Span, height: Span, tops: Orientation, seed: u8 }

// A line is dotted, so that a map has far fewer cells than rows.
const dots = 200

// Each (q, r) of a region's cells. Some may be listed twice.
fn Region.places(self) -> List<(Int, Int)> {
  var rng = random.new(@seed)
  (width, height) = (@width, @height)
  match @outline {
    :corners => [(0, 0), (width, 0), (0, height), (width, height)]
    :scattered => List.filled_by(dots, _ => (rng.below(width), rng.below(height)))
    :clusters => List.filled_by(dots, i => {
      (i % 3 * width / 2 + rng.below(100), i / 3 % 3 * height / 2 + rng.below(100))
    })

    :roads => dotted((0, 0), (width, 0)) + dotted((0, 0), (0, height))
    :cross => dotted((0, 0), (width, height)) + dotted((width, 0), (0, height))
    :ring => dotted((width / 2, 0), (width, height / 2))
      + dotted((width, height / 2), (width / 2, height))
      + dotted((width / 2, height), (0, height / 2))
      + dotted((0, height / 2), (width / 2, 0))
    :city_and_stray => List.filled_by(40 * 40, i => (i % 40, i / 40)) + [(10 * width, 0)]
  }
}

fn dotted(from: (Int, Int), to: (Int, Int)) -> List<(Int, Int)> {
  List.filled_by(dots, i => {
    (from.0 + (to.0 - from.0) * i / dots, from.1 + (to.1 - from.1) * i / dots)
  })
}

// The region is turned, so that its lines run every way. No two cells have the same value.
fn Region.map(self) -> HexMap<Int> {
  cells = Set.of(@places()).keys().map(((q, r)) => Hex { q, r }.turned(@seed))
  HexMap.from_pairs(@tops, List.filled_by(cells.size, i => (cells[i], i)))
}

fn span_of(numbers: [Int]) -> Int { (numbers.max() else 0) - (numbers.min() else 0) + 1 }

// Makes a call, and checks that it costs no more than a map's cells, rows and columns allow.
fn cheaply<R: Copy + Owned, E: Copy>(map: HexMap<Int>, call: concurrent fn() -> R fails E) -> R {
  cells = map.entries().map(entry => entry.0)
  lines = span_of(cells.map(cell => cell.q)) + span_of(cells.map(cell => cell.r))
  limits = tasks.Limits { cpu: :total(10us * cells.size + 1us * lines) }
  answer = tasks.isolated(limits: limits, call)
  expect sim.bytes_allocated(() => { _ = call() }) <= 1000 * cells.size + 100 * lines
  answer
}

fn rebuilt(map: HexMap<Int>, tops: Orientation, destination: fn(Hex) -> Hex) -> HexMap<Int> {
  HexMap.from_pairs(tops, map.entries().map(((cell, value)) => (destination(cell), value)))
}

test "a turn doesn't pay for the area between cells" (region: Region, turns: Turn) {
  map = region.map()
  expect cheaply(map, () => map.turned(turns))
    == rebuilt(map, region.tops, cell => cell.turned(turns))
}

test "a mirror doesn't pay for the area between cells" (region: Region, mirror: Mirror) {
  map = region.map()
  expect cheaply(map, () => map.mirrored(mirror))
    == rebuilt(map, region.tops, cell => cell.mirrored(mirror, region.tops))
}

test "a change of tops doesn't pay for the area between cells" (region: Region, tops: Orientation) {
  map = region.map()
  expect cheaply(map, () => map.with_orientation(tops)) == rebuilt(map, tops, cell => cell)
}

test "a grid doesn't pay for the area between cells" (region: Region, target: Layout) {
  map = Region { ..region, tops: target.orientation }.map()
  grid = cheaply(map, () => map.to_grid(target))
  for (cell, value) in map.entries() {
    slot = target.slot_of(cell)
    expect grid.get(slot.column, slot.row) == value
    for column in [slot.column - 1, slot.column + 1] {
      beside = target.hex_at(column, slot.row) else panic("it's near")
      expect grid.get(column, slot.row) == map.get(beside)
    }
  }
}
