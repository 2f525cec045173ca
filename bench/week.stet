// Times a week of hourly demand for a large city, handled one hour at a time. The argument is the
// number of weeks.
import hexmap { Hex, HexMap, Layout }
import random

const side = 1000
const hours = 168
const station_count = 20_000
const radius = 5
const layouts: [Layout; 4] = [:odd_rows, :even_rows, :odd_columns, :even_columns]

type Stage = read | write | list | turn | mirror | cut | total_rings | add_up

// The time that each stage has taken so far.
type Stopwatch { totals: List<Duration>, last: MonotonicTime }

fn Stopwatch.restart(edit self) { @last = Clock.monotonic() }

fn Stopwatch.charge(edit self, stage: Stage) {
  now = Clock.monotonic()
  @totals[Int(stage)] += now - @last
  @last = now
}

// Stands for loading an hour's file. The city is a disc, in which one cell in 100 is a hole.
fn load_hour(edit rng: random.Rng, edit source: [Int?]) {
  for row in 0..side {
    for column, edit cell in source.chunk(row, side) {
      from_middle = (2 * column + 1 - side).pow(2) + (2 * row + 1 - side).pow(2)
      draw = if from_middle <= side * side { rng.below(50_000) } else { 0 }
      cell = if draw < 500 { none } else { draw % 500 }
    }
  }
}

fn cell_at(layout: Layout, column: Int, row: Int) -> Hex {
  layout.hex_at(column, row) else panic("the city's slots are in range")
}

// An absent cell counts as -1, so that the answer tells it from a zero.
fn total(cells: [Int?]) -> Int { cells.sum(cell => cell else -1) }

fn list_slanted(city: HexMap<Int>, edit watch: Stopwatch) -> Int {
  grid =
    city.to_grid(if city.orientation == :pointy_top { :slanted_rows } else { :slanted_columns })
  watch.charge(:write)
  cells = grid.cells()
  watch.charge(:list)
  answer = total(cells)
  watch.charge(:add_up)
  answer
}

fn rearrange(city: HexMap<Int>, downtown: Hex, edit watch: Stopwatch) -> Int {
  var answer = 0
  for turns in 1..=5 {
    answer += (city.turned(turns).get(downtown.turned(turns)) else -1)
  }

  watch.charge(:turn)
  opposite = downtown.mirrored(:east_west, city.orientation)
  answer += (city.mirrored(:east_west).get(opposite) else -1)
  watch.charge(:mirror)
  answer
}

fn compare(city: HexMap<Int>, stations: [Hex], downtown: Hex, edit watch: Stopwatch) -> Int {
  around = city.neighborhoods(stations, radius, downtown, city.ring_start())
  watch.charge(:cut)
  var answer = 0
  for i in 0..stations.size { answer += total(around.ring_totals(i)) }
  watch.charge(:total_rings)
  for i in 0..stations.size { answer += total(around.list(i)) + around.turns[i] }
  watch.charge(:add_up)
  answer
}

fn main() -> u8 {
  weeks = (Env.args().first()?.to_int() else 0)
  if not (1 <= weeks <= 1000) {
    Log.line("give the number of weeks, such as 3")
    return 2
  }

  var rng = random.new(1), source = List<Int?>.filled(side * side, none), answer = 0
  slots = List.filled_by(station_count, _ => (rng.below(side), rng.below(side)))
  var watch = Stopwatch { totals: Stage.all.map(_ => 0s), last: Clock.monotonic() }
  for hour in 0..weeks * hours {
    layout = layouts[hour % layouts.size]
    load_hour(edit rng, edit source)
    stations = slots.map(((column, row)) => cell_at(layout, column, row))
    downtown = cell_at(layout, side / 2, side / 2)

    watch.restart()
    city = HexMap.from_cells(layout, side, side, source)
    watch.charge(:read)
    answer += list_slanted(city, edit watch)
    answer += rearrange(city, downtown, edit watch)
    answer += compare(city, stations, downtown, edit watch)
  }

  // The times go to the log, so that two builds print the same.
  Console.print("{answer}")
  for stage in Stage.all { report(stage.name, watch.totals[Int(stage)] / weeks) }
  report("all", watch.totals.sum() / weeks)
  0
}

fn report(name: Str, time: Duration) { Log.line("{name}: {time.ms()} ms a week") }
