// Times putting sources together, for each hour of a week, on maps of 1000 by 1000.
import hexmap { HexMap, Layout }
import random

const side = 1000
const tile_side = 50
const hours = 168
const layouts: [Layout; 4] = [:odd_rows, :even_rows, :odd_columns, :even_columns]

type Stage = read | place | move | join | add | subtract | pairs | shuffled_pairs | tiles

// One slot in 100 is a hole. Two sources agree wherever both have a value.
fn load(edit rng: random.Rng) -> List<Int?> {
  List.filled_by(side * side, i => if rng.below(100) == 0 { none } else { i % 500 })
}

fn cut_into_tiles(cells: [Int?]) -> List<(Int, Int, List<Int?>)> {
  count = side / tile_side
  List.filled_by(count * count, n => {
    (left, top) = (n % count * tile_side, n / count * tile_side)
    tile = List.filled_by(
      tile_side * tile_side,
      i => cells[(top + i / tile_side) * side + left + i % tile_side],
    )
    (left, top, tile)
  })
}

// Joins each tile to the city so far, which is the slowest order.
fn join_tiles(layout: Layout, tiles: [(Int, Int, List<Int?>)]) -> HexMap<Int> {
  var city = HexMap<Int>.from_pairs(layout.orientation, [])
  for (left, top, cells) in tiles {
    city =
      city.joined(HexMap.from_cells_at(layout, left, top, tile_side, tile_side, cells), :refuse)
  }

  city
}

fn main() {
  var rng = random.new(1), totals = Stage.all.map(_ => 0s), answer = 0
  for hour in 0..hours {
    layout = layouts[hour % layouts.size]
    cells = load(edit rng)
    rival = HexMap.from_cells(layout, side, side, load(edit rng))
    city = HexMap.from_cells(layout, side, side, cells)
    tiles = cut_into_tiles(cells)
    entries = city.entries()
    var shuffled = copy entries
    rng.shuffle(edit shuffled)
    for stage in Stage.all {
      start = Clock.monotonic()
      map = match stage {
        :read => HexMap.from_cells(layout, side, side, cells)
        :place => HexMap.from_cells_at(layout, -333, 1_000_001, side, side, cells)
        :move => city.moved(5, -3)
        :join => city.joined(rival, :refuse)
        :add => city.plus(rival)
        :subtract => city.minus(rival)
        :pairs => HexMap.from_pairs(city.orientation, entries)
        :shuffled_pairs => HexMap.from_pairs(city.orientation, shuffled)
        :tiles => join_tiles(layout, tiles)
      }

      totals[Int(stage)] += Clock.monotonic() - start
      answer += map.cell_count()
    }
  }

  // The times go to the log, so that two builds print the same.
  Console.print("{answer}")
  for stage in Stage.all {
    Log.line("{stage.name}: {totals[Int(stage)].micros() / hours} microseconds for each hour")
  }
}
