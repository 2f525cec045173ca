import sim
import ./bench/sparse_maps { city_and_stray, corners, n, pickups }
import ./examples { at, listed }
import ./hex { Orientation }
import ./hexmap { HexMap, WrongOrientation }
import ./model { check_grid, model_of }
import ./panics { expect_panic }
import ./samples { Sample }

test "staggered rows become slanted ones" {
  map = HexMap<Int>.from_values(:odd_rows, 2, 4, [1, 2, 3, 4, 5, 0, 7, 8])
  slanted_grid = map.to_grid(:slanted_rows)
  expect (slanted_grid.left, slanted_grid.top) == (-1, 0)
  expect (slanted_grid.width, slanted_grid.height) == (3, 4)
  expect slanted_grid.cells() == [none, 1, 2, none, 3, 4, 5, 0, none, 7, 8, none]
}

test "staggered columns become slanted ones" {
  map = HexMap<Int>.from_values(:even_columns, 3, 2, [1, 2, 3, 4, 5, 6])
  expect map.to_grid(:slanted_columns).cells() == [none, 2, 3, 1, 5, 6, 4, none, none]
}

test "a full rectangle is written as it was read" (sample: Sample, source: Layout) {
  full = Sample { ..sample, outline: :full }
  expect full.map(source).to_grid(source).cells() == full.cells()
}

test "each cell is written to its slot" (sample: Sample, source: Layout, target: Layout) {
  check_grid(
    sample.map(source).with_orientation(target.orientation),
    model_of(sample, source),
    target,
  )
}

test "north never moves unasked" {
  map = HexMap<Int>.from_values(:odd_rows, 1, 1, [1])
  expect map.to_grid(:odd_columns) fails WrongOrientation { layout: :odd_columns }
}

test "a grid has empty bands where its map does" {
  (layout, is_tall) = (each(Layout.all), each(true, false))
  cells = List<Int?>.filled_by(200, i => if i is 1 | 198 { i } else { none })
  (width, height) = if is_tall { (2, 100) } else { (100, 2) }
  map = HexMap.from_cells(layout, width, height, cells)
  check_grid(map, Map.of_pairs(map.entries()), layout)
}

test "a long, thin diagonal makes a grid without filling its rectangle" {
  strip = HexMap.from_values(:odd_rows, 20_000, 1, List<Int>.filled_by(20_000, i => i))
  written = strip.turned(2).to_grid(:slanted_rows)
  expect (written.width, written.height) == (20_000, 20_000)
  expect written.get(-19_999, 19_999) == 19_999 and written.get(-19_999, 19_998) is none
}

// Builds a map and writes its grid. All that those allocate has to be under the limit, even if it's
// freed.
fn grid_within<E>(
  megabytes: Int,
  target: Layout,
  build: fn(Orientation) -> HexMap<Int> fails E,
) -> Grid<Int> {
  var grid: Grid<Int>? = none
  bytes = sim.bytes_allocated(() => { grid = build(target.orientation).to_grid(target) })
  expect bytes < megabytes * 1_000_000
  grid else panic("it was written")
}

test "the corners of a square a million wide make a slanted grid in under 300 MB" {
  grid = grid_within(300, :slanted_columns, corners)
  expect (grid.left, grid.top, grid.width, grid.height) == (0, 0, n + 1, n + 1)
  expect grid.get(n, 0) == 2 and grid.get(1, 0) is none
}

test "the corners of a square a million wide make a staggered grid in under 300 MB" {
  grid = grid_within(300, :odd_columns, corners)
  expect (grid.width, grid.height) == (n + 1, 1_500_001)
  expect grid.get(n, 500_000) == 2 and grid.get(n, 1_500_000) == 4
}

test "a grid of cells that are scattered over a square a million wide takes under 300 MB" {
  grid = grid_within(300, :slanted_rows, tops => pickups(tops))
  expect (grid.left, grid.top, grid.width, grid.height) == (0, 0, 999_951, 999_971)
  expect grid.get(0, 0) == 0 and grid.get(50, 7919) == 1 and grid.get(1, 0) is none
}

test "a grid of cells that are scattered over a square 20,000 wide takes under 50 MB" {
  grid = grid_within(50, each(Layout.slanted_rows, :slanted_columns), tops => pickups(tops, 20_000))
  expect (grid.left, grid.top, grid.width, grid.height) == (0, 0, 20_000, 19_997)
  expect grid.get(2, 11_673) == 2 and grid.get(19_999, 6686) == 19_999
}

test "one stray cell far from a city leaves its grid under 300 MB" {
  grid = grid_within(300, :odd_rows, _ => city_and_stray())
  expect (grid.width, grid.height) == (10_000_001, 1000)
  expect grid.get(10_000_000, 0) == 5 and grid.get(999, 999) == 1 and grid.get(1000, 0) is none
}

test "a sparse grid still lists its whole rectangle" {
  pairs = [(at(0, 0), 0), (at(100, 0), 2), (at(40, 1), 3), (at(-1, 3), 4)]
  grid = HexMap<Int>.from_pairs(:pointy_top, pairs).to_grid(:odd_rows)
  expect (grid.left, grid.top, grid.width, grid.height) == (0, 0, 101, 4)

  var expected = List<Int?>.filled(404, none)
  for (slot, value) in [(0, 0), (100, 2), (141, 3), (303, 4)] { expected[slot] = value }
  expect grid.cells() == expected
}

test "two grids are equal just when their layouts and maps are" {
  (source, layout) = (each(Layout.all), each(Layout.all))
  maps = [[some(1), 0, 1], [1, none, 1], [1, 2, 1], [1, 0, none]].map(cells => {
    HexMap<Int>.from_cells(source, 3, 1, cells)
  })

  for i, a in maps {
    for j, b in maps {
      other = b.turned(1).turned(5).with_orientation(layout.orientation).to_grid(layout)
      expect (a.to_grid(source) == other) == (i == j and source == layout)
    }
  }
}

test "a grid's floats compare as a map's do" {
  layout = each(Layout.all)
  grids =
    [0.0, -0.0, 0.0 / 0.0].map(x => HexMap<F64>.from_values(layout, 1, 1, [x]).to_grid(layout))
  expect grids[0] == grids[1] and grids[2] != grids[2]
}

test "a grid may be far wider than memory, and any slot may be asked for" {
  far = 1 << 55
  pairs = [(at(0, 0), 1), (at(far, 0), 2), (at(-5, 1), 3)]
  grid = HexMap<Int>.from_pairs(:pointy_top, pairs).to_grid(:slanted_rows)
  expect (grid.left, grid.width, grid.height) == (-5, far + 6, 2)
  expect grid.get(far, 0) == 2 and grid.get(-5, 1) == 3

  extreme = each(Int.min_value(), Int.max_value())
  expect grid.get(extreme, each(0, 1)) is none and grid.get(0, extreme) is none
}

test "a grid may be 2^56 slots wide, and no wider" {
  widest = 1 << 56
  map = HexMap<Int>.from_pairs(:pointy_top, [(at(0, 0), 1), (at(widest - 1, 0), 2)])
  grid = map.to_grid(:slanted_rows)
  expect (grid.width, grid.height) == (widest, 1)
  expect grid.get(widest - 1, 0) == 2 and grid.get(widest - 2, 0) is none

  wider = HexMap<Int>.from_pairs(:pointy_top, [(at(0, 0), 1), (at(widest, 0), 2)])
  expect_panic(() => { _ = wider.to_grid(:slanted_rows) })
}

test "rows of one span and of two keep their zeros and gaps through a turn and a grid" {
  pairs = [(at(0, 0), 1), (at(32, 0), 0), (at(0, 1), 3), (at(33, 1), 4)]
  map = HexMap<Int>.from_pairs(:pointy_top, pairs)
  expect [at(32, 0), at(31, 0), at(32, 1)].map(cell => map.get(cell)) == [0, none, none]
  expect listed(map.turned(3)) == [(-33, -1, 4), (0, -1, 3), (-32, 0, 0), (0, 0, 1)]

  grid = map.turned(3).to_grid(:odd_rows)
  expect (grid.left, grid.top, grid.width, grid.height) == (-34, -2, 35, 3)
  expect [-34, -33, -1].map(column => grid.get(column, -1)) == [4, none, 3]
  expect [-32, -31, 0].map(column => grid.get(column, 0)) == [0, none, 1]
}

test "staggered columns are placed, moved, mirrored and then staggered the other way" {
  placed = HexMap<Int>.from_cells_at(:odd_columns, -3, -1, 3, 2, [1, none, 3, 4, 0, 6])
  map = placed.moved(2, -40).mirrored(:east_west)
  expect listed(map) == [(-1, -39, 3), (-1, -38, 6), (0, -39, 0), (1, -40, 1), (1, -39, 4)]

  grid = map.to_grid(:even_columns)
  expect (grid.left, grid.top, grid.width, grid.height) == (-2, -39, 4, 2)
  expect grid.cells() == [none, 3, 0, 1, none, 6, none, 4]
}

test "a sum that has no cells has a grid with no slots" {
  maps = [at(0, 0), at(3, 3)].map(cell => HexMap<Int>.from_pairs(:flat_top, [(cell, 5)]))
  sum = maps[0].plus(maps[1])
  expect sum.cell_count() == 0

  grid = sum.to_grid(each(Layout.odd_columns, :even_columns, :slanted_columns))
  expect (grid.left, grid.top, grid.width, grid.height) == (0, 0, 0, 0)
  expect grid.cells().is_empty()
}
