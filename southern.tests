// Follows README.md's advice for a source that lists its southern row first.
import ./geometry { Point, center, slot_center }
import ./hexmap { HexMap, Layout }

type Side = Int where 1 <= it <= 40

// Keep this the same as the advice.
fn read_from_the_south(source: Layout, width: Int, height: Int, values: [Int]) -> HexMap<Int> {
  match source.orientation {
    :pointy_top => HexMap.from_values(source, width, height, copy values).mirrored(:north_south)
    :flat_top => {
      rows = values.chunks(width).map(row => row.list())
      HexMap.from_values(source, width, height, rows.reversed().flatten())
    }
  }
}

fn neighbors_of(map: HexMap<Int>, value: Int) -> List<Int> {
  entries = map.entries()
  (cell, _) = entries.first_where(entry => entry.1 == value) else panic("it's on the map")
  entries.filter(entry => entry.0.distance(cell) == 1).map(entry => entry.1).sorted()
}

// 1   3
//   2
// 4   6
//   5
test "odd columns still sit to the south when the southern row is listed first" {
  map = read_from_the_south(:odd_columns, 3, 2, [4, 5, 6, 1, 2, 3])
  expect neighbors_of(map, 1) == [2, 4]
  expect neighbors_of(map, 4) == [1, 2, 5]
}

// Where a slot is drawn if each row is north of the one before. The stagger is still east or south.
fn center_from_the_south(source: Layout, column: Int, row: Int) -> Point {
  Point {
    east: slot_center(source, column, row).east,
    north: slot_center(source, column, -row).north,
  }
}

test "a source that lists its southern row first keeps its picture" (
  source: Layout,
  width: Side,
  height: Side,
) {
  map = read_from_the_south(source, width, height, List<Int>.filled_by(width * height, i => i))
  centers = Map.of(map.entries(), ((cell, i)) => (i, center(cell, map.orientation)))
  expect centers.size == width * height

  // The whole picture may have moved.
  first = centers.get(0) else panic("the first slot has a value")
  for i, found in centers {
    from_first = Point { east: found.east - first.east, north: found.north - first.north }
    expect from_first.is_at(center_from_the_south(source, i % width, i / width))
  }
}
