// Follows README.md's advice for a source that lists its southern row first.
import ./hexmap { HexMap, Layout }

// Keep this the same as the advice.
fn read_from_the_south(source: Layout, width: Int, height: Int, values: [Int]) -> HexMap<Int> {
  HexMap.from_values(source, width, height, copy values).mirrored(:north_south)
}

fn neighbors_of(map: HexMap<Int>, value: Int) -> List<Int> {
  entries = map.entries()
  (cell, _) = entries.first_where(entry => entry.1 == value) else panic("it's on the map")
  entries.filter(entry => entry.0.distance(cell) == 1).map(entry => entry.1).sorted()
}

// 1   3
//   2
// 4   6
//   5
test "odd columns still sit to the south when the southern row is listed first" {
  map = read_from_the_south(:odd_columns, 3, 2, [4, 5, 6, 1, 2, 3])
  expect neighbors_of(map, 1) == [2, 4]
  expect neighbors_of(map, 4) == [1, 2, 5]
}
