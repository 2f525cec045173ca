// Maps that have few cells over a wide region, for grid.tests, test/sparse.stet and
// bench/sparse.stet. They have pointy tops unless they're asked for others.
import hexmap { Hex, HexMap, Orientation }

// The side of the region.
pub const n = 1_000_000

pub fn at(q: Int, r: Int) -> Hex { Hex { q, r } }

pub fn corners(tops: Orientation = :pointy_top) -> HexMap<Int> {
  HexMap.from_pairs(tops, [(at(0, 0), 1), (at(n, 0), 2), (at(0, n), 3), (at(n, n), 4)])
}

// 20,000 cells that are scattered over a square, and numbered in the order of their q.
pub fn pickups(tops: Orientation = :pointy_top, side: Int = n) -> HexMap<Int> {
  count = 20_000
  pairs = List.filled_by(count, i => (at(side / count * i, 7919 * i * i % (side + 3)), i))
  HexMap.from_pairs(tops, pairs)
}

// A row and a column that meet at (0, 0).
pub fn roads() -> HexMap<Int> { ones(n, 1).joined(ones(1, n), :refuse) }

// A city of 1000 by 1000, and one cell far to its east.
pub fn city_and_stray() -> HexMap<Int> {
  ones(1000, 1000).joined(HexMap<Int>.from_pairs(:pointy_top, [(at(10 * n, 0), 5)]), :refuse)
}

fn ones(width: Int, height: Int) -> HexMap<Int> {
  HexMap.from_values(:odd_rows, width, height, List<Int>.filled(width * height, 1))
}
