// What any test with cells that are written out by hand may use: a small city, and short ways to
// write a cell and to list a map.
import ./hexmap { Hex, HexMap }

// 1 2 3
//  4 0 6
// 7 8 9
pub fn city() -> HexMap<Int> {
  HexMap.from_values(:odd_rows, 3, 3, [1, 2, 3, 4, 0, 6, 7, 8, 9])
}

pub fn at(q: Int, r: Int) -> Hex { Hex { q, r } }

// A map's entries, as (q, r, value).
pub fn listed<T: Plain + Addable>(map: HexMap<T>) -> List<(Int, Int, T)> {
  map.entries().map(((cell, value)) => (cell.q, cell.r, value))
}
