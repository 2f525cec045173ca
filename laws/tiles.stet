// Reading a city in tiles, and joining them.
part of proved

// Whether a map has some of a city's cells, and nothing else.
spec fn is_part<T: Plain + Addable>(part: HexMap<T>, city: HexMap<T>) -> Bool {
  part.orientation == city.orientation and every cell: Hex {
    part.at(cell) is none or identical(part.at(cell), city.at(cell))
  }
}

// Parts of one city never clash, and if they cover it, then in any order they join into that city.
pub fn joined_from_parts<T: Plain + Addable>(
  city: HexMap<T>,
  parts: [HexMap<T>],
  on_clash: OnClash,
) -> HexMap<T> fails RepeatedCell | DifferentTops | Clash {
  claim if every part in parts { is_part(part, city) } {
    succeeds
      and if every cell: Hex {
        city.at(cell) is none or any part in parts { part.at(cell) is not none }
      } {
        identical(result, city)
      }
  }

  spec are_parts = every part in parts { is_part(part, city) }
  var joined = HexMap<T>.from_pairs(city.orientation, [])
  for i, part in parts {
    invariant if are_parts { is_part(joined, city) }
    invariant every k in 0..i {
      every cell: Hex { parts[k].at(cell) is none or joined.at(cell) is not none }
    }

    joined = joined.joined(part, on_clash)
  }

  proof if are_parts and every cell: Hex { city.at(cell) is none or joined.at(cell) is not none } {
    same_map(joined, city)
  }

  joined
}

// A tile that's read at its place has just the cells that the city has there, so it's such a part.
pub fn read_as_a_tile<T: Plain + Addable>(
  source: Layout,
  city_width: Size,
  city_height: Size,
  city_cells: [T?],
  left: Size,
  top: Size,
  width: Size,
  height: Size,
  cells: [T?],
) -> (HexMap<T>, HexMap<T>) fails WrongSize | PlacedTooFar {
  spec is_cut_out = every row in 0..height {
    every column in 0..width {
      identical(
        cell_in(width, height, cells, column, row),
        cell_in(city_width, city_height, city_cells, left + column, top + row),
      )
    }
  }

  claim fails == (city_width * city_height != city_cells.size or width * height != cells.size)
  claim if succeeds and is_cut_out {
    (city, tile) = result
    is_part(tile, city) and every cell: Hex {
      Slot { column, row } = source.slot_of(cell)
      if left <= column < left + width and top <= row < top + height {
        identical(tile.at(cell), city.at(cell))
      }
    }
  }

  (
    HexMap.from_cells(source, city_width, city_height, city_cells),
    HexMap.from_cells_at(source, left, top, width, height, cells),
  )
}

// Floats clash unless they're equal or both NaNs. These words don't share the code's test for a
// NaN.
pub proof fn when_floats_clash(a: HexMap<F64>, b: HexMap<F64>, cell: Hex) {
  claim a.clashes(b, cell)
    == (a.at(cell) is some(x)
      and b.at(cell) is some(y)
      and if x.is_nan() or y.is_nan() { x.is_nan() != y.is_nan() } else { x < y or y < x })
}
