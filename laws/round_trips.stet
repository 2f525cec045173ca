// The calls that give back the map that they started with.
part of proved

// Six turns give back the very same map, down to how it's stored.
pub fn after_six_turns<T: Plain + Addable>(map: HexMap<T>) -> HexMap<T> {
  claim identical(result, map)

  var turned = map.turned(1)
  for turns in 1..6 {
    invariant every cell: Hex { identical(turned.at(cell.turned(turns)), map.at(cell)) }

    spec before = turned
    turned = turned.turned(1)

    // Each value follows its cell, whose turns add up.
    prove every cell: Hex { identical(turned.at(cell.turned(turns + 1)), map.at(cell)) } by {
      turns_add_up(cell, i32(turns), 1)
      prove identical(turned.at(cell.turned(turns).turned(1)), before.at(cell.turned(turns)))
    }
  }

  proof same_map(turned, map)
  turned
}

// So do two mirrors.
pub fn after_two_mirrors<T: Plain + Addable>(map: HexMap<T>, mirror: Mirror) -> HexMap<T> {
  claim identical(result, map)

  once = map.mirrored(mirror)
  twice = once.mirrored(mirror)

  proof same_map(twice, map)
  twice
}

// So do a move and the opposite move, and only the first of them can be refused.
pub fn after_opposite_moves<T: Plain + Addable>(map: HexMap<T>, q: Int, r: Int) -> HexMap<T>
    fails MovedTooFar {
  claim fails == any cell: Hex { map.at(cell) is not none and cell.moved(q, r) is none }
  claim if succeeds { identical(result, map) }

  back = map.moved(q, r).moved(-q, -r)
  proof same_map(back, map)
  back
}

// So does reading any of its grids at that grid's left and top, which is never refused.
pub fn read_from_its_grid<T: Plain + Addable>(map: HexMap<T>, target: Layout) -> HexMap<T>
    fails WrongOrientation | WrongSize | PlacedTooFar {
  claim fails == (target.orientation != map.orientation)
  claim if succeeds { identical(result, map) }

  grid = map.to_grid(target)
  (width, height, cells) = (grid.width, grid.height, grid.cells())
  prove every row in 0..height {
    every column in 0..width {
      identical(
        cell_in(width, height, cells, column, row),
        grid.at(grid.left + column, grid.top + row),
      )
    }
  } by {
    index = row * width + column
    prove 0 <= index < width * height and index / width == row and index % width == column
    unfold grid.listed(index)
    unfold cell_in(width, height, cells, column, row)
  }

  back = HexMap.from_cells_at(target, grid.left, grid.top, width, height, cells)
  proof same_map(back, map)
  back
}

// And so does building it from its own list of cells, which is never refused either.
pub fn built_from_its_cells<T: Plain + Addable>(map: HexMap<T>) -> HexMap<T> fails RepeatedCell {
  claim succeeds and identical(result, map)

  listed = map.entries()
  prove every j in 0..listed.size {
    every i in 0..j { is_before(listed[i].0, listed[j].0, map.orientation) }
  }

  back = HexMap.from_pairs(map.orientation, listed)
  proof same_map(back, map)
  back
}
