// When two maps are equal, and that rearranging one invents no value and hides no zero.
part of proved

// Each cell of a turned map, present or not, holds what just one cell did. So nothing is invented.
pub fn after_a_turn<T: Plain + Addable>(map: HexMap<T>, turns: Turn) -> HexMap<T> {
  claim every cell: Hex { identical(result.at(cell), map.at(cell.turned(-turns))) }

  map.turned(turns)
}

// However two maps of integers were made, they're == just when their tops and cells are.
pub proof fn equal_maps_have_the_same_cells(a: HexMap<Int>, b: HexMap<Int>) {
  claim (a == b)
    == (a.orientation == b.orientation and every cell: Hex { a.at(cell) == b.at(cell) })

  if a.orientation == b.orientation and every cell: Hex { a.at(cell) == b.at(cell) } {
    same_map(a, b)
  }
}

// Zero demand is never mistaken for absence. This follows one slot of a source through a turn, to a
// list, by the calls that a user makes. A slot beyond the source has to read as none.
pub fn listed_after_a_turn(
  source: Layout,
  width: Size,
  height: Size,
  cells: [Int?],
  turns: Turn,
  cell: Hex,
) -> Int? fails WrongSize {
  spec slot = source.slot_of(cell)

  claim fails == (width * height != cells.size)
  claim if succeeds {
    is_inside = 0 <= slot.column < width and 0 <= slot.row < height
    result == if is_inside { cells[slot.row * width + slot.column] } else { none }
  }

  map = HexMap.from_cells(source, width, height, cells).turned(turns)
  lists = map.neighborhoods_turned([cell.turned(turns)], 1, [0])
  spec center = Hex { q: 0, r: 0 }
  prove is_within(center, 1) and position_of(center) == 0
  prove lists.at(0, position_of(center)) == map.at(cell.turned(turns))
  lists.list(0)[0]
}
