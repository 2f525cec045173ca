// What a map means. The claims in hexmap.stet are written in these terms.
part of hexmap

// What `get` returns for a cell.
pub spec fn HexMap.at(self, cell: Hex) -> T? {
  if @orientation == :flat_top { @rows.at(cell.r, cell.q) } else { @rows.at(cell.q, cell.r) }
}

// The same as `at`, for coordinates that may be out of range.
pub spec fn HexMap.at_or_beyond(self, q: Int, r: Int) -> T? {
  if is_cell(q, r) { @at(Hex { q, r }) } else { none }
}

// What a map has at a step from a station.
pub spec fn HexMap.beside(self, station: Hex, step: Hex) -> T? {
  @at_or_beyond(station.q + step.q, station.r + step.r)
}

// Two maps with the same tops, cells and values are stored in the same way, so they're ==.
pub proof fn same_map<T: Plain + Addable>(a: HexMap<T>, b: HexMap<T>) {
  require a.orientation == b.orientation, every cell: Hex { identical(a.at(cell), b.at(cell)) }
  claim identical(a, b)

  canonical.same_rows(a.rows, b.rows)
}

// Whether both maps have a cell, and its values are neither equal nor both NaNs.
pub spec fn HexMap.clashes(self, other: HexMap<T>, cell: Hex) -> Bool {
  @at(cell) is some(a) and other.at(cell) is some(b) and not (a == b or (a != a and b != b))
}

// Whether an answer has just the cells that both maps have, each with the operation's result.
pub spec fn HexMap.gives(
  self,
  other: HexMap<T>,
  answer: HexMap<T>,
  operation: pure fn(T, T) -> T?,
) -> Bool {
  answer.orientation == @orientation and every cell: Hex {
    if @at(cell) is some(a) and other.at(cell) is some(b) {
      answer.at(cell) is not none and identical(answer.at(cell), operation(a, b))
    } else {
      answer.at(cell) is none
    }
  }
}

// Whether a cell is the first that both maps have, and for which the operation has no result.
pub spec fn HexMap.overflows_first_at(
  self,
  other: HexMap<T>,
  first: Hex,
  operation: pure fn(T, T) -> T?,
) -> Bool {
  @overflows_at(other, first, operation) and every cell: Hex {
    if is_before(cell, first, @orientation) { not @overflows_at(other, cell, operation) }
  }
}

spec fn HexMap.overflows_at(
  self,
  other: HexMap<T>,
  cell: Hex,
  operation: pure fn(T, T) -> T?,
) -> Bool {
  @at(cell) is some(a) and other.at(cell) is some(b) and operation(a, b) is none
}

// Whether there's a list for each station, in which each offset's position has the cell that the
// station's turn brings to that offset. It's none if that cell is absent or out of range.
pub spec fn HexMap.is_cut_into(self, lists: Neighborhoods<T>, stations: [Hex]) -> Bool {
  lists.turns.size == stations.size
    and lists.cells.size == stations.size * ring_at(lists.radius + 1)
    and every i, station in stations {
      every offset: Hex {
        if is_within(offset, lists.radius) {
          identical(
            lists.at(i, position_of(offset)),
            @beside(station, offset.turned(-lists.turns[i])),
          )
        }
      }
    }
}
