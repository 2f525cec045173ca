// Sums and differences of maps, compared with plain arithmetic.
part of proved

// The exact sum or difference in a cell, which has no limit, or none unless both maps have that
// cell.
spec fn exactly(a: Int?, b: Int?, subtracts: Bool) -> Int? {
  if subtracts { try a - try b } else { try a + try b }
}

fn added<T: Plain + Checked>(a: HexMap<T>, b: HexMap<T>, subtracts: Bool) -> HexMap<T>
    fails DifferentTops | Overflow {
  if subtracts { a.minus(b) } else { a.plus(b) }
}

// No sum or difference treats an absent cell as zero or wraps around, and none that fits is
// refused.
pub fn add_u8s(a: HexMap<u8>, b: HexMap<u8>, subtracts: Bool) -> HexMap<u8>
    fails DifferentTops | Overflow {
  claim if fails Overflow { cell } {
    exactly(a.at(cell), b.at(cell), subtracts) is some(n)
      and not (u8.min_value() <= n <= u8.max_value())
  }

  claim if succeeds {
    every cell: Hex {
      result.at(cell) == exactly(a.at(cell), b.at(cell), subtracts)
    }
  }

  added(a, b, subtracts)
}

pub fn add_i32s(a: HexMap<i32>, b: HexMap<i32>, subtracts: Bool) -> HexMap<i32>
    fails DifferentTops | Overflow {
  claim if fails Overflow { cell } {
    exactly(a.at(cell), b.at(cell), subtracts) is some(n)
      and not (i32.min_value() <= n <= i32.max_value())
  }

  claim if succeeds {
    every cell: Hex {
      result.at(cell) == exactly(a.at(cell), b.at(cell), subtracts)
    }
  }

  added(a, b, subtracts)
}

pub fn add_ints(a: HexMap<Int>, b: HexMap<Int>, subtracts: Bool) -> HexMap<Int>
    fails DifferentTops | Overflow {
  claim if fails Overflow { cell } {
    exactly(a.at(cell), b.at(cell), subtracts) is some(n)
      and not (Int.min_value() <= n <= Int.max_value())
  }

  claim if succeeds {
    every cell: Hex {
      result.at(cell) == exactly(a.at(cell), b.at(cell), subtracts)
    }
  }

  added(a, b, subtracts)
}

// Floats follow their usual arithmetic, and never overflow.
pub fn add_floats(a: HexMap<F64>, b: HexMap<F64>, subtracts: Bool) -> HexMap<F64>
    fails DifferentTops | Overflow {
  claim fails == (a.orientation != b.orientation)
  claim if succeeds {
    every cell: Hex {
      if a.at(cell) is some(x) and b.at(cell) is some(y) {
        identical(result.at(cell), some(if subtracts { x - y } else { x + y }))
      } else {
        result.at(cell) is none
      }
    }
  }

  added(a, b, subtracts)
}
