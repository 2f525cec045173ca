// Sums and differences of maps, compared with plain arithmetic.
part of proved

// The sum or difference of two cells' integers, which has no limit, or none unless both are
// present.
spec fn exactly<T: Plain + Checked>(a: T?, b: T?, subtracts: Bool) -> Int? {
  if a is none or b is none { return none }
  if subtracts { exact(a) - exact(b) } else { exact(a) + exact(b) }
}

fn added<T: Plain + Checked>(a: HexMap<T>, b: HexMap<T>, subtracts: Bool) -> HexMap<T>
    fails DifferentTops | Overflow {
  if subtracts { a.minus(b) } else { a.plus(b) }
}

// No sum or difference of integers treats an absent cell as zero or wraps around, and none that
// fits is refused.
pub fn add_integers<T: Plain + Checked>(a: HexMap<T>, b: HexMap<T>, subtracts: Bool) -> HexMap<T>
    fails DifferentTops | Overflow {
  claim if fails Overflow { cell } and is_integer<T>() {
    exactly(a.at(cell), b.at(cell), subtracts) is some(n) and every value: T { exact(value) != n }
  }

  claim if succeeds and is_integer<T>() {
    every cell: Hex {
      if exactly(a.at(cell), b.at(cell), subtracts) is some(n) {
        result.at(cell) is not none and exact(result.at(cell)) == n
      } else {
        result.at(cell) is none
      }
    }
  }

  added(a, b, subtracts)
}

// Floats follow their usual arithmetic, and never overflow.
pub fn add_floats(a: HexMap<F64>, b: HexMap<F64>, subtracts: Bool) -> HexMap<F64>
    fails DifferentTops | Overflow {
  claim fails == (a.orientation != b.orientation)
  claim if succeeds {
    every cell: Hex {
      if a.at(cell) is some(x) and b.at(cell) is some(y) {
        identical(result.at(cell), some(if subtracts { x - y } else { x + y }))
      } else {
        result.at(cell) is none
      }
    }
  }

  added(a, b, subtracts)
}
