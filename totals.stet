// Adds up one ring of a neighborhood.
import ./checked { Checked }

pub data DoesNotFit {}

pub spec fn has_absent<T: Plain>(cells: [T?]) -> Bool {
  any cell in cells { cell is none }
}

// What adding the cells one by one gives, or none if one is absent or a step doesn't fit.
pub spec fn in_order<T: Plain + Checked>(cells: [T?]) -> T? {
  last = try cells.last()
  if cells.size == 1 { last } else { (try in_order(cells[..cells.size - 1])).plus(try last) }
}

pub spec fn is_integer<T: Plain + Checked>() -> Bool {
  zero: T = 0
  zero.as_integer() is not none
}

pub spec fn exact<T: Plain + Checked>(cell: T?) -> Int { cell?.as_integer() else 0 }

// The total of some integers, with no limit.
pub spec fn exact_total<T: Plain + Checked>(cells: [T?]) -> Int { cells.sum(cell => exact(cell)) }

// Whether a total is that of some cells: none just if one is absent, exact for integers, and for
// floats, what adding them in order gives.
pub spec fn is_total<T: Plain + Checked>(total: T?, cells: [T?]) -> Bool {
  (total is none) == has_absent(cells)
    and (in_order(cells) is none or identical(total, in_order(cells)))
    and (total is none or not is_integer<T>() or exact(total) == exact_total(cells))
}

pub spec fn has_total<T: Plain + Checked>(cells: [T?]) -> Bool {
  any total: T? { is_total(total, cells) }
}

// Whether some cells are all present, and yet no value of their type is their total.
pub spec fn overflows<T: Plain + Checked>(cells: [T?]) -> Bool {
  not has_absent(cells)
    and in_order(cells) is none
    and (not is_integer<T>() or every value: T { exact(value) != exact_total(cells) })
}

// Adds up some cells in order, or returns none if one is absent. It fails only if the whole total
// doesn't fit. A turn changes where a ring starts, so what happens partway round mustn't matter.
internal fn total_of<T: Plain + Checked>(cells: [T?]) -> T? fails DoesNotFit {
  require cells.size > 0
  claim if succeeds { is_total(result, cells) } else { overflows(cells) }

  // Starting from 0 would lose the sign of a -0.
  var total = try cells[0]

  // A value that doesn't fit yet waits until others have made room. All that wait have the total's
  // sign, so if any are left at the end, they could only take it further out of range.
  var waiting = List<T>()
  for i in 1..cells.size {
    invariant not has_absent(cells[..i])
    invariant in_order(cells[..i]) is none
      or (waiting.is_empty() and identical(in_order(cells[..i]), some(total)))
    invariant is_kept(total, waiting, exact_total(cells[..i]))
    invariant waiting.is_empty() or total.plus(waiting[waiting.size - 1]) is none

    value = try cells[i]
    total = total.plus(value) else {
      waiting.push(value)
      continue
    }

    while waiting.last() is some(last) and total.plus(last) is some(sum) {
      invariant is_kept(total, waiting, exact_total(cells[..i + 1]))
      invariant in_order(cells[..i + 1]) is none
        or (waiting.is_empty() and identical(in_order(cells[..i + 1]), some(total)))

      total = sum
      _ = waiting.pop()
    }
  }

  if not waiting.is_empty() { fail DoesNotFit {} }
  total
}

// Whether a running total and the values that wait add up to `whole`, and those all have one sign.
spec fn is_kept<T: Plain + Checked>(total: T, waiting: [T], whole: Int) -> Bool {
  not is_integer<T>()
    or (exact(total) + waiting.sum(value => exact(value)) == whole
      and ((every value in waiting { exact(value) > 0 })
        or every value in waiting { exact(value) < 0 }))
}
