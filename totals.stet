// Adds up one ring of a neighborhood.
import ./checked { Checked }

pub data DoesNotFit {}

// Adds up some cells in order, or returns none if one is absent. It fails only if the whole total
// doesn't fit. A turn changes where a ring starts, so what happens partway round mustn't matter.
internal fn total_of<T: Plain + Checked>(cells: [T?]) -> T? fails DoesNotFit {
  require cells.size > 0

  // Starting from 0 would lose the sign of a -0.
  var total = try cells[0]

  // A value that doesn't fit yet waits until others have made room. All that wait have the total's
  // sign, so if any are left at the end, they could only take it further out of range.
  var waiting = List<T>()
  for i in 1..cells.size {
    value = try cells[i]
    total = total.plus(value) else {
      waiting.push(value)
      continue
    }

    while waiting.last() is some(last) and total.plus(last) is some(sum) {
      total = sum
      _ = waiting.pop()
    }
  }

  if not waiting.is_empty() { fail DoesNotFit {} }
  total
}
