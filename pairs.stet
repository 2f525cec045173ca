// Builds rows from pairs of a cell and a value, which may come in any order.
import parallel
import ./band { Band, filled_by_index, index_is_unique, every_index_is_used }
import ./entries { is_before }
import ./hex { Hex, Orientation, cell_stored_at, stored }
import ./marks { Lane, Word, has_mark, lane_of, mark, padded_marks, side, word_of }
import ./rows { Rows, filled_rows }
import ./shape { Shape, band_of }

// Where a pair's cell is stored, and the pair's position in its list.
pub data Place { row: Int, column: Int, index: Int }

pub spec fn is_repeated<T: Plain>(pairs: [(Hex, T)], cell: Hex) -> Bool {
  any j in 0..pairs.size {
    any i in 0..j { pairs[i].0 == cell and pairs[j].0 == cell }
  }
}

spec fn Place.is_before(self, other: Place) -> Bool {
  @row < other.row or (@row == other.row and @column < other.column)
}

spec fn Place.is_of<T: Plain>(self, pairs: [(Hex, T)], orientation: Orientation) -> Bool {
  0 <= @index < pairs.size
    and @row == stored(orientation, pairs[@index].0).r
    and @column == stored(orientation, pairs[@index].0).q
}

// Whether each pair has just one of the places, and those are in order.
pub spec fn are_places_of<T: Plain>(
  places: [Place],
  pairs: [(Hex, T)],
  orientation: Orientation,
) -> Bool {
  (every place in places { place.is_of(pairs, orientation) })
    and (every index in 0..pairs.size { place_of_pair(places, index) >= 0 })
    and every j in 0..places.size {
      every i in 0..j {
        not places[j].is_before(places[i]) and places[i].index != places[j].index
      }
    }
}

// The position of a pair's place, or -1 if it has none.
spec fn place_of_pair(places: [Place], index: Int) -> Int {
  opaque

  claim result == -1 or (0 <= result < places.size and places[result].index == index)
  claim every place in places {
    if place.index == index { result >= 0 }
  }

  places.find_where(place => place.index == index) else -1
}

// Whether the first places are in order, with no repeats.
pub spec fn are_rising(places: [Place], count: Int) -> Bool {
  every j in 0..min(count, places.size) {
    every i in 0..j { places[i].is_before(places[j]) }
  }
}

// The position of a cell's place, or -1 if it has none.
spec fn place_at(places: [Place], column: Int, row: Int) -> Int {
  opaque

  claim result == -1
    or (0 <= result < places.size and places[result].column == column and places[result].row == row)
  claim every place in places {
    if place.column == column and place.row == row { result >= 0 }
  }

  places.find_where(place => place.column == column and place.row == row) else -1
}

spec fn value_at<T: Plain>(pairs: [(Hex, T)], places: [Place], column: Int, row: Int) -> T? {
  place = try places.get(place_at(places, column, row))
  (try pairs.get(place.index)).1
}

// The pairs' places, in the order in which a map lists its cells.
internal fn places_of<T: Plain>(pairs: [(Hex, T)], orientation: Orientation) -> List<Place> {
  claim are_places_of(result, pairs, orientation)

  var places = List.filled_by(pairs.size, index => {
    cell = stored(orientation, pairs[index].0)
    Place { row: cell.r, column: cell.q, index }
  })

  spec unsorted = places
  parallel.sort_by(edit places, place => (place.row, place.column))
  prove every place in places { place.is_of(pairs, orientation) }
  prove every index in 0..pairs.size { place_of_pair(places, index) >= 0 } by {
    prove places.has(unsorted[index])
  }

  places
}

// The first cell that two of the pairs have.
internal fn first_repeat<T: Plain>(
  pairs: [(Hex, T)],
  places: [Place],
  orientation: Orientation,
) -> Hex? {
  proved require are_places_of(places, pairs, orientation)
  claim if result is some(cell) {
    is_repeated(pairs, cell)
  } else {
    are_rising(places, places.size)
  }

  claim every cell: Hex {
    if is_repeated(pairs, cell) {
      result is some(first) and not is_before(cell, first, orientation)
    }
  }

  for k in 1..places.size {
    invariant are_rising(places, k)

    place = places[k - 1]
    if place.row == places[k].row and place.column == places[k].column {
      proof repeats_come_later(pairs, places, orientation, k)
      return cell_stored_at(orientation, place.column, place.row)
    }
  }

  proof repeats_come_later(pairs, places, orientation, places.size)
  none
}

// A cell that's repeated isn't before the last of some places that have no repeats.
proof fn repeats_come_later<T: Plain>(
  pairs: [(Hex, T)],
  places: [Place],
  orientation: Orientation,
  count: Int,
) {
  require are_places_of(places, pairs, orientation),
    are_rising(places, count),
    0 <= count <= places.size
  claim every j in 0..pairs.size {
    every i in 0..j {
      if pairs[i].0 == pairs[j].0 {
        count < places.size
          and (count == 0 or not places[place_of_pair(places, j)].is_before(places[count - 1]))
      }
    }
  }
}

internal fn rows_of_pairs<T: Plain + Addable>(pairs: [(Hex, T)], places: [Place]) -> Rows<T> {
  proved require are_rising(places, places.size),
    every place in places { 0 <= place.index < pairs.size }
  claim result.is_valid()
  claim every place in places {
    identical(result.at(place.column, place.row), some(pairs[place.index].1))
  }

  claim every row: Int {
    every column: Int {
      if result.at(column, row) is not none {
        any place in places { place.column == column and place.row == row }
      }
    }
  }

  last = places.last() else return Rows<T>.empty()
  present = Shape.of(places[0].row, last.row + 1, number => band_of_places(places, number))
  prove every row: Int {
    every column: Int {
      present.has(column, row) == (place_at(places, column, row) >= 0)
    }
  }

  prove every i, band in present.bands {
    every lane in 0..side {
      every column: Int {
        band.has(lane, column) == (place_at(places, column, present.row_in(i, lane)) >= 0)
      }
    }
  }

  rows = Rows<T>.filled(present, (index, shape, edit list) => {
    add_paired_values(pairs, places, shape.bands[index], band_of(shape.top) + index, edit list)
  })

  proof filled_rows(rows, (column, row) => value_at(pairs, places, column, row))
  prove every k, place in places { place_at(places, place.column, place.row) == k }
  rows
}

// The position of the first place that's in a row or after it.
fn first_from(places: [Place], row: Int) -> Int {
  proved require are_rising(places, places.size)
  claim 0 <= result <= places.size
    and every k, place in places { (k < result) == (place.row < row) }

  places.partition_point(place => place.row < row)
}

fn band_of_places(places: [Place], number: Int) -> Band {
  proved require are_rising(places, places.size)
  claim result.is_valid()
  claim every lane in 0..side {
    every column: Int {
      result.has(lane, column) == (place_at(places, column, number * side + lane) >= 0)
    }
  }

  var band = Band {}, words = List<Word>()
  for lane in 0..side {
    invariant every y in 0..lane {
      every column: Int {
        band.has(y, column) == (place_at(places, column, number * side + y) >= 0)
      }
    }

    add_row(places, number * side + lane, lane, edit band, edit words)
  }

  band.counted()
}

// Starts a band's next row, and adds its cells. `words` is scratch space.
fn add_row(places: [Place], row: Int, lane: Lane, edit band: Band, edit words: List<Word>) {
  proved require are_rising(places, places.size), band.is_built(lane)
  claim band.is_built(lane + 1) and band.keeps_rows(old band, lane)
  claim every column: Int {
    band.has(lane, column) == (place_at(places, column, row) >= 0)
  }

  band.start_row(lane)
  var next = first_from(places, row)
  while next < places.size and places[next].row == row {
    invariant 0 <= next <= places.size and (next == places.size or places[next].row >= row)

    // The marks end with an empty word, so the next place always starts a new span.
    invariant if next < places.size and places[next].row == row {
      band.has_gap_before(lane, places[next].column)
    }

    invariant every column: Int {
      band.has(lane, column) == (0 <= place_at(places, column, row) < next)
    }

    left = places[next].column
    next = mark_places_up_to_gap(places, next, edit words)
    band.add_words(lane, left, words)
  }
}

// Replaces `words` with the marks of a row's places, from the first up to a word that has none.
// So a long gap in a row takes no room. Returns the position of the next place.
fn mark_places_up_to_gap(places: [Place], first: Int, edit words: List<Word>) -> Int {
  proved require are_rising(places, places.size), 0 <= first < places.size
  claim first < result <= places.size and words.last() == 0
  claim if result < places.size and places[result].row == places[first].row {
    places[first].column + words.size * side <= places[result].column
  }

  claim marks_places(words, places, first, result)

  Place { row, column: left, .. } = places[first]
  words.clear()
  words.push(0)
  var next = first
  while next < places.size
      and places[next].row == row
      and places[next].column - left < words.size * side {
    // The words mark just the places that have been passed.
    invariant marks_places(words, places, first, next)

    bit = places[next].column - left
    spec before = words
    words.grow_to(word_of(bit) + 2, 0)
    proof padded_marks(before, words)
    mark(edit words, bit, 1)
    next += 1
  }

  next
}

// Whether just the places first..end of the first one's row are marked, counting from its column.
spec fn marks_places(words: [Word], places: [Place], first: Int, end: Int) -> Bool {
  0 <= first < places.size and every column: Int {
    has_mark(words, column - places[first].column)
      == (first <= place_at(places, column, places[first].row) < end)
  }
}

fn add_paired_values<T: Plain + Addable>(
  pairs: [(Hex, T)],
  places: [Place],
  band: Band,
  number: Int,
  edit list: List<T>,
) {
  proved require are_rising(places, places.size), band.is_valid(), list.is_empty()
  claim band.is_filled(list, number, (column, row) => value_at(pairs, places, column, row))

  list.grow_by(band.size(), 0)
  (first, end) = (first_from(places, number * side), first_from(places, (number + 1) * side))
  proof every_index_is_used(band)
  for k in first..end {
    invariant list.size == band.stored_size()
    invariant every i in 0..list.size {
      (column, row) = (band.column_at(i), number * side + band.lane_at(i))
      identical(
        list[i],
        if place_at(places, column, row) < k {
          value_at(pairs, places, column, row) else 0
        } else {
          0
        },
      )
    }

    place = places[k]
    at = band.index_of(lane_of(place.row), place.column)
      else panic("the band has each of its places")
    proof index_is_unique(band, lane_of(place.row), place.column)
    prove place_at(places, place.column, place.row) == k
    list[at] = pairs[place.index].1
  }

  proof filled_by_index(band, list, number, (column, row) => value_at(pairs, places, column, row))
}
