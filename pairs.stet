// Builds rows from pairs of a cell and a value, which may come in any order.
import parallel
import ./band { Band }
import ./hex { Hex, Orientation, stored }
import ./marks { Word, lane_of, mark, side, word_of }
import ./rows { Rows }
import ./shape { Shape, band_of }

// Where a pair's cell is stored, and the pair's position in its list.
pub data Place { row: Int, column: Int, index: Int }

// The pairs' places, in the order in which a map lists its cells.
internal fn places_of<T: Plain>(pairs: [(Hex, T)], orientation: Orientation) -> List<Place> {
  var places = List.filled_by(pairs.size, index => {
    cell = stored(orientation, pairs[index].0)
    Place { row: cell.r, column: cell.q, index }
  })

  parallel.sort_by(edit places, place => (place.row, place.column))
  places
}

// The first place that the next one repeats.
internal fn first_repeat(places: [Place]) -> Place? {
  for k in 1..places.size {
    place = places[k - 1]
    if place.row == places[k].row and place.column == places[k].column { return place }
  }

  none
}

// Takes places that are in order, with no repeats.
internal fn rows_of<T: Plain + Addable>(pairs: [(Hex, T)], places: [Place]) -> Rows<T> {
  last = places.last() else return Rows<T>.empty()
  present = Shape.of(places[0].row, last.row + 1, number => band_of_places(places, number))
  Rows<T>.filled(present, (index, shape, edit list) => {
    add_values(pairs, places, shape.bands[index], band_of(shape.top) + index, edit list)
  })
}

// The position of the first place that's in a row or after it.
fn first_from(places: [Place], row: Int) -> Int { places.partition_point(place => place.row < row) }

fn band_of_places(places: [Place], number: Int) -> Band {
  var band = Band {}, words = List<Word>(), next = first_from(places, number * side)
  for lane in 0..side {
    band.start_row(lane)
    while next < places.size and places[next].row == number * side + lane {
      left = places[next].column
      next = mark_stretch(places, next, edit words)
      band.add_words(lane, left, words)
    }
  }

  band.counted()
}

// Replaces `words` with the marks of a row's places, from the first up to a word that has none.
// So a long gap in a row takes no room. Returns the position of the next place.
fn mark_stretch(places: [Place], first: Int, edit words: List<Word>) -> Int {
  Place { row, column: left, .. } = places[first]
  words.clear()
  words.push(0)
  var next = first
  while next < places.size
      and places[next].row == row
      and places[next].column - left < words.size * side {
    bit = places[next].column - left
    words.grow_to(word_of(bit) + 2, 0)
    mark(edit words, bit, 1)
    next += 1
  }

  next
}

fn add_values<T: Plain + Addable>(
  pairs: [(Hex, T)],
  places: [Place],
  band: Band,
  number: Int,
  edit list: List<T>,
) {
  list.grow_by(band.size(), 0)
  for k in first_from(places, number * side)..first_from(places, (number + 1) * side) {
    place = places[k]
    slot =
      band.index_of(lane_of(place.row), place.column) else panic("the band has each of its places")
    list[slot] = pairs[place.index].1
  }
}
