import random
import ./examples { at, listed }
import ./hex { max_distance }
import ./hexmap { HexMap, Layout, RepeatedCell }
import ./samples { Sample }

test "pairs may come in any order, and other cells are absent" {
  map = HexMap<Int>.from_pairs(:pointy_top, [(at(0, 1), 4), (at(2, 0), 0), (at(-1, 2), 7)])
  expect listed(map) == [(2, 0, 0), (0, 1, 4), (-1, 2, 7)]
  expect map.get(at(1, 0)) is none
}

test "no pairs make an empty map" {
  layout = each(Layout.all)
  expect HexMap<Int>.from_pairs(layout.orientation, []) == HexMap<Int>.from_values(layout, 0, 0, [])
}

test "a cell that's listed twice is refused, even with the same value" {
  twice = [(at(0, 1), 4), (at(0, 1), 5), (at(2, 0), 3), (at(2, 0), 3)]
  expect HexMap<Int>.from_pairs(:pointy_top, twice) fails RepeatedCell { cell: at(2, 0) }
  expect HexMap<Int>.from_pairs(:flat_top, twice) fails RepeatedCell { cell: at(0, 1) }

  refusal = RepeatedCell { cell: at(2, 0) }
  expect "{refusal}" == "(2, 0) is listed twice"
}

test "a map comes back from its own cells, however they're shuffled" (
  sample: Sample,
  source: Layout,
  q: i32,
  r: i32,
) {
  map = sample.map(source).moved(q, r)
  var entries = map.entries(), rng = random.new(sample.seed)
  expect HexMap.from_pairs(map.orientation, entries) == map
  rng.shuffle(edit entries)
  expect HexMap.from_pairs(map.orientation, entries) == map
}

type Near = Int where -2 <= it <= 2

test "the repeated cell that's named is the first that a map lists" (
  cells: List<(Near, Near)>,
  tops: Orientation,
) {
  all = cells.map(((q, r)) => (at(q, r), 1))
  repeated = Set.of(all.filter(pair => all.count(other => other == pair) > 1)).keys()
  if HexMap.from_pairs(tops, repeated).entries().first() is some((cell, _)) {
    expect HexMap.from_pairs(tops, all) fails RepeatedCell { cell }
  } else {
    expect Map.of_pairs(HexMap.from_pairs(tops, all).entries()) == Map.of_pairs(all)
  }
}

test "a gap along a line takes no room, however long it is" {
  tops = each(Orientation.all)
  ends =
    [(cell_stored_at(tops, -max_distance, 0), 1), (cell_stored_at(tops, max_distance, 0), 2)].list()
  expect HexMap.from_pairs(tops, ends).entries() == ends
}

test "a repeat is refused before any room is taken for the lines between cells" {
  (north, south) = (at(0, -max_distance), at(0, max_distance))
  expect HexMap.from_pairs(:pointy_top, [(south, 1), (north, 2), (south, 3)]) fails RepeatedCell {
    cell: south,
  }
}
