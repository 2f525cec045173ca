import ./examples { at, city }
import ./geometry { center }
import ./hexmap { HexMap, Layout }
import ./panics { expect_panic }
import ./samples { Outline, Sample }

const origin = Hex { q: 0, r: 0 }

// Near a sample's cells, and often over its edge.
type Coordinate = Int where -40 <= it <= 80
type Nearby = (Coordinate, Coordinate)
type Stations = List<Nearby> where it.size <= 12
type SmallRadius = Int where 0 <= it <= 9

fn cell(place: Nearby) -> Hex { Hex { q: place.0, r: place.1 } }

fn bearing(degrees: Int) -> Bearing { Bearing.from_degrees(F64(degrees)) else panic("it's finite") }

test "each ring starts with the cell toward downtown" {
  stations = [Hex { q: 1, r: 1 }, Hex { q: 2, r: 0 }, Hex { q: 0, r: 1 }]
  found = city().neighborhoods(stations, 1, downtown: at(2, 1), facing: city().ring_start())
  expect found.turns == [4, 3, 4]
  expect found.list(0) == [0, 6, 9, 8, 4, 2, 3]
  expect found.list(1) == [3, 6, 0, 2, none, none, none]
  expect found.list(2) == [4, 0, 8, 7, none, 1, 2]
  expect found.ring(0, 0) == [0] and found.ring(2, 1) == [0, 8, 7, none, 1, 2]
}

test "a station in downtown's cell isn't turned" {
  middle = Hex { q: 1, r: 1 }
  found = city().neighborhoods([middle], 1, middle, bearing(each(0, 90, 200)))
  expect found.turns == [0] and found.list(0) == [0, 2, 3, 6, 9, 8, 4]
}

test "a station far beyond the map has only absent cells" {
  station = Hex { q: hex.max_distance, r: 0 }.turned(each(0..6))
  found = city().neighborhoods([station], 2, station.turned(3), bearing(0))
  expect found.list(0) == List<Int?>.filled(19, none)
}

test "a list has each cell in reach once, ring by ring and clockwise" {
  radius = each(0..6)
  offsets = spiral(radius)
  var expected = List<Hex>()
  for q in -radius..=radius {
    for r in -radius..=radius {
      if Hex { q, r }.distance(origin) <= radius { expected.push(Hex { q, r }) }
    }
  }

  expected.sort_by(offset => {
    point = center(offset, :flat_top)
    (offset.distance(origin), (point.east.atan2(point.north).to_degrees() + 0.001).floor_mod(360.0))
  })

  expect offsets == expected and offsets.size == list_size(radius)
  expect ring_start(:flat_top) == bearing(0) and ring_start(:pointy_top) == bearing(330)
}

// Tries all six turns in plane geometry. Taking a little off each miss favors the clockwise side.
fn plain_turn(toward: Hex, facing: Int, orientation: Orientation) -> Int {
  if toward == origin { return 0 }
  best = [0, 1, 2, 3, 4, 5].find_min_by(turn => {
    point = center(toward, orientation).turned_clockwise(F64(60 * turn - facing))
    (point.east.atan2(point.north).to_degrees() - 1e-8).abs()
  })

  best else panic("there are six turns")
}

test "lists agree with turning each cell and looking it up" (
  sample: Sample,
  source: Layout,
  places: Stations,
  downtown: Nearby,
  radius: SmallRadius,
  facing: i16,
) {
  (map, stations) = (sample.map(source), places.map(place => cell(place)))
  found = map.neighborhoods(stations, radius, cell(downtown), bearing(facing))
  offsets = found.offsets()
  expect found.cells.size == stations.size * offsets.size
  for i, station in stations {
    toward = Hex { q: downtown.0 - station.q, r: downtown.1 - station.r }
    turn = plain_turn(toward, facing, source.orientation)
    expect found.turns[i] == turn
    for offset in offsets {
      position = offsets.find(offset.turned(turn)) else panic("a turn stays in the hexagon")
      expect found.list(i)[position]
        == map.get(Hex { q: station.q + offset.q, r: station.r + offset.r })
    }
  }
}

test "every tie near downtown leaves it clockwise of the requested bearing" {
  (orientation, facing) = (each(Orientation.all), 30 * each(0..12))
  stations = spiral(6)
  found = city().with_orientation(orientation).neighborhoods(stations, 0, origin, bearing(facing))
  expect found.turns == stations.map(station => plain_turn(station.turned(3), facing, orientation))
}

test "the lists don't depend on how the source was turned or which tops it has" {
  sample = Sample { width: 12, height: 11, outline: each(:full, :speckled), seed: 3 }
  (map, turns) = (sample.map(:even_rows), each(0..6))
  downtown = Hex { q: 3, r: 5 }
  stations = map.entries().map(entry => entry.0).filter(station => station != downtown)
  expected = map.neighborhoods(stations, 2, downtown, map.ring_start())

  other = map.turned(turns).with_orientation(each(Orientation.all))
  moved = stations.map(station => station.turned(turns))
  expect other.neighborhoods(moved, 2, downtown.turned(turns), other.ring_start()).cells
    == expected.cells
}

test "stations in later batches get their own lists" {
  map = Sample { width: 40, height: 40, outline: :speckled, seed: 5 }.map(:odd_columns)
  (count, radius) = each((700, 3), (3, 53))
  stations = map.entries()[..count].map(entry => entry.0)
  together = map.neighborhoods(stations, radius, origin, bearing(45))
  expect together.cells.size > 3 * cells_per_batch
  for i, station in stations {
    expect together.list(i) == map.neighborhoods([station], radius, origin, bearing(45)).list(0)
  }
}

test "a measured bearing can choose a station's turn" {
  turn = bearing(95).turn_toward(city().ring_start())
  found = city().neighborhoods_turned([Hex { q: 1, r: 1 }], 1, [turn])
  expect found.list(0) == [0, 6, 9, 8, 4, 2, 3]
}

test "lists are right inside a map and over its edges, with a patch and without" {
  outline = each(Outline.full, :speckled, :ring, :islands)
  map = Sample { width: 70, height: 70, outline, seed: 2 }.map(each(:odd_rows, :even_columns))
  radius = each(0, 1, 2, 5, patch.max_radius, patch.max_radius + 1, 20)
  stations = List.filled_by(40, i => Hex { q: i * 17 % 60 - 10, r: i * 29 % 70 })
  found = map.neighborhoods_turned(stations, radius, List<Turn>.filled_by(40, i => i % 6))
  offsets = found.offsets()
  for i, station in stations {
    expect found.list(i) == offsets.map(offset => {
      step = offset.turned(-found.turns[i])
      map.get(Hex { q: station.q + step.q, r: station.r + step.r })
    })
  }
}

test "a neighborhood may end at the last value that a band stores" {
  map = Sample { width: 9, height: 34, outline: :full, seed: 0 }.map(:slanted_rows)
  station = Hex { q: each(0..9), r: each(29..34) }
  found = map.neighborhoods_turned([station], each(1, 2), [0])
  expect found.list(0)
    == found.offsets().map(step => map.get(Hex { q: station.q + step.q, r: station.r + step.r }))
}

test "it's a mistake to ask for a station or a ring that isn't there, or to leave out a turn" {
  found = city().neighborhoods_turned([at(1, 1)], 1, [0])
  expect found.ring_totals(0) == [0, 32]

  missing = each(1, -1)
  expect_panic(() => { _ = found.ring_totals(missing) })
  expect_panic(() => { _ = found.list(missing) })
  expect_panic(() => { _ = found.ring(0, 2) })
  expect_panic(() => {
    _ = city().neighborhoods_turned([at(1, 1), at(2, 0)], 1, [0])
  })
}

test "with no stations there are no lists, but there are still offsets" {
  found = city().neighborhoods([], 1, origin, city().ring_start())
  expect found.turns.is_empty() and found.cells.is_empty()
  expect found.offsets()
    == [at(0, 0), at(0, -1), at(1, -1), at(1, 0), at(0, 1), at(-1, 1), at(-1, 0)]
}
