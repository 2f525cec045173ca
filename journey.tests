// Takes maps through several calls in a row, beside a plain Map. The proofs are only about calls
// that return, so this looks for a panic in the shapes that no source has: sheared apart, away from
// (0, 0), or with many spans in a row.
import random
import ./hexmap { Hex, HexMap, Layout, Mirror, Orientation, Turn }

type Model = Map<Hex, Int>
type Shear = Int where -40 <= it <= 40
type Far = Int where -(1 << 40) <= it <= 1 << 40
type Step = turn(Turn) | mirror(Mirror) | shear(Shear) | move(Far, Far) | change_tops
type Steps = List<Step> where it.size <= 4
type Side = Int where 0 <= it <= 130

const layouts_by_tops: [[Layout; 3]; 2] = [
  [:odd_rows, :even_rows, :slanted_rows],
  [:odd_columns, :even_columns, :slanted_columns],
]

// Cells and gaps by turns, whose lengths are often near a word's. Half the values are a real zero.
fn patchy_cells(count: Int, seed: u8) -> List<Int?> {
  var rng = random.new(seed), cells = List<Int?>()
  lengths = [1, 1, 2, 30, 31, 32, 33, 64, 1 + Int(seed) * 40]
  while cells.size < count {
    for _ in 0..lengths[rng.below(lengths.size)] { cells.push(cells.size * rng.below(2)) }
    cells.grow_by(lengths[rng.below(lengths.size - 1)], none)
  }

  cells.truncate(count)
  cells
}

fn destination(step: Step, cell: Hex, tops: Orientation) -> Hex {
  match step {
    :turn(turns) => cell.turned(turns)
    :mirror(mirror) => cell.mirrored(mirror, tops)
    :shear(steps) => cell.sheared(steps, tops) else panic("a few small shears stay in range")
    :move(q, r) => Hex { q: cell.q + q, r: cell.r + r }
    :change_tops => cell
  }
}

fn after(step: Step, map: HexMap<Int>) -> HexMap<Int> {
  match step {
    :turn(turns) => map.turned(turns)
    :mirror(mirror) => map.mirrored(mirror)
    :shear(steps) => map.sheared(steps)
    :move(q, r) => map.moved(q, r)
    :change_tops =>
      map.with_orientation(if map.orientation == :flat_top { :pointy_top } else { :flat_top })
  }
}

fn undoing(step: Step) -> Step {
  match step {
    :turn(turns) => :turn((6 - turns) % 6)
    :shear(steps) => :shear(-steps)
    :move(q, r) => :move(-q, -r)
    :mirror(_) | :change_tops => step
  }
}

// Reads the map in every way: whole, and on and beside some of its cells.
fn check_readings(map: HexMap<Int>, model: Model, seed: u8) {
  expect map.cell_count() == model.size and Map.of_pairs(map.entries()) == model
  expect HexMap.from_pairs(map.orientation, model.map((cell, value) => (cell, value))) == map

  var rng = random.new(seed)
  cells = model.keys()
  stations = List.filled_by(4, _ => {
    near = rng.choice(cells) else Hex { q: 0, r: 0 }
    Hex { q: near.q + rng.below(5) - 2, r: near.r + rng.below(5) - 2 }
  })

  layout = layouts_by_tops[Int(map.orientation)][rng.below(3)]
  grid = map.to_grid(layout)
  turns = List<Turn>.filled_by(4, _ => rng.below(6))
  lists = map.neighborhoods_turned(stations, [1, 4, 15, 16][rng.below(4)], turns)
  for position, offset in lists.offsets() {
    for i, station in stations {
      step = offset.turned(-turns[i])
      cell = Hex { q: station.q + step.q, r: station.r + step.r }
      (expected, slot) = (model.get(cell).map(value => value), layout.slot_of(cell))
      expect lists.list(i)[position] == expected
      expect map.get(cell) == expected and grid.get(slot.column, slot.row) == expected
    }
  }
}

test "a map follows a plain one through any calls, and undoing them gives an equal map" (
  width: Side,
  height: Side,
  source: Layout,
  seed: u8,
  steps: Steps,
) {
  set_time_limit(120s)
  cells = patchy_cells(width * height, seed)
  start = HexMap.from_cells(source, width, height, cells)
  var map = start, model = Model(), has_sheared = false
  for i, cell in cells {
    if cell is some(value) {
      model[source.hex_at(i % width, i / width) else panic("it's near")] = value
    }
  }

  // Each shear may make a map 40 times as long, so only the first is a large one.
  taken = steps.map(step => {
    :shear(size) = step else return step
    Step.shear(if replace(edit has_sheared, true) { size.sign() } else { size })
  })

  for step in taken {
    model =
      Map.of_pairs(model.map((cell, value) => (destination(step, cell, map.orientation), value)))
    map = after(step, map)
  }

  check_readings(map, model, seed)
  for step in reverse taken { map = after(undoing(step), map) }
  expect map == start
}

test "maps with the same cells are equal, whatever margins and layouts they were read from" (
  width: Side,
  height: Side,
  source: Layout,
  seed: u8,
) {
  map = HexMap.from_cells(source, width, height, patchy_cells(width * height, seed))

  // Of the layouts, only one that's staggered further than the source has no negative slots.
  target = layouts_by_tops[Int(source.orientation)][
    if source is :slanted_rows | :slanted_columns { 0 } else { 1 }
  ]
  side = 2 * max(width, height) + 33
  padded = List<Int?>.filled_by(side * side, i => map.get(try target.hex_at(i % side, i / side)))
  expect HexMap.from_cells(target, side, side, padded) == map
}

test "a real zero, a hole and a cell beyond the map all make maps differ" {
  layout = each(Layout.all)
  maps = [[some(1), 0, 1], [1, none, 1], [1, 0, none], [1, none, none]].map(cells => {
    HexMap<Int>.from_cells(layout, 3, 1, cells)
  })

  for i, a in maps {
    for j, b in maps { expect (a == b) == (i == j) }
  }
}
