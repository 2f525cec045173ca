// Cuts hexagons of cells out of a map, and lists each in the same order once it has been turned.
import ./bearing { Bearing }
import ./checked { Checked }
import ./hex { Hex, Orientation, Turn, stored }
import ./marks { has_lane, holes_at, lane_of, side }
import ./order { Order, Radius, is_within, list_size, position_of, ring_at, rings_in_order, spiral }
import ./patch { Patch }
import ./rows { Rows, cell_of, is_listed }
import ./totals { has_total, is_total, overflows, total_of }

// A core takes about this many cells of the lists at a time.
const cells_per_batch = 8192

// Stations are scattered, so their values are prefetched this many stations before they're needed.
const lookahead = 2

// One list for each station, all of the same size and in the same order.
pub type Neighborhoods<T: Plain + Addable> {
  pub readonly radius: Radius,

  // The clockwise turn that each station's neighborhood was given.
  pub readonly turns: List<Turn>,

  // All the lists, one after another. A cell that's beyond the map is none.
  pub readonly cells: List<T?>,
}

pub Neighborhoods is Equal

// What a station's list has at a position.
pub spec fn Neighborhoods.at(self, station: Int, position: Int) -> T? {
  index = station * ring_at(@radius + 1) + position
  if 0 <= index < @cells.size { @cells[index] } else { none }
}

// What a station's list has in one ring.
pub spec fn Neighborhoods.ring_cells(self, station: Int, distance: Int) -> [T?] {
  range_list(0, max(6 * distance, 1)).map(p => @at(station, ring_at(distance) + p))
}

// The list for the station with this index: its own cell, and then each ring around it in turn.
pub fn Neighborhoods.list(self, station: Int) -> [T?] {
  require 0 <= station < @turns.size
  claim result.size == ring_at(@radius + 1)
  claim every p, cell in result { identical(cell, @at(station, p)) }

  @cells.chunk(station, list_size(@radius))
}

// The part of a station's list that's a given number of steps from it, in clockwise order.
pub fn Neighborhoods.ring(self, station: Int, distance: Int) -> [T?] {
  require 0 <= station < @turns.size, 0 <= distance <= @radius
  claim result.size == max(6 * distance, 1)
  claim every p, cell in result { identical(cell, @at(station, ring_at(distance) + p)) }

  proof rings_in_order(distance, distance)
  @list(station)[if distance == 0 { 0 } else { list_size(distance - 1) }..list_size(distance)]
}

// A station's nearest ring whose total doesn't fit the map's type. The station is given by its
// index.
pub data RingOverflow { station: Int, distance: Int }

RingOverflow is Shown {
  fn text(self) -> Text {
    "the total of ring {@distance} of station {@station} doesn't fit its type"
  }
}

// The total of each of a station's rings, from its own cell out to the radius. A ring that has an
// absent cell has none, since adding up the rest would count that cell as zero.
pub fn Neighborhoods.ring_totals<T: Plain + Checked>(self, station: Int) -> List<T?>
    fails RingOverflow {
  require 0 <= station < @turns.size
  claim if succeeds { result.size == @radius + 1 }
  claim if succeeds {
    every distance, total in result { is_total(total, @ring_cells(station, distance)) }
  }

  claim if fails RingOverflow(e) {
    e.station == station
      and 0 <= e.distance <= @radius
      and overflows(@ring_cells(station, e.distance))
      and every nearer in 0..e.distance { has_total(@ring_cells(station, nearer)) }
  }

  List.filled_by(@radius + 1, distance => {
    total_of(@ring(station, distance)) catch _ { fail RingOverflow { station, distance } }
  })
}

// Where each position of a list is, relative to the station and after the turn.
pub fn Neighborhoods.offsets(self) -> List<Hex> {
  claim result.size == ring_at(@radius + 1)
  claim every p, offset in result { is_within(offset, @radius) and position_of(offset) == p }

  spiral(@radius)
}

pub fn ring_start(orientation: Orientation) -> Bearing {
  first = Bearing.between(Hex { q: 0, r: 0 }, spiral(1)[1], orientation)
  first else panic("a ring doesn't start at its center")
}

internal fn cut<T: Plain + Addable>(
  map: Rows<T>,
  orientation: Orientation,
  stations: [Hex],
  take turns: List<Turn>,
  radius: Radius,
) -> Neighborhoods<T> {
  require turns.size == stations.size
  proved require map.is_valid()
  claim result.radius == radius and result.turns == turns
  claim result.cells.size == stations.size * ring_at(radius + 1)
  claim every i, station in stations {
    every offset: Hex {
      if is_within(offset, radius) {
        (center, step) =
          (stored(orientation, station), stored(orientation, offset.turned(-turns[i])))
        identical(result.at(i, position_of(offset)), map.at(center.q + step.q, center.r + step.r))
      }
    }
  }

  orders = List.filled_by(6, turn => {
    if turns.has(turn) { Order.new(radius, turn, orientation) } else { Order {} }
  })

  prove every turn in turns {
    orders[turn].is_valid(radius) and orders[turn].is_turned(radius, turn, orientation)
  }

  job = Job { map, orientation, stations, turns, radius, orders }
  size = list_size(radius)
  var cells = List<T?>.filled(stations.size * size, none)
  cells.parallel_chunks(cells_per_batch.ceil_div(size) * size, (start, edit batch) => {
    invariant every k in start..cells.size { cells[k] is none }
    invariant every k in 0..min(start, cells.size) { identical(cells[k], job.listed(k)) }

    job.fill_batch(start, edit batch)
  })

  prove every i, station in stations {
    every offset: Hex {
      if is_within(offset, radius) {
        (center, step) =
          (stored(orientation, station), stored(orientation, offset.turned(-turns[i])))
        index = i * size + position_of(offset)
        0 <= index < cells.size
          and identical(cells[index], map.at(center.q + step.q, center.r + step.r))
      }
    }
  } by {
    unfold orders[turns[i]].is_turned(radius, turns[i], orientation)
    listed_at(job, i, position_of(offset))
  }

  Neighborhoods { radius, turns, cells }
}

// All that the lists are cut from. There's an order for each turn that's taken.
data Job<T: Plain + Addable> {
  map: read Rows<T>,
  orientation: Orientation,
  stations: [Hex],
  turns: [Turn],
  radius: Radius,
  orders: [Order],
}

spec fn Job.is_valid(self) -> Bool {
  @map.is_valid()
    and @turns.size == @stations.size
    and @orders.size == 6
    and every turn in @turns { @orders[turn].is_valid(@radius) }
}

// The cell at an index of all the lists.
spec fn Job.listed(self, index: Int) -> T? {
  opaque

  size = ring_at(@radius + 1)
  if size <= 0 { return none }
  station = @stations.get(index / size) else return none
  turn = @turns.get(index / size) else return none
  if turn >= @orders.size { return none }
  step = @orders[turn].steps.get(index % size) else return none
  center = stored(@orientation, station)
  @map.at(center.q + step.q, center.r + step.r)
}

proof fn listed_at<T: Plain + Addable>(job: Job<T>, i: Int, p: Int) {
  spec size = ring_at(job.radius + 1)

  require job.is_valid(), 0 <= i < job.stations.size, 0 <= p < size

  claim 0 <= i * size + p < job.stations.size * size
  claim {
    (center, step) = (stored(job.orientation, job.stations[i]), job.orders[job.turns[i]].steps[p])
    identical(job.listed(i * size + p), job.map.at(center.q + step.q, center.r + step.r))
  }
}

// Whether the first cells of a batch have been listed.
spec fn Job.has_listed(self, start: Int, cells: [T?], before: [T?], count: Int) -> Bool {
  cells.size == before.size and every k, cell in cells {
    is_listed(cell, before[k], if k < count { @listed(start + k) } else { none })
  }
}

// Writes some whole lists over nones.
fn Job.fill_batch(self, start: Int, edit cells: [T?]) {
  spec whole = ring_at(@radius + 1)

  proved require @is_valid(), whole > 0, start >= 0, start % whole == 0, cells.size % whole == 0
  claim @has_listed(start, cells, old cells, cells.size)

  size = list_size(@radius)
  (first, count) = (start / size, cells.size / size)
  (stations, turns) = (@stations[first..][..count], @turns[first..][..count])
  if @radius > patch.max_radius {
    for i, station in stations {
      spec before = cells
      center = stored(@orientation, station)
      fill_list(@map, center, @radius, @orders[turns[i]], edit cells.chunk(i, size))
      proof one_more_list(self, start, first, i, cells, before, old cells)
    }

    return
  }

  var patches = [Patch<T>.new(@radius); lookahead]
  var scratch: [T; patch.scratch_size] = [0; patch.scratch_size]
  for i in -lookahead..count {
    invariant every k in max(i, 0)..min(i + lookahead, count) {
      patches[k % lookahead].is_at(@map, stored(@orientation, stations[k]))
    }

    edit next = patches[i.floor_mod(lookahead)]
    if i >= 0 {
      spec before = cells
      (order, center) = (@orders[turns[i]], stored(@orientation, stations[i]))
      if next.is_found {
        next.list(order, edit scratch, edit cells.chunk(i, size), @map, center)
      } else {
        fill_list(@map, center, @radius, order, edit cells.chunk(i, size))
      }

      proof one_more_list(self, start, first, i, cells, before, old cells)
    }

    if stations.get(i + lookahead) is some(later) { next.find(@map, stored(@orientation, later)) }
  }
}

proof fn one_more_list<T: Plain + Addable>(
  job: Job<T>,
  start: Int,
  first: Int,
  i: Int,
  cells: [T?],
  before: [T?],
  at_first: [T?],
) {
  spec size = ring_at(job.radius + 1)
  spec at = i * size

  require job.is_valid(),
    0 <= first,
    0 <= i,
    first + i < job.stations.size,
    start == first * size,
    size > 0
  require 0 <= at,
    at + size <= cells.size,
    before.size == cells.size,
    job.has_listed(start, before, at_first, at)
  require every k in 0..cells.size { at <= k < at + size or identical(cells[k], before[k]) }
  require job.orders[job.turns[first + i]].lists(
    job.map,
    stored(job.orientation, job.stations[first + i]),
    cells[at..at + size],
    before[at..at + size],
  )

  claim job.has_listed(start, cells, at_first, (i + 1) * size)
}

// Only the map's own spans are visited, so each cell that's beyond it stays none.
fn fill_list<T: Plain + Addable>(
  map: Rows<T>,
  center: Hex,
  radius: Radius,
  order: Order,
  edit list: [T?],
) {
  proved require map.is_valid(), order.is_valid(radius), list.size == order.steps.size
  claim order.lists(map, center, list, old list)

  for row in max(center.r - radius, map.shape.top)..min(center.r + radius + 1, map.shape.bottom) {
    fill_row(map, center, radius, order, row, edit list, proof_only(old list))
  }
}

// Whether the cells before a given one have been listed.
spec fn is_listed_up_to<T: Plain + Addable>(
  map: Rows<T>,
  center: Hex,
  order: Order,
  list: [T?],
  before: [T?],
  row: Int,
  column: Int,
) -> Bool {
  list.size == order.steps.size and before.size == list.size and every p, step in order.steps {
    (x, y) = (center.q + step.q, center.r + step.r)
    is_listed(
      list[p],
      before[p],
      if y < row or (y == row and x < column) { map.at(x, y) } else { none },
    )
  }
}

inline fn fill_row<T: Plain + Addable>(
  map: Rows<T>,
  center: Hex,
  radius: Radius,
  order: Order,
  row: Int,
  edit list: [T?],
  before: ProofOnly<List<T?>>,
) {
  proved require map.is_valid(),
    order.is_valid(radius),
    -radius <= row - center.r <= radius,
    map.shape.has_row(row)
  proved require is_listed_up_to(map, center, order, list, before, row, center.q - radius)
  claim is_listed_up_to(map, center, order, list, before, row + 1, center.q - radius)

  (down, index) = (row - center.r, map.shape.band_index(row))
  band = map.shape.bands[index]
  right = center.q + radius + 1 - max(down, 0)
  var left = center.q - radius + max(-down, 0)
  while left < right {
    invariant is_listed_up_to(map, center, order, list, before, row, left)

    found = band.span_from(lane_of(row), left)
    prove every x in left..min(right, if found is some(span) { span.start } else { right }) {
      map.at(x, row) is none
    }

    span = found else break
    start = max(span.start, left)
    count = min(min(span.end, right) - start, side)
    if count <= 0 { break }
    at = span.at + (start - span.start)
    (values, holes) = (map.values[index][at..][..count], holes_at(band.marks, at, count))
    prove every x in start..start + count {
      identical(
        map.at(x, row),
        if has_lane(holes, x - start) { none } else { some(values[x - start]) },
      )
    } by {
      cell_of(map, x, row)
    }

    targets = order.targets(radius, start - center.q, down, count)
    order.put(targets, start - center.q, down, values, edit list)
    order.clear(targets, start - center.q, down, holes, edit list)
    left = start + count
  }
}
