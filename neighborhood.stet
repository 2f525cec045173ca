// Cuts hexagons of cells out of a map, and lists each in the same order once it has been turned.
import ./bearing { Bearing }
import ./hex { Hex, Orientation, Turn, stored }
import ./marks { each_lane, lane_of, lanes, side, word_at }
import ./patch { Patch, ScratchIndex }
import ./rows { Rows }

// A core takes about this many cells of the lists at a time.
const cells_per_batch = 8192

// Stations are scattered, so their values are prefetched this many stations before they're needed.
const lookahead = 2

// The most steps from a station to a cell of its neighborhood. A list couldn't hold a larger one.
pub type Radius = Int where 0 <= it <= 1 << 27

// One list for each station, all of the same size and in the same order.
pub type Neighborhoods<T: Plain + Addable> {
  pub readonly radius: Radius,

  // The clockwise turn that each station's neighborhood was given.
  pub readonly turns: List<Turn>,

  // All the lists, one after another. A cell that's beyond the map is none.
  pub readonly cells: List<T?>,
}

pub Neighborhoods is Equal

// The list for the station with this index: its own cell, and then each ring around it in turn.
pub fn Neighborhoods.list(self, station: Int) -> [T?] {
  require 0 <= station < @turns.size

  @cells.chunk(station, list_size(@radius))
}

// The part of a station's list that's a given number of steps from it, in clockwise order.
pub fn Neighborhoods.ring(self, station: Int, distance: Int) -> [T?] {
  require 0 <= station < @turns.size, 0 <= distance <= @radius

  @list(station)[if distance == 0 { 0 } else { list_size(distance - 1) }..list_size(distance)]
}

// Where each position of a list is, relative to the station and after the turn.
pub fn Neighborhoods.offsets(self) -> List<Hex> { spiral(@radius) }

pub fn ring_start(orientation: Orientation) -> Bearing {
  first = Bearing.between(Hex { q: 0, r: 0 }, spiral(1)[1], orientation)
  first else panic("a ring doesn't start at its center")
}

fn list_size(radius: Radius) -> Size { 3 * radius * (radius + 1) + 1 }

fn spiral(radius: Radius) -> List<Hex> {
  var offsets: List<Hex> = [Hex { q: 0, r: 0 }]
  for ring in 1..=radius {
    for turns in 0..6 {
      for step in 0..ring { offsets.push(Hex { q: step, r: -ring }.turned(turns)) }
    }
  }

  offsets
}

pub fn cut<T: Plain + Addable>(
  map: Rows<T>,
  orientation: Orientation,
  stations: [Hex],
  take turns: List<Turn>,
  radius: Radius,
) -> Neighborhoods<T> {
  require turns.size == stations.size

  orders = List.filled_by(6, turn => {
    if turns.has(turn) { Order.new(radius, turn, orientation) } else { Order {} }
  })

  size = list_size(radius)
  var cells = List<T?>.filled(stations.size * size, none)
  cells.parallel_chunks(cells_per_batch.ceil_div(size) * size, (start, edit batch) => {
    (first, end) = (start / size, (start + batch.size) / size)
    fill_lists(
      map,
      orientation,
      stations[first..end],
      turns[first..end],
      radius,
      orders,
      edit batch,
    )
  })

  Neighborhoods { radius, turns, cells }
}

// How the square of stored cells around a station is listed after a turn.
data Order {
  // Each cell's position in the list. The two corners that are outside the hexagon are never read.
  positions: List<Int> = [],

  // For a small radius, the place in a patch's copy that each position takes its value from.
  sources: List<ScratchIndex> = [],
}

fn Order.new(radius: Radius, turn: Turn, orientation: Orientation) -> Order {
  width = 2 * radius + 1
  var order = Order { positions: List.filled(width * width, -1) }
  if radius <= patch.max_radius { order.sources.reserve(list_size(radius)) }
  for position, offset in spiral(radius) {
    source = stored(orientation, offset.turned(-turn))
    order.positions[(source.r + radius) * width + source.q + radius] = position
    if radius <= patch.max_radius { order.sources.push(patch.scratch_index(source, radius)) }
  }

  order
}

fn fill_lists<T: Plain + Addable>(
  map: Rows<T>,
  orientation: Orientation,
  stations: [Hex],
  turns: [Turn],
  radius: Radius,
  orders: [Order],
  edit cells: [T?],
) {
  size = list_size(radius)
  if radius > patch.max_radius {
    for i, station in stations {
      center = stored(orientation, station)
      fill_list(map, center, radius, orders[turns[i]].positions, edit cells.chunk(i, size))
    }

    return
  }

  var patches = [Patch<T>.new(radius); lookahead]
  var scratch: [T; patch.scratch_size] = [0; patch.scratch_size]
  for i in -lookahead..stations.size {
    edit next = patches[i.floor_mod(lookahead)]
    if i >= 0 {
      order = orders[turns[i]]
      edit list = cells.chunk(i, size)
      if next.is_found {
        next.list(order.sources, order.positions, edit scratch, edit list)
      } else {
        fill_list(map, stored(orientation, stations[i]), radius, order.positions, edit list)
      }
    }

    if stations.get(i + lookahead) is some(later) { next.find(map, stored(orientation, later)) }
  }
}

// Only the map's own spans are visited, so each cell that's beyond it stays none.
fn fill_list<T: Plain + Addable>(
  map: Rows<T>,
  center: Hex,
  radius: Radius,
  positions: [Int],
  edit list: [T?],
) {
  for row in max(center.r - radius, map.shape.top)..min(center.r + radius + 1, map.shape.bottom) {
    (down, index) = (row - center.r, map.shape.band_index(row))
    band = map.shape.bands[index]
    right = center.q + radius + 1 - max(down, 0)
    var left = center.q - radius + max(-down, 0)
    while left < right {
      span = band.span_from(lane_of(row), left) else break
      start = max(span.start, left)
      count = min(min(span.end, right) - start, side)
      if count <= 0 { break }
      at = span.at + (start - span.start)
      values = map.values[index][at..][..count]
      targets =
        positions[(down + radius) * (2 * radius + 1) + (start - center.q + radius)..][..count]
      for x in 0..count { list[targets[x]] = values[x] }
      each_lane(~word_at(band.marks, at) & lanes(0, count), x => { list[targets[x]] = none })
      left = start + count
    }
  }
}
