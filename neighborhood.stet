// Cuts hexagons of cells out of a map, and lists each in the same order once it has been turned.
import ./bearing { Bearing }
import ./hex { Hex, Orientation, Turn, stored }
import ./marks { each_lane, lanes, side }
import ./rows { Rows }
import ./shape { lane_of }

// A core takes about this many cells of the lists at a time.
const cells_per_batch = 8192

// Stations are scattered, so their values are prefetched this many stations before they're needed.
const lookahead = 4

// The most steps from a station to a cell of its neighborhood. A list couldn't hold a larger one.
pub type Radius = Int where 0 <= it <= 1 << 27

// One list for each station, all of the same size and in the same order.
pub type Neighborhoods<T: Plain + Addable> {
  pub readonly radius: Radius,

  // The clockwise turn that each station's neighborhood was given.
  pub readonly turns: List<Turn>,

  // All the lists, one after another. A cell that's beyond the map is none.
  pub readonly cells: List<T?>,
}

pub Neighborhoods is Equal

// The list for the station with this index: its own cell, and then each ring around it in turn.
pub fn Neighborhoods.list(self, station: Int) -> [T?] {
  require 0 <= station < @turns.size

  @cells.chunk(station, list_size(@radius))
}

// The part of a station's list that's a given number of steps from it, in clockwise order.
pub fn Neighborhoods.ring(self, station: Int, distance: Int) -> [T?] {
  require 0 <= station < @turns.size, 0 <= distance <= @radius

  @list(station)[if distance == 0 { 0 } else { list_size(distance - 1) }..list_size(distance)]
}

// Where each position of a list is, relative to the station and after the turn.
pub fn Neighborhoods.offsets(self) -> List<Hex> { spiral(@radius) }

pub fn ring_start(orientation: Orientation) -> Bearing {
  first = Bearing.between(Hex { q: 0, r: 0 }, spiral(1)[1], orientation)
  first else panic("a ring doesn't start at its center")
}

fn list_size(radius: Radius) -> Size { 3 * radius * (radius + 1) + 1 }

fn spiral(radius: Radius) -> List<Hex> {
  var offsets: List<Hex> = [Hex { q: 0, r: 0 }]
  for ring in 1..=radius {
    for turns in 0..6 {
      for step in 0..ring { offsets.push(Hex { q: step, r: -ring }.turned(turns)) }
    }
  }

  offsets
}

pub fn cut<T: Plain + Addable>(
  map: Rows<T>,
  orientation: Orientation,
  stations: [Hex],
  take turns: List<Turn>,
  radius: Radius,
) -> Neighborhoods<T> {
  require turns.size == stations.size

  tables = List.filled_by(6, turn => {
    if turns.has(turn) { list_positions(radius, turn, orientation) } else { List<Int>() }
  })

  size = list_size(radius)
  var cells = List<T?>.filled(stations.size * size, none)
  cells.parallel_chunks(cells_per_batch.ceil_div(size) * size, (start, edit batch) => {
    first = start / size
    for i in 0..batch.size / size {
      if stations.get(first + i + lookahead) is some(later) {
        prefetch(map, stored(orientation, later), radius)
      }

      center = stored(orientation, stations[first + i])
      fill_list(map, center, radius, tables[turns[first + i]], edit batch.chunk(i, size))
    }
  })

  Neighborhoods { radius, turns, cells }
}

// For the square of stored cells around a station, gives each one's position in the turned list.
// The two corners that are outside the hexagon are never read.
fn list_positions(radius: Radius, turn: Turn, orientation: Orientation) -> List<Int> {
  width = 2 * radius + 1
  var positions = List.filled(width * width, -1)
  for position, offset in spiral(radius) {
    source = stored(orientation, offset.turned(-turn))
    positions[(source.r + radius) * width + source.q + radius] = position
  }

  positions
}

// Only the map's present cells are visited, so each one that's beyond it stays none.
fn fill_list<T: Plain + Addable>(
  map: Rows<T>,
  center: Hex,
  radius: Radius,
  positions: [Int],
  edit list: [T?],
) {
  for row in max(center.r - radius, map.shape.top)..min(center.r + radius + 1, map.shape.bottom) {
    (down, index) = (row - center.r, map.shape.band_index(row))
    right = center.q + radius + 1 - max(down, 0)
    line = positions.chunk(down + radius, 2 * radius + 1)
    for left in center.q - radius + max(-down, 0)..right by side {
      window = map.shape.bands[index].window(lane_of(row), left)
      each_lane(window.present & lanes(0, min(right - left, side)), x => {
        list[line[left - center.q + radius + x]] = map.values[index][window.at + x]
      })
    }
  }
}

fn prefetch<T: Plain + Addable>(map: Rows<T>, center: Hex, radius: Radius) {
  for row in max(center.r - radius, map.shape.top)..min(center.r + radius + 1, map.shape.bottom) {
    index = map.shape.band_index(row)
    if map.shape.bands[index].index_of(lane_of(row), center.q) is some(at) {
      map.values[index].prefetch(at)
    }
  }
}
