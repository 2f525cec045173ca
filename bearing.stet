// Compass bearings, and the choice of a turn between two of them.
import ./hex { Hex, Orientation, Turn }

// Bearings are whole billionths of a degree, so that a tie is a tie however it was computed. In
// floats, 40.3 - 10.3 is less than 30.
const degree = 1_000_000_000
const full_circle = 360 * degree
const sixth = 60 * degree

// The directions between two axes are cut into slices, whose edges are worked out in advance. A
// slice is quicker to find than an angle, and it's enough to choose most stations' turns.
const slice_count = 256
const slice_edges = List<Angle>.filled_by(slice_count + 1, i => angle(slice_count - i, i))

// A core chooses this many stations' turns at a time.
const stations_per_batch = 2048

// A direction, measured clockwise from north.
pub type Bearing { billionths: Int } where 0 <= billionths < full_circle

pub Bearing is Equal

// How far clockwise of an axis a direction is, up to the next axis.
type Angle = Int where 0 <= it <= sixth

// Any finite number of degrees will do, so -90 is west. Returns none for a NaN or an infinity.
pub fn Bearing.from_degrees(degrees: F64) -> Bearing? {
  if not degrees.is_finite() { return none }
  Bearing { billionths: to_billionths(degrees.floor_mod(360.0)).floor_mod(full_circle) }
}

// This is at least 0, and less than 360.
pub fn Bearing.degrees(self) -> F64 { F64(@billionths) / F64(degree) }

// Takes an angle within one circle.
fn to_billionths(degrees: F64) -> Int {
  (degrees * F64(degree)).round().to_int_clamped(0, full_circle)
}

// The bearing from one cell's center to another's, or none if they're the same cell.
pub fn Bearing.between(from: Hex, to: Hex, orientation: Orientation) -> Bearing? {
  claim (result is none) == (from == to)

  if from == to { return none }
  offset = Offset.between(from, to)

  // No proof can see into an arctangent, so the clamp says that it's within its slice.
  (low, high) = offset.slice()
  past_axis = offset.sixths * sixth + Int(angle(offset.along, offset.across)).clamp(low, high)
  Bearing { billionths: (q_axis(orientation) + past_axis).floor_mod(full_circle) }
}

// An offset that has been turned back into the sixth that follows the q axis, before any float is
// used. So turning a map changes each bearing by exactly 60 degrees, and rounding can't tip a
// choice.
data Offset { sixths: Turn, along: Int, across: Int }

inline fn Offset.between(from: Hex, to: Hex) -> Offset {
  (q, r) = (to.q - from.q, to.r - from.r)

  // The second three sixths are the first three, reversed.
  is_behind = r < Int(q < 0)
  (x, y) = if is_behind { (-q, -r) } else { (q, r) }
  (sixths, along, across) = if x > 0 {
    (0, x, y)
  } else if x + y > 0 {
    (1, x + y, -x)
  } else {
    (2, y, -x - y)
  }

  Offset { sixths: sixths + 3 * Int(is_behind), along, across }
}

// The edges of the slice that an offset is in.
inline fn Offset.slice(self) -> (Angle, Angle) {
  share = F64(@across) / F64(@along + @across)
  index = (share * F64(slice_count)).to_int_clamped(0, slice_count - 1)
  (slice_edges[index], slice_edges[index + 1])
}

fn q_axis(orientation: Orientation) -> Int {
  if orientation == :pointy_top { 90 * degree } else { 120 * degree }
}

// How far clockwise of the q axis an offset is, if it's in the sixth that follows that axis.
fn angle(q: Int, r: Int) -> Angle {
  min(to_billionths((F64(r) * F64(3.0).sqrt()).atan2(2.0 * F64(q) + F64(r)).to_degrees()), sixth)
}

// The turn that brings this bearing closest to the wanted one. If two are equally close, it's the
// one that ends clockwise of the wanted bearing.
pub fn Bearing.turn_toward(self, wanted: Bearing) -> Turn {
  claim never panics
  claim every other in 0..6 { @miss(result, wanted).abs() <= @miss(other, wanted).abs() }
  claim -30 * degree < @miss(result, wanted) <= 30 * degree

  (wanted.billionths - @billionths + sixth / 2).floor_div(sixth).floor_mod(6)
}

// The turn about a station that brings downtown closest to the bearing `facing`.
fn aligning_turn(station: Hex, downtown: Hex, facing: Bearing, orientation: Orientation) -> Turn {
  claim is_best_turn(result, station, downtown, facing, orientation)

  // From inside downtown's cell, no turn is any closer than another.
  toward = Bearing.between(station, downtown, orientation) else return 0
  toward.turn_toward(facing)
}

// Gives each station its aligning_turn. Each sixth has one angle at which two turns tie, so it only
// takes an arctangent if downtown is in the same slice as that.
pub fn aligning_turns(
  stations: [Hex],
  downtown: Hex,
  facing: Bearing,
  orientation: Orientation,
) -> List<Turn> {
  claim result.size == stations.size
  claim every i, station in stations {
    result[i] == aligning_turn(station, downtown, facing, orientation)
  }

  claim every i, station in stations {
    is_best_turn(result[i], station, downtown, facing, orientation)
  }

  var turns = List<Turn>.filled(stations.size, 0)
  turns.parallel_chunks(stations_per_batch, (first, edit batch) => {
    for i, station in stations[first..][..batch.size] {
      batch[i] = quick_turn(station, downtown, facing, orientation)
    }
  })

  turns
}

inline fn quick_turn(
  station: Hex,
  downtown: Hex,
  facing: Bearing,
  orientation: Orientation,
) -> Turn {
  claim result == aligning_turn(station, downtown, facing, orientation)

  first_tie = facing.billionths + sixth / 2 - q_axis(orientation)
  (turns, tie) = (first_tie.floor_div(sixth), first_tie.floor_mod(sixth))
  offset = Offset.between(station, downtown)
  (low, high) = offset.slice()
  if station == downtown or (low > tie) != (high > tie) {
    return aligning_turn(station, downtown, facing, orientation)
  }

  (turns - offset.sixths - Int(low > tie)).floor_mod(6)
}

// How far clockwise of the wanted bearing this one ends after some turns, going the short way
// round.
spec fn Bearing.miss(self, turns: Int, wanted: Bearing) -> Int {
  clockwise = (@billionths + turns * 60 * degree - wanted.billionths).floor_mod(360 * degree)
  if clockwise > 180 * degree { clockwise - 360 * degree } else { clockwise }
}

// Whether no turn about a station brings downtown closer to `facing`, and a tie ends clockwise.
pub spec fn is_best_turn(
  turn: Turn,
  station: Hex,
  downtown: Hex,
  facing: Bearing,
  orientation: Orientation,
) -> Bool {
  toward = Bearing.between(station, downtown, orientation) else return turn == 0
  -30 * degree < toward.miss(turn, facing) <= 30 * degree and every other in 0..6 {
    toward.miss(turn, facing).abs() <= toward.miss(other, facing).abs()
  }
}

// However a source was turned, its downtown ends up in the same direction, even in a tie.
pub proof fn the_choice_ignores_how_a_map_was_turned(a: Bearing, b: Bearing, wanted: Bearing) {
  require (a.billionths - b.billionths) % sixth == 0

  claim a.miss(a.turn_toward(wanted), wanted) == b.miss(b.turn_toward(wanted), wanted)
}

// Turning a map adds exactly 60 degrees to each bearing on it.
pub proof fn a_bearing_turns_with_its_map(from: Hex, to: Hex, orientation: Orientation) {
  claim if Bearing.between(from, to, orientation) is some(before) {
    Bearing.between(from.turned(1), to.turned(1), orientation) is some(after)
      and after.billionths == (before.billionths + 60 * degree) % (360 * degree)
  }
}
