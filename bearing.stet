// Compass bearings, and the choice of a turn between two of them.
import ./hex { Hex, Orientation, Turn }

// Bearings are whole billionths of a degree, so that a tie is a tie however it was computed. In
// floats, 40.3 - 10.3 is less than 30.
const degree = 1_000_000_000
const full_circle = 360 * degree
const sixth = 60 * degree

// Within this many radians of a tie, a bearing's rounding may decide the turn. It's about 100 times
// the most that rounding moves one.
const near_tie = 1e-9

// A core chooses this many stations' turns at a time.
const stations_per_batch = 2048

// A direction, measured clockwise from north.
pub type Bearing { billionths: Int } where 0 <= billionths < full_circle

pub Bearing is Equal

// Any finite number of degrees will do, so -90 is west. Returns none for a NaN or an infinity.
pub fn Bearing.from_degrees(degrees: F64) -> Bearing? {
  if not degrees.is_finite() { return none }
  Bearing { billionths: to_billionths(degrees.floor_mod(360.0)).floor_mod(full_circle) }
}

// This is at least 0, and less than 360.
pub fn Bearing.degrees(self) -> F64 { F64(@billionths) / F64(degree) }

fn to_billionths(degrees: F64) -> Int {
  (degrees * F64(degree)).round().to_int() else panic("an angle within one circle fits in an Int")
}

// The bearing from one cell's center to another's, or none if they're the same cell.
pub fn Bearing.between(from: Hex, to: Hex, orientation: Orientation) -> Bearing? {
  claim (result is none) == (from == to)

  // The offset is turned back into the sixth that follows the q axis before any float is used. So
  // turning a map changes each bearing by exactly 60 degrees, and rounding can't tip a choice.
  (q, r) = (to.q - from.q, to.r - from.r)
  (sixths, along, across) = if q > 0 and r >= 0 {
    (0, q, r)
  } else if q <= 0 and q + r > 0 {
    (1, q + r, -q)
  } else if r > 0 and q + r <= 0 {
    (2, r, -q - r)
  } else if q < 0 and r <= 0 {
    (3, -q, -r)
  } else if q >= 0 and q + r < 0 {
    (4, -q - r, q)
  } else if r < 0 and q + r >= 0 {
    (5, -r, q + r)
  } else {
    return none
  }

  past_axis = sixths * sixth + angle(along, across)
  Bearing { billionths: (q_axis(orientation) + past_axis).floor_mod(full_circle) }
}

fn q_axis(orientation: Orientation) -> Int {
  if orientation == :pointy_top { 90 * degree } else { 120 * degree }
}

// How far clockwise of the q axis an offset is.
fn angle(q: Int, r: Int) -> Int {
  to_billionths((F64(r) * F64(3.0).sqrt()).atan2(2.0 * F64(q) + F64(r)).to_degrees())
}

// The turn that brings this bearing closest to the wanted one. If two are equally close, it's the
// one that ends clockwise of the wanted bearing.
pub fn Bearing.turn_toward(self, wanted: Bearing) -> Turn {
  claim never panics
  claim every other in 0..6 { @miss(result, wanted).abs() <= @miss(other, wanted).abs() }
  claim -30 * degree < @miss(result, wanted) <= 30 * degree

  (wanted.billionths - @billionths + sixth / 2).floor_div(sixth).floor_mod(6)
}

// The turn about a station that brings downtown closest to the bearing `facing`.
fn aligning_turn(station: Hex, downtown: Hex, facing: Bearing, orientation: Orientation) -> Turn {
  // From inside downtown's cell, no turn is any closer than another.
  toward = Bearing.between(station, downtown, orientation) else return 0
  toward.turn_toward(facing)
}

// Gives each station its aligning_turn, without an arctangent for most of them. Three lines through
// a station part the directions that call for each turn, so it's enough to know which side of each
// line downtown is on.
pub fn aligning_turns(
  stations: [Hex],
  downtown: Hex,
  facing: Bearing,
  orientation: Orientation,
) -> List<Turn> {
  tested claim result
    == stations.map(station => aligning_turn(station, downtown, facing, orientation))

  first_line = facing.billionths + sixth / 2 - q_axis(orientation)
  (a, b, c) = (sine(first_line), sine(first_line - sixth), sine(first_line - 2 * sixth))
  var turns = List<Turn>.filled(stations.size, 0)
  turns.parallel_chunks(stations_per_batch, (first, edit batch) => {
    for i, station in stations[first..][..batch.size] {
      (q, r) = (F64(downtown.q - station.q), F64(downtown.r - station.r))

      // Downtown's distance from each line, which is negative on its clockwise side.
      (x, y, z) = (q * a + r * b, q * b + r * c, q * c - r * a)
      margin = near_tie * (q.abs() + r.abs())
      batch[i] = if x.abs() > margin and y.abs() > margin and z.abs() > margin {
        passed = Int(y > 0.0) + Int(z > 0.0)
        passed + Int(x < 0.0) * (5 - 2 * passed)
      } else {
        aligning_turn(station, downtown, facing, orientation)
      }
    }
  })

  turns
}

fn sine(billionths: Int) -> F64 { (F64(billionths) / F64(degree)).to_radians().sin() }

// How far clockwise of the wanted bearing this one ends after some turns, going the short way
// round.
spec fn Bearing.miss(self, turns: Int, wanted: Bearing) -> Int {
  clockwise = (@billionths + turns * 60 * degree - wanted.billionths).floor_mod(360 * degree)
  if clockwise > 180 * degree { clockwise - 360 * degree } else { clockwise }
}

// However a source was turned, its downtown ends up in the same direction, even in a tie.
pub proof fn the_choice_ignores_how_a_map_was_turned(a: Bearing, b: Bearing, wanted: Bearing) {
  require (a.billionths - b.billionths) % sixth == 0

  claim a.miss(a.turn_toward(wanted), wanted) == b.miss(b.turn_toward(wanted), wanted)
}
