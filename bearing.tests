import ./geometry { center }

const origin = Hex { q: 0, r: 0 }

fn bearing(degrees: F64) -> Bearing { Bearing.from_degrees(degrees) else panic("it's finite") }

fn turn(from: F64, wanted: F64) -> Turn { bearing(from).turn_toward(bearing(wanted)) }

test turn {
  0.0, 0.0       => 0
  0.0, 29.999999 => 0
  0.0, 30.0      => 1
  30.0, 0.0      => 0
  30.000001, 0.0 => 5
  10.3, 40.3     => 1
  350.0, 10.0    => 0
  10.0, 190.0    => 3
  -90.0, 750.0   => 2
}

test "ties are judged after each bearing is rounded to the nearest billionth of a degree" {
  expect turn(0.0, 30.0 - 0.4e-9) == 1
  expect turn(0.0, 30.0 - 0.6e-9) == 0

  // These are nearer to a tie than either pair above, but they round apart.
  expect turn(0.51e-9, 30.0 + 0.49e-9) == 0
}

test "any finite number of degrees is a bearing" (degrees: F64) {
  expect (Bearing.from_degrees(degrees) is not none) == degrees.is_finite()
}

test "bearings wrap around the circle" {
  expect bearing(-90.0).degrees() == 270.0
  expect bearing(each(360.0, -1e-12, 359.9999999999, -720.0)) == bearing(0.0)
}

fn is_near(found: Bearing, degrees: F64) -> Bool {
  error = (found.degrees() - degrees).floor_mod(360.0)
  min(error, 360.0 - error) < 1e-9
}

test "a bearing keeps its degrees, however many circles are added" (part: u32, circles: i8) {
  degrees = 360.0 * F64(part) / F64(u32.max_value())
  expect is_near(bearing(degrees + 360.0 * F64(circles)), degrees)
}

fn check_compass(from: Hex, step: Hex, orientation: Orientation) {
  found = Bearing.between(from, Hex { q: from.q + step.q, r: from.r + step.r }, orientation)
  expect (found is none) == (step == origin)
  if found is some(toward) {
    point = center(step, orientation)
    expect is_near(toward, point.east.atan2(point.north).to_degrees())
  }
}

test "the bearing between cells is the compass's" (q: i16, r: i16, orientation: Orientation) {
  check_compass(origin, Hex { q, r }, orientation)
}

type Far = Int where -(1 << 58) <= it <= 1 << 58

test "so is that between far cells" (from: (Far, Far), step: (Far, Far), orientation: Orientation) {
  check_compass(Hex { q: from.0, r: from.1 }, Hex { q: step.0, r: step.1 }, orientation)
}

test "a cell that's halfway between two axes is an exact tie, however far away it is" {
  steps = each(1, 2, 3, 1_000_003, 1 << 59)
  turns = each(0..6)
  to = Hex { q: steps, r: steps }.turned(turns)
  expect Bearing.between(origin, to, :pointy_top) == bearing(120.0 + 60.0 * F64(turns))
  expect Bearing.between(origin, to, :flat_top) == bearing(150.0 + 60.0 * F64(turns))
}

test "a turn adds exactly 60 degrees to a bearing" (from: Hex, to: Hex, orientation: Orientation) {
  before = Bearing.between(from, to, orientation)
  after = Bearing.between(from.turned(1), to.turned(1), orientation)
  expect after?.billionths == before.map(toward => (toward.billionths + sixth) % full_circle)
}

test "a slice's edges don't move a bearing that's on one or beside it" {
  for scale in [1, 3, 1_000_003, (1 << 40) + 1, (1 << 52) - 1] {
    for edge in 0..slice_count {
      for nudge in [0, 1, -1] {
        (q, r) = ((slice_count - edge) * scale - nudge, edge * scale + nudge)
        if q <= 0 or r < 0 { continue }
        found = Bearing.between(origin, Hex { q, r }, :pointy_top)
        expect found?.billionths == 90 * degree + angle(q, r)
      }
    }
  }
}

fn check_shortcut(stations: [Hex], downtown: Hex, facing: Bearing, orientation: Orientation) {
  expect aligning_turns(stations, downtown, facing, orientation)
    == stations.map(station => aligning_turn(station, downtown, facing, orientation))
}

test "the shortcut chooses the turn that the bearing does, on both sides of a tie" (
  station: Hex,
  downtown: Hex,
  orientation: Orientation,
) {
  toward = Bearing.between(station, downtown, orientation) else bearing(0.0)
  for turn in 0..6 {
    for nudge in [0, 1, -1, 50, -50, 120, -120, 1000, -1000, degree, -degree, 29 * degree] {
      billionths = (toward.billionths + turn * sixth + sixth / 2 + nudge).floor_mod(full_circle)
      check_shortcut([station], downtown, Bearing { billionths }, orientation)
    }
  }
}

test "stations in later batches get their own turns" {
  stations = List.filled_by(71 * 71, i => Hex { q: i % 71 - 35, r: i / 71 - 35 })
  expect stations.size > 2 * stations_per_batch
  check_shortcut(stations, origin, bearing(each(0.0, 330.0, 47.5)), each(Orientation.all))
}
