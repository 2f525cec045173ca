// The order in which a neighborhood's cells are listed.
import ./hex { Hex, Orientation, Turn, stored }
import ./marks { Word, each_lane, has_lane, side }
import ./patch { ScratchIndex }
import ./rows { Rows, is_listed }

// The most steps from a station to a cell of its neighborhood. A list couldn't hold a larger one.
pub type Radius = Int where 0 <= it <= 1 << 27

// The ring that an offset from the station is in.
pub spec fn ring_of(q: Int, r: Int) -> Int { max(max(q.abs(), r.abs()), (q + r).abs()) }

// The number of cells in the rings before one.
pub spec fn ring_at(ring: Int) -> Int {
  opaque

  if ring <= 0 { 0 } else { 3 * ring * (ring - 1) + 1 }
}

// The position of an offset in a list. Each ring starts at (0, -ring), and goes clockwise.
pub spec fn position_of(offset: Hex) -> Int {
  opaque

  ring_at(ring_of(offset.q, offset.r)) + place_in_ring(offset.q, offset.r)
}

spec fn place_in_ring(q: Int, r: Int) -> Int {
  ring = ring_of(q, r)
  if r == -ring { return q }
  if q == ring { return 2 * ring + r }
  if q + r == ring { return 2 * ring + r }
  if r == ring { return 3 * ring - q }
  5 * ring - r
}

pub spec fn is_within(offset: Hex, radius: Int) -> Bool { ring_of(offset.q, offset.r) <= radius }

pub proof fn rings_in_order(inner: Int, outer: Int) {
  require 0 <= inner, 0 <= outer
  claim 0 <= ring_at(inner) and ring_at(inner + 1) == ring_at(inner) + max(6 * inner, 1)
  claim if inner < outer { ring_at(inner + 1) <= ring_at(outer) }
}

pub proof fn whole_rings(radius: Int) {
  require radius >= 0
  claim ring_at(radius + 1) % 6 == 1

  if radius > 0 { whole_rings(radius - 1) } else { unfold ring_at(0) }
}

// The lists have the rings one after another, from the station outward.
pub proof fn position_is_in_its_ring(offset: Hex) {
  spec ring = ring_of(offset.q, offset.r)

  claim 0 <= ring_at(ring) <= position_of(offset) < ring_at(ring + 1)
}

pub proof fn no_two_offsets_share_a_position(a: Hex, b: Hex) {
  claim if position_of(a) == position_of(b) { a == b }

  (x, y) = (ring_of(a.q, a.r), ring_of(b.q, b.r))
  rings_in_order(min(x, y), max(x, y))
}

// A ring goes clockwise from neighbor to neighbor, and each sixth of it is the last one turned.
pub proof fn rings_go_clockwise(a: Hex, b: Hex) {
  spec ring = ring_of(a.q, a.r)

  require ring > 0, ring_of(b.q, b.r) == ring

  claim if position_of(b) == position_of(a) + 1 { a.distance(b) == 1 }
  claim position_of(a.turned(1)) == position_of(a) + ring
    or position_of(a.turned(1)) == position_of(a) - 5 * ring
}

// The offset at a place in a ring, counting clockwise from the ring's start.
pub spec fn offset_in_ring(ring: Radius, place: Int) -> Hex {
  require 0 <= place < max(6 * ring, 1)
  claim ring_of(result.q, result.r) == ring and position_of(result) == ring_at(ring) + place

  if place <= ring { return Hex { q: place, r: -ring } }
  if place <= 2 * ring { return Hex { q: ring, r: place - 2 * ring } }
  if place <= 3 * ring { return Hex { q: 3 * ring - place, r: place - 2 * ring } }
  if place <= 4 * ring { return Hex { q: 3 * ring - place, r: ring } }
  if place <= 5 * ring { return Hex { q: -ring, r: 5 * ring - place } }
  Hex { q: place - 6 * ring, r: 5 * ring - place }
}

// Every offset has a place in its ring.
pub proof fn offset_has_a_place(offset: Hex, ring: Radius) {
  spec place = position_of(offset) - ring_at(ring)

  require ring_of(offset.q, offset.r) == ring

  claim 0 <= place < max(6 * ring, 1) and offset_in_ring(ring, place) == offset
}

// A turn only changes where a ring starts.
pub proof fn turn_slides_a_ring(ring: Radius, place: Int, turn: Turn) {
  spec slid = turn * ring

  require 0 <= place < max(6 * ring, 1)

  claim 0 <= slid < max(6 * ring, 1)
  claim offset_in_ring(ring, place).turned(-turn)
    == offset_in_ring(ring, if place < slid { place - slid + 6 * ring } else { place - slid })
}

pub fn list_size(radius: Radius) -> Size {
  claim result == ring_at(radius + 1) and result > 0

  3 * radius * (radius + 1) + 1
}

// The offset at each position of a list.
pub fn spiral(radius: Radius) -> List<Hex> {
  claim result.size == ring_at(radius + 1)
  claim every p, offset in result { is_within(offset, radius) and position_of(offset) == p }
  claim every offset: Hex {
    if is_within(offset, radius) { result.get(position_of(offset)) == offset }
  }

  var offsets: List<Hex> = [Hex { q: 0, r: 0 }]
  for ring in 1..radius + 1 {
    invariant offsets.size == ring_at(ring) and is_spiral(offsets, radius)

    proof rings_in_order(ring, ring)
    for turns in 0..6 {
      for step in 0..ring {
        invariant offsets.size == ring_at(ring) + turns * ring + step and is_spiral(offsets, radius)

        offset = Hex { q: step, r: -ring }.turned(turns)

        offsets.push(offset)
      }
    }
  }

  prove every offset: Hex {
    if is_within(offset, radius) { offsets.get(position_of(offset)) == offset }
  } by {
    no_two_offsets_share_a_position(offset, offsets[position_of(offset)])
  }

  offsets
}

spec fn is_spiral(offsets: [Hex], radius: Int) -> Bool {
  every p, offset in offsets { is_within(offset, radius) and position_of(offset) == p }
}

// How the square of stored cells around a station is listed after a turn.
pub data Order {
  // Each cell's position in the list. The two corners that are outside the hexagon are never read.
  positions: List<Int> = [],

  // For a small radius, the place in a patch's copy that each position takes its value from.
  sources: List<ScratchIndex> = [],

  // For each position, the step in storage from the station to its cell.
  steps: ProofOnly<List<Hex>> = proof_only([]),
}

// The index in `positions` of a step from the station.
pub spec fn square_index(radius: Int, q: Int, r: Int) -> Int {
  opaque

  (r + radius) * (2 * radius + 1) + q + radius
}

proof fn square_indexes_differ(radius: Int, a: Hex, b: Hex) {
  require is_within(a, radius), is_within(b, radius)
  claim if square_index(radius, a.q, a.r) == square_index(radius, b.q, b.r) { a == b }
}

// Whether the tables agree with the steps, and those reach each cell within the radius.
pub spec fn Order.is_valid(self, radius: Radius) -> Bool {
  @steps.size == ring_at(radius + 1) and @has_tables(radius) and @has_every_step(radius)
}

pub spec fn Order.has_tables(self, radius: Radius) -> Bool {
  (radius > patch.max_radius or @sources.size == @steps.size) and every p, step in @steps {
    is_within(step, radius)
      and @positions.get(square_index(radius, step.q, step.r)) == p
      and (radius > patch.max_radius
        or @sources[p]
          == patch.scratch_at(radius, step.r + radius, step.q + min(step.r + radius, radius)))
  }
}

spec fn Order.has_every_step(self, radius: Int) -> Bool {
  opaque

  every step: Hex {
    if is_within(step, radius) {
      any listed in @steps { listed == step }
    }
  }
}

// Whether each offset is listed from the cell that a turn brings there.
pub spec fn Order.is_turned(self, radius: Int, turn: Turn, orientation: Orientation) -> Bool {
  opaque

  every offset: Hex {
    if is_within(offset, radius) {
      @steps.get(position_of(offset)) == stored(orientation, offset.turned(-turn))
    }
  }
}

pub fn Order.new(radius: Radius, turn: Turn, orientation: Orientation) -> Order {
  claim result.is_valid(radius) and result.is_turned(radius, turn, orientation)

  width = 2 * radius + 1
  var order = Order { positions: List.filled(width * width, -1) }
  if radius <= patch.max_radius { order.sources.reserve(list_size(radius)) }
  offsets = spiral(radius)
  for position, offset in offsets {
    invariant order.steps.size == position and order.has_tables(radius)
    invariant every p, step in order.steps { is_source(step, offsets[p], turn, orientation) }

    source = stored(orientation, offset.turned(-turn))
    prove is_source(source, offset, turn, orientation) and is_within(source, radius) by {
      source_of(offset, turn, orientation)
    }

    prove every p, step in order.steps {
      square_index(radius, step.q, step.r) != square_index(radius, source.q, source.r)
    } by {
      square_indexes_differ(radius, step, source)
      sources_differ(step, offsets[p], offset, turn, orientation)
    }

    prove square_index(radius, source.q, source.r)
      == (source.r + radius) * width + source.q + radius
    order.positions[(source.r + radius) * width + source.q + radius] = position
    if radius <= patch.max_radius { order.sources.push(patch.scratch_index(source, radius)) }
    order.steps = proof_only(order.steps + [source])
  }

  prove every offset: Hex {
    if is_within(offset, radius) {
      order.steps.get(position_of(offset)) == stored(orientation, offset.turned(-turn))
    }
  }

  prove every step: Hex {
    if is_within(step, radius) {
      any listed in order.steps { listed == step }
    }
  } by {
    offset = stored(orientation, step).turned(turn)
    offset_of(step, turn, orientation)
    prove order.steps.get(position_of(offset)) == step
  }

  order
}

spec fn is_source(step: Hex, offset: Hex, turn: Turn, orientation: Orientation) -> Bool {
  opaque

  step == stored(orientation, offset.turned(-turn))
}

proof fn source_of(offset: Hex, turn: Turn, orientation: Orientation) {
  spec step = stored(orientation, offset.turned(-turn))

  claim is_source(step, offset, turn, orientation)
    and ring_of(step.q, step.r) == ring_of(offset.q, offset.r)
}

proof fn offset_of(step: Hex, turn: Turn, orientation: Orientation) {
  spec offset = stored(orientation, step).turned(turn)

  claim stored(orientation, offset.turned(-turn)) == step
    and ring_of(step.q, step.r) == ring_of(offset.q, offset.r)
}

proof fn sources_differ(step: Hex, a: Hex, b: Hex, turn: Turn, orientation: Orientation) {
  claim if is_source(step, a, turn, orientation) and is_source(step, b, turn, orientation) {
    a == b
  }
}

// The positions of some cells in one row of the square, from the step (q, r) on.
internal inline fn Order.targets(self, radius: Radius, q: Int, r: Int, count: Int) -> [Int] {
  proved require @is_valid(radius),
    count > 0,
    ring_of(q, r) <= radius,
    ring_of(q + count - 1, r) <= radius
  claim result.size == count and are_targets(result, @steps, q, r)

  first = (r + radius) * (2 * radius + 1) + (q + radius)
  targets = @positions[first..][..count]
  prove every x in q..q + count { square_index(radius, x, r) == first + (x - q) }
  prove every x, p in targets {
    0 <= p < @steps.size and @steps[p].q == q + x and @steps[p].r == r
  } by {
    step = Hex { q: q + x, r }
    unfold @has_every_step(radius)
    prove is_within(step, radius)
    prove any listed in @steps { listed == step }
    prove square_index(radius, step.q, step.r) == first + x
  }

  targets
}

pub spec fn are_targets(targets: [Int], steps: [Hex], q: Int, r: Int) -> Bool {
  (every x, p in targets {
    0 <= p < steps.size and steps[p].q == q + x and steps[p].r == r
  })
    and every p, step in steps {
      if step.r == r and q <= step.q < q + targets.size { targets[step.q - q] == p }
    }
}

// Writes some cells of a list. Value x is for the step (q + x, r).
internal inline fn Order.put<T: Plain>(
  self,
  targets: [Int],
  q: Int,
  r: Int,
  values: [T],
  edit list: [T?],
) {
  proved require list.size == @steps.size,
    are_targets(targets, @steps, q, r),
    values.size == targets.size
  claim every p, step in @steps {
    identical(
      list[p],
      if step.r == r and q <= step.q < q + values.size {
        some(values[step.q - q])
      } else {
        (old list)[p]
      },
    )
  }

  for x in 0..values.size { list[targets[x]] = values[x] }
}

// Makes some cells of a list absent. Lane x of `holes` is for the step (q + x, r).
internal inline fn Order.clear<T: Plain>(
  self,
  targets: [Int],
  q: Int,
  r: Int,
  holes: Word,
  edit list: [T?],
) {
  proved require list.size == @steps.size, are_targets(targets, @steps, q, r)
  proved require every x in 0..side {
    if has_lane(holes, x) { x < targets.size }
  }

  claim every p, step in @steps {
    identical(
      list[p],
      if step.r == r and has_lane(holes, step.q - q) { none } else { (old list)[p] },
    )
  }

  each_lane(holes, x => {
    invariant every p, step in @steps {
      identical(
        list[p],
        if step.r == r and step.q - q < x and has_lane(holes, step.q - q) {
          none
        } else {
          (old list)[p]
        },
      )
    }

    list[targets[x]] = none
  })
}

// Whether a list has the cells around a center, given that it started as nones.
pub spec fn Order.lists<T: Plain + Addable>(
  self,
  map: Rows<T>,
  center: Hex,
  list: [T?],
  before: [T?],
) -> Bool {
  list.size == @steps.size and before.size == @steps.size and every p, step in @steps {
    is_listed(list[p], before[p], map.at(center.q + step.q, center.r + step.r))
  }
}
