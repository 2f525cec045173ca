// Bits that say which cells are present, handled a word at a time.
part proofs/marks

// The number of cells that a word stands for. The lowest bit is for the first of them.
pub const side = 32

pub type Word = u32
pub type Lane = Int where 0 <= it < side

// Whether a word has the bit in lane x. It has none outside its lanes.
pub spec fn has_lane(word: Word, x: Int) -> Bool { has_bit32(word, x) }

// Whether a list of words has a bit. It has none beyond its ends.
pub spec fn has_mark(marks: [Word], bit: Int) -> Bool {
  opaque

  claim if result { 0 <= bit < marks.size * side }

  0 <= bit < marks.size * side and has_lane(marks[bit / side], bit % side)
}

// Whether a word's worth of bits, from one on, are all clear.
pub spec fn is_gap(marks: [Word], bit: Int) -> Bool {
  opaque

  every i in bit..bit + side { not has_mark(marks, i) }
}

// Whether the bits start..end are a span's: the first and last are set, and there's no gap between.
pub spec fn marks_a_span(marks: [Word], start: Int, end: Int) -> Bool {
  opaque

  claim if result {
    start < end and has_mark(marks, start) and has_mark(marks, end - 1)
  }

  start < end
    and has_mark(marks, start)
    and has_mark(marks, end - 1)
    and every i in start..end - side { not is_gap(marks, i) }
}

pub spec fn mark_count(marks: [Word]) -> Int {
  opaque

  marks.sum(word => word.count_ones())
}

// The bits that are set, among those before `end`.
pub spec fn marked(marks: [Word], end: Int) -> [Int] {
  opaque

  decreases end
  claim every bit in result { bit < end and has_mark(marks, bit) }
  claim every k in 1..result.size { result[k - 1] < result[k] }
  claim if end <= 0 { result.is_empty() }

  if end <= 0 { return [] }
  if has_mark(marks, end - 1) { marked(marks, end - 1) + [end - 1] } else { marked(marks, end - 1) }
}

// The word that a bit is in, and its lane there. These round down, even for a negative bit.
pub fn word_of(bit: Int) -> Int { bit >> 5 }

pub fn lane_of(bit: Int) -> Lane { bit & (side - 1) }

// A word in which the bits start..end are set.
pub inline fn lanes(start: Int, end: Int) -> Word {
  require 0 <= start <= end <= side
  claim every x in 0..side { has_lane(result, x) == (start <= x < end) }

  Word.wrap((u64(1) << end) - (u64(1) << start))
}

// The word that starts at any bit. There has to be a spare word after that bit's own.
pub inline fn word_at(marks: [Word], bit: Int) -> Word {
  claim every x in 0..side { has_lane(result, x) == has_mark(marks, bit + x) }

  pair = marks[word_of(bit)..][..2]
  Word.wrap((u64(pair[0]) | (u64(pair[1]) << side)) >> lane_of(bit))
}

// The first `count` bits from one on.
pub inline fn marks_at(marks: [Word], bit: Int, count: Int) -> Word {
  claim every x in 0..side {
    has_lane(result, x) == (x < count and has_mark(marks, bit + x))
  }

  (present, wanted) = (word_at(marks, bit), lanes(0, count))
  present & wanted
}

// The bits that are clear, among `count` from one on.
pub inline fn holes_at(marks: [Word], bit: Int, count: Int) -> Word {
  claim every x in 0..side {
    has_lane(result, x) == (x < count and not has_mark(marks, bit + x))
  }

  (present, wanted) = (word_at(marks, bit), lanes(0, count))
  ~present & wanted
}

pub inline fn is_marked(marks: [Word], bit: Int) -> Bool {
  claim result == has_mark(marks, bit)

  ((marks[word_of(bit)] >> lane_of(bit)) & 1) == 1
}

// Sets a word's bits, starting at any bit. There has to be a spare word after that bit's own.
pub inline fn mark(edit marks: [Word], bit: Int, word: Word) {
  claim every i in 0..marks.size * side {
    has_mark(marks, i) == (has_mark(old marks, i) or has_lane(word, i - bit))
  }

  edit pair = marks[word_of(bit)..][..2]
  both = u64(word) << lane_of(bit)
  pair[0] |= Word.wrap(both)
  pair[1] |= Word.wrap(both >> side)
}

// Copies `count` bits to a place where they're all clear. Both lists need a spare word at the end.
internal inline fn copy_marks(from: [Word], start: Int, edit to: [Word], at: Int, count: Int) {
  proved require count >= 0, every i in at..at + count { not has_mark(to, i) }
  claim every i in 0..to.size * side {
    has_mark(to, i)
      == if at <= i < at + count { has_mark(from, start + i - at) } else { has_mark(old to, i) }
  }

  head = min(lane_of(-at), count)
  (whole, tail) = (word_of(count - head), lane_of(count - head))
  mark(edit to, at, word_at(from, start) & lanes(0, head))

  source = from[word_of(start + head)..][..whole + 1]
  edit target = to[word_of(at + head)..][..whole]
  shift = lane_of(start + head)
  for i in 0..whole {
    target[i] = (source[i] >> shift) | (source[i + 1] <<% 1 <<% (side - 1 - shift))
  }

  if tail > 0 {
    mark(edit to, at + count - tail, word_at(from, start + count - tail) & lanes(0, tail))
  }
}

// Calls visit with the lane of each bit that's set, from the lowest up.
pub inline fn each_lane(word: Word, visit: fn(Int)) {
  var remaining = word
  while remaining != 0 {
    invariant every x in 0..side {
      has_lane(remaining, x) == (has_lane(word, x) and x >= remaining.trailing_zeros())
    }

    decreases remaining

    proof next_lane(remaining)
    visit(remaining.trailing_zeros())
    remaining &= remaining - 1
  }
}

// Swaps bit x of word y with bit y of word x.
pub fn transpose(edit square: [Word; side]) {
  claim every y in 0..side {
    every x in 0..side { has_lane(square[y], x) == has_lane((old square)[x], y) }
  }

  swap_corners(edit square, 16, 0x0000_ffff)
  swap_corners(edit square, 8, 0x00ff_00ff)
  swap_corners(edit square, 4, 0x0f0f_0f0f)
  swap_corners(edit square, 2, 0x3333_3333)
  swap_corners(edit square, 1, 0x5555_5555)
}

// In each block whose side is twice `half`, swaps the two quarters that are off the diagonal.
inline fn swap_corners(edit square: [Word; side], half: Lane, low_halves: Word) {
  for y in 0..side {
    if (y & half) == 0 {
      changes = ((square[y] >> half) ^ square[y | half]) & low_halves
      square[y] ^= changes <<% half
      square[y | half] ^= changes
    }
  }
}
