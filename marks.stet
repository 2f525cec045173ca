// Bits that say which cells are present, handled a word at a time.

// The number of cells that a word stands for. The lowest bit is for the first of them.
pub const side = 32

pub type Word = u32
pub type Lane = Int where 0 <= it < side

// A word in which the bits start..end are set.
pub inline fn lanes(start: Int, end: Int) -> Word {
  require 0 <= start <= end <= side

  Word.wrap((u64(1) << end) - (u64(1) << start))
}

// The word that starts at any bit. There has to be a spare word after that bit's own.
pub inline fn word_at(marks: [Word], bit: Int) -> Word {
  pair = marks[bit >> 5..][..2]
  Word.wrap((u64(pair[0]) | (u64(pair[1]) << side)) >> (bit & 31))
}

pub inline fn is_marked(marks: [Word], bit: Int) -> Bool {
  ((marks[bit >> 5] >> (bit & 31)) & 1) == 1
}

// Sets a word's bits, starting at any bit. There has to be a spare word after that bit's own.
pub inline fn mark(edit marks: [Word], bit: Int, word: Word) {
  edit pair = marks[bit >> 5..][..2]
  both = u64(word) << (bit & 31)
  pair[0] |= Word.wrap(both)
  pair[1] |= Word.wrap(both >> side)
}

// Copies `count` bits to a place where they're all clear. Both lists need a spare word at the end.
pub inline fn copy_marks(from: [Word], start: Int, edit to: [Word], at: Int, count: Int) {
  head = min(-at & 31, count)
  (whole, tail) = ((count - head) >> 5, (count - head) & 31)
  mark(edit to, at, word_at(from, start) & lanes(0, head))

  source = from[(start + head) >> 5..][..whole + 1]
  edit target = to[(at + head) >> 5..][..whole]
  shift = (start + head) & 31
  for i in 0..whole {
    target[i] = (source[i] >> shift) | (source[i + 1] <<% 1 <<% (31 - shift))
  }

  if tail > 0 {
    mark(edit to, at + count - tail, word_at(from, start + count - tail) & lanes(0, tail))
  }
}

// Calls visit with the lane of each bit that's set, from the lowest up.
pub inline fn each_lane(word: Word, visit: fn(Lane)) {
  var remaining = word
  while remaining != 0 {
    decreases remaining

    visit(remaining.trailing_zeros())
    remaining &= remaining - 1
  }
}

// Swaps bit x of word y with bit y of word x.
pub fn transpose(edit square: [Word; side]) {
  swap_corners(edit square, 16, 0x0000_ffff)
  swap_corners(edit square, 8, 0x00ff_00ff)
  swap_corners(edit square, 4, 0x0f0f_0f0f)
  swap_corners(edit square, 2, 0x3333_3333)
  swap_corners(edit square, 1, 0x5555_5555)
}

// In each block whose side is twice `half`, swaps the two quarters that are off the diagonal.
inline fn swap_corners(edit square: [Word; side], half: Lane, low_halves: Word) {
  for y in 0..side {
    if (y & half) == 0 {
      changes = ((square[y] >> half) ^ square[y | half]) & low_halves
      square[y] ^= changes <<% half
      square[y | half] ^= changes
    }
  }
}
