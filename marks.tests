test "a square of bits is transposed" (square: [Word; side]) {
  var swapped = square
  transpose(edit swapped)
  for y in 0..side {
    for x in 0..side { expect ((swapped[x] >> y) & 1) == ((square[y] >> x) & 1) }
  }
}

test "a word is read back from any bit, and marks nothing else" (word: Word, bit: u8) {
  var bits = List<Word>.filled(9, 0)
  mark(edit bits, bit, word)
  expect word_at(bits, bit) == word
  expect bits.sum(part => part.count_ones()) == word.count_ones()
  each_lane(word, x => { expect is_marked(bits, Int(bit) + x) })
}

test "bits are copied from any place to any other" (from: [Word; 6], start: Lane, at: Lane) {
  for count in 0..=128 {
    var to = [Word(0); 6]
    copy_marks(from, start, edit to, at, count)
    for bit in 0..6 * side {
      expect is_marked(to, bit) == (at <= bit < at + count and is_marked(from, bit - at + start))
    }
  }
}
