// Lemmas about marks.
part of marks

// A copy of a span's marks is a span's marks.
pub proof fn copied_span(from: [Word], start: Int, to: [Word], at: Int, count: Int) {
  require marks_a_span(from, start, start + count)
  require every i in at..at + count { has_mark(to, i) == has_mark(from, start + i - at) }
  claim marks_a_span(to, at, at + count)

  prove every i in at..at + count - side { not is_gap(to, i) } by {
    prove not is_gap(from, start + i - at)
  }
}

// So is a copy that's listed backward.
pub proof fn reversed_span(from: [Word], start: Int, to: [Word], at: Int, count: Int) {
  require marks_a_span(from, start, start + count)
  require every i in at..at + count {
    has_mark(to, i) == has_mark(from, start + count - 1 - (i - at))
  }

  claim marks_a_span(to, at, at + count)

  prove every i in at..at + count - side { not is_gap(to, i) } by {
    first = start + count - side - (i - at)
    prove not is_gap(from, first)
  }
}

// Zeros at the end of a list add no marks.
pub proof fn padded_marks(marks: [Word], longer: [Word]) {
  require marks.size <= longer.size, longer[..marks.size] == marks
  require every i in marks.size..longer.size { longer[i] == 0 }
  claim every i in 0..longer.size * side { has_mark(longer, i) == has_mark(marks, i) }
}

// Where the first and last marks of one of the words are.
pub proof fn word_ends(words: [Word], i: Int) {
  require 0 <= i < words.size

  spec first = i * side + words[i].trailing_zeros()
  spec end = (i + 1) * side - words[i].leading_zeros()

  claim every bit in i * side..(i + 1) * side {
    if has_mark(words, bit) { first <= bit < end }
  }

  claim if words[i] == 0 { first == (i + 1) * side } else { marks_a_span(words, first, end) }
  claim i * side <= first and end <= (i + 1) * side

  lane_ends(words[i])
}

pub proof fn lane_ends(word: Word) {
  claim every x in 0..side {
    if has_lane(word, x) { word.trailing_zeros() <= x < side - word.leading_zeros() }
  }

  claim if word == 0 {
    word.trailing_zeros() == side
  } else {
    has_lane(word, word.trailing_zeros()) and has_lane(word, side - 1 - word.leading_zeros())
  }
}

// The marks in a slice of words are those of the whole list.
pub proof fn sliced_marks(marks: [Word], first: Int, end: Int) {
  require 0 <= first <= end <= marks.size
  claim every i in 0..(end - first) * side {
    has_mark(marks[first..end], i) == has_mark(marks, first * side + i)
  }
}

pub proof fn reversed_word(word: Word) {
  claim every x in 0..side {
    has_lane(word.reverse_bits(), x) == has_lane(word, side - 1 - x)
  }
}

// What clearing a word's lowest bit does.
proof fn next_lane(word: Word) {
  require word != 0

  spec first = word.trailing_zeros()
  spec rest = Word(word & (word - 1))

  claim 0 <= first < rest.trailing_zeros() <= side and has_lane(word, first)
  claim every x in 0..side { has_lane(rest, x) == (has_lane(word, x) and x > first) }
  claim every x in 0..side {
    if has_lane(word, x) { x == first or x >= rest.trailing_zeros() }
  }
}

pub proof fn same_marks(a: [Word], b: [Word]) {
  require a.size == b.size, every i in 0..a.size * side { has_mark(a, i) == has_mark(b, i) }
  claim a == b

  prove every i in 0..a.size { a[i] == b[i] } by {
    prove every x in 0..side { has_lane(a[i], x) == has_lane(b[i], x) }
  }
}

pub proof fn other_lanes(word: Word) {
  claim every x in 0..side { has_lane(~word, x) != has_lane(word, x) }
}

pub proof fn more_marked(marks: [Word], bit: Int) {
  require bit >= 0
  claim marked(marks, bit + 1)
    == if has_mark(marks, bit) { marked(marks, bit) + [bit] } else { marked(marks, bit) }
}

pub proof fn none_marked(marks: [Word], start: Int, end: Int) {
  require 0 <= start <= end, every i in start..end { not has_mark(marks, i) }
  decreases end
  claim marked(marks, end) == marked(marks, start)

  if start < end { none_marked(marks, start, end - 1) }
}

// Where a bit that's set is listed.
pub proof fn marked_at(marks: [Word], bit: Int, end: Int) {
  require has_mark(marks, bit), bit < end
  decreases end
  claim marked(marks, end).get(marked(marks, bit).size) == bit

  if bit < end - 1 { marked_at(marks, bit, end - 1) }
}

// Counting the first words' ones counts their marks.
pub proof fn all_marked(marks: [Word], count: Int) {
  require 0 <= count <= marks.size
  decreases count
  claim marked(marks, count * side).size == mark_count(marks[..count])

  if count > 0 {
    all_marked(marks, count - 1)
    marked_in_word(marks, count - 1, 0)
  }
}

proof fn marked_in_word(marks: [Word], i: Int, lane: Int) {
  require 0 <= i < marks.size, 0 <= lane < side
  decreases side - lane
  claim marked(marks, (i + 1) * side).size
    == marked(marks, i * side + lane).size + (marks[i] >> lane).count_ones()

  if lane + 1 < side { marked_in_word(marks, i, lane + 1) }
}
