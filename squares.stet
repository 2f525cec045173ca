// The marks for a band's rows, gathered a square at a time from marks that go the other way.
import ./marks { Lane, Word, has_lane, has_mark, side }

// Each row has a word for each of `count` squares, and then a spare one.
pub type Squares { pub readonly count: Size, words: List<Word> }
  claim @words.size == side * (@count + 1)
  claim every lane in 0..side { @word(lane, @count) == 0 }

spec fn Squares.word(self, lane: Int, tile: Int) -> Word { word_in(@words, @count, lane, tile) }

spec fn word_in(words: [Word], count: Int, lane: Int, tile: Int) -> Word {
  opaque

  words.get(lane * (count + 1) + tile) else 0
}

pub spec fn Squares.has(self, lane: Int, bit: Int) -> Bool {
  opaque

  claim if result { 0 <= bit < @count * side }

  0 <= bit < @count * side and has_lane(@word(lane, bit / side), bit % side)
}

pub fn Squares.new(count: Size) -> Squares {
  claim result.count == count
  claim every lane in 0..side {
    every bit in 0..count * side { not result.has(lane, bit) }
  }

  Squares { count, words: List<Word>.filled(side * (count + 1), 0) }
}

// Sets one square, given a word for each of its columns.
internal inline fn Squares.put_transposed(edit self, tile: Int, columns: [Word; side]) {
  proved require 0 <= tile < @count
  claim @count == old @count
  claim every lane in 0..side {
    every bit in 0..@count * side {
      @has(lane, bit)
        == if bit / side == tile {
          has_lane(columns[bit % side], lane)
        } else {
          (old self).has(lane, bit)
        }
    }
  }

  var square = columns
  marks.transpose(edit square)
  for x in 0..side {
    invariant @words.size == side * (@count + 1) and @count == old @count
    invariant every lane in 0..side {
      every t in 0..=@count {
        word_in(@words, @count, lane, t)
          == if t == tile and lane < x {
            square[lane]
          } else {
            word_in(old @words, @count, lane, t)
          }
      }
    }

    @words[x * (@count + 1) + tile] = square[x]
  }
}

pub inline fn Squares.row(self, lane: Lane) -> [Word] {
  claim result.size == @count + 1 and result[@count] == 0
  claim every bit in 0..result.size * side { has_mark(result, bit) == @has(lane, bit) }

  words = @words.chunk(lane, @count + 1)
  prove every tile in 0..=@count { words[tile] == @word(lane, tile) }
  words
}

// Some of a band's marks, of which the first in each row is for the column `left`.
pub data Piece { left: Int, squares: Squares }

pub spec fn Piece.has(self, lane: Int, column: Int) -> Bool { @squares.has(lane, column - @left) }

// The column after a piece's spare word.
pub spec fn Piece.end(self) -> Int { @left + (@squares.count + 1) * side }

// Whether pieces go from left to right, with at least a word's worth of columns between each two.
pub spec fn are_left_to_right(pieces: [Piece]) -> Bool {
  every k in 1..pieces.size { pieces[k - 1].end() <= pieces[k].left }
}

// Whether any of the first pieces has a cell.
pub spec fn has_cell(pieces: [Piece], count: Int, lane: Int, column: Int) -> Bool {
  any k in 0..min(count, pieces.size) { pieces[k].has(lane, column) }
}
