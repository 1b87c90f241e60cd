// A set of squares, with a bit for each. It's in two words since those are quick in JavaScript, and
// one of 49 bits isn't.
import ./board { Square }

const low_bits = 25

pub type Squares { low: u32 = 0, high: u32 = 0 }
  claim @low < 1 << low_bits and @high < 1 << (board.square_count - low_bits)

pub fn Squares.new() -> Squares {
  claim every square: Square { not result.has(square) }

  Squares {}
}

pub fn Squares.has(self, square: Square) -> Bool {
  if square < low_bits {
    (@low >> square) & 1 == 1
  } else {
    (@high >> (square - low_bits)) & 1 == 1
  }
}

pub fn Squares.add(edit self, square: Square) {
  claim every other: Square { @has(other) == (other == square or (old self).has(other)) }

  if square < low_bits { @low |= u32(1) << square } else { @high |= u32(1) << (square - low_bits) }
}

pub fn Squares.union(self, other: Squares) -> Squares {
  claim every square: Square { result.has(square) == (@has(square) or other.has(square)) }

  Squares { low: @low | other.low, high: @high | other.high }
}

pub fn Squares.common(self, other: Squares) -> Squares {
  claim every square: Square { result.has(square) == (@has(square) and other.has(square)) }

  Squares { low: @low & other.low, high: @high & other.high }
}

pub fn Squares.size(self) -> Int {
  claim result == board.all_squares().count(square => @has(square))

  @low.count_ones() + @high.count_ones()
}
