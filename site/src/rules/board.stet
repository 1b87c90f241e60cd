// The squares of a pasture, and what can stand on them.

pub const side = 7
pub const square_count = side * side
pub const center = square_count / 2

// Squares are numbered row by row, from the top left.
pub type Square = Int where 0 <= it < square_count

pub fn column_of(square: Square) -> Int { square % side }

pub fn row_of(square: Square) -> Int { square / side }

pub fn square_at(column: Int, row: Int) -> Square? {
  if 0 <= column < side and 0 <= row < side { row * side + column } else { none }
}

pub fn all_squares() -> List<Square> {
  claim result.size == square_count
  claim every square in 0..square_count { result[square] == square }

  List.filled_by(square_count, square => square)
}

pub fn column_name(column: Int) -> Str { "abcdefg"[column..column + 1] }

pub fn row_name(row: Int) -> Text { "{side - row}" }

// Squares are named as in chess, so a1 is at the bottom left.
pub fn name_of(square: Square) -> Text { column_name(column_of(square)) + row_name(row_of(square)) }

// The number of straight steps from one square to another.
pub fn distance(a: Square, b: Square) -> Int {
  (column_of(a) - column_of(b)).abs() + (row_of(a) - row_of(b)).abs()
}

// The directions go clockwise.
pub table Direction | across: Int | down: Int {
  north             | 0           | -1
  north_east        | 1           | -1
  east              | 1           | 0
  south_east        | 1           | 1
  south             | 0           | 1
  south_west        | -1          | 1
  west              | -1          | 0
  north_west        | -1          | -1
}

// Turns clockwise, by eighths of a circle.
pub fn Direction.turned(self, eighths: Int) -> Direction {
  Direction.all[(Int(self) + eighths).floor_mod(8)]
}

pub fn neighbor(square: Square, direction: Direction) -> Square? {
  square_at(column_of(square) + direction.across, row_of(square) + direction.down)
}

// The squares beyond `from`, nearest first, as far as the edge.
pub fn line_from(from: Square, direction: Direction) -> List<Square> {
  claim not result.has(from)

  var line = List<Square>()
  for steps in 1..side {
    column = column_of(from) + direction.across * steps
    row = row_of(from) + direction.down * steps
    if square_at(column, row) is some(square) { line.push(square) }
  }

  line
}

pub table Tile | symbol: Char {
  grass        | '.'
  fence        | '#'
  companion    | 'o'
}

// What's on each square, apart from the sheep that's about to move.
pub type Field = List<Tile> where it.size == square_count

pub fn empty_field() -> Field { List.filled(square_count, Tile.grass) }
