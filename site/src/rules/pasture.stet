// A pasture is what the player lays out: fences, companions and clover, and the one sheep being
// studied.
import ./board { Field, Square, Tile }

// What the player can have on a square. `tile` is what that amounts to for a sheep that's moving.
pub table Cover | tile: Tile {
  grass         | :grass
  fence         | :fence
  companion     | :companion
  clover        | :grass
}

// Whether each square has clover.
pub type Planting = List<Bool> where it.size == board.square_count

// The clover is kept apart from the field, which is all that a move depends on.
pub type Pasture {
  pub readonly field: Field,
  pub readonly sheep: Square,
  pub readonly clover: Planting,
}
  claim @field[@sheep] == :grass
  claim every square: Square {
    if @clover[square] { @field[square] == :grass and square != @sheep }
  }

// Whatever was on the sheep's square is taken away.
pub fn Pasture.new(take field: Field, sheep: Square) -> Pasture {
  claim result.sheep == sheep and not result.has_clover()
  claim every square in 0..board.square_count {
    square == sheep or result.field[square] == (old field)[square]
  }

  field[sheep] = :grass
  Pasture { field, sheep, clover: List.filled(board.square_count, false) }
}

pub fn Pasture.empty() -> Pasture { Pasture(board.empty_field(), board.center) }

pub fn Pasture.has_clover(self) -> Bool { @clover.has(true) }

pub fn Pasture.cover(self, square: Square) -> Cover {
  match @field[square] {
    :grass => if @clover[square] { :clover } else { :grass }
    :fence => :fence
    :companion => :companion
  }
}

// Replaces what's on the square. Nothing can be put where the sheep stands.
pub fn Pasture.put(edit self, square: Square, cover: Cover) {
  claim @sheep == old @sheep
  claim every other: Square {
    @cover(other)
      == if other == square and square != @sheep { cover } else { (old self).cover(other) }
  }

  if square == @sheep { return }
  @field[square] = cover.tile
  @clover[square] = cover == :clover
}

// The sheep only stands on plain grass.
pub fn Pasture.move_sheep(edit self, square: Square) {
  if @cover(square) == :grass { @sheep = square }
}

// How many fences and companions there are.
pub fn Pasture.clutter(self) -> Int { @field.count(tile => tile != :grass) }

// A map has one symbol for each square, and any white space between them is ignored.
pub fn symbols_in(map: Str) -> List<Char> {
  claim result == map.chars.list().filter(symbol => not symbol.is_space())

  var symbols = List<Char>()
  for symbol in map.chars {
    if not symbol.is_space() { symbols.push(symbol) }
  }

  symbols
}

// Any symbol that isn't a fence's or a companion's marks something that's on grass.
pub spec fn shows(symbols: [Char], field: Field) -> Bool {
  symbols.size == board.square_count and every square: Square {
    (field[square] == :fence) == (symbols[square] == '#')
      and (field[square] == :companion) == (symbols[square] == 'o')
  }
}

pub spec fn marks(symbols: [Char], mark: Char, squares: [Square]) -> Bool {
  every square: Square { squares.has(square) == (symbols.get(square) == mark) }
}

pub fn field_from(symbols: [Char]) -> Field? {
  claim match result {
    some(field) => shows(symbols, field)
    none => symbols.size != board.square_count
  }

  Field.of(symbols.map(symbol => Tile.all.first_where(tile => tile.symbol == symbol) else :grass))
}

pub fn squares_marked(symbols: [Char], mark: Char) -> List<Square> {
  claim marks(symbols, mark, result)
  claim every later in 0..result.size {
    every earlier in 0..later { result[earlier] < result[later] }
  }

  board.all_squares().filter(square => symbols.get(square) == mark)
}

// Reads a map in which `S` is the sheep and `*` is clover.
pub fn Pasture.from_map(map: Str) -> Pasture? {
  claim if result is some(it) {
    shows(symbols_in(map), it.field)
      and marks(symbols_in(map), 'S', [it.sheep])
      and every square: Square { it.clover[square] == (symbols_in(map)[square] == '*') }
  }

  symbols = symbols_in(map)
  [sheep] = squares_marked(symbols, 'S') else return none
  Pasture { field: try field_from(symbols), sheep, clover: symbols.map(symbol => symbol == '*') }
}

pub fn Pasture.to_map(self) -> Text {
  var map = ""
  for square, tile in @field {
    map.push_char(if square == @sheep { 'S' } else if @clover[square] { '*' } else { tile.symbol })
  }

  map
}

// A pasture is saved as its map.
pub Pasture is StandIn {
  fn stand_in(self) -> Text { @to_map() }

  fn from_stand_in(take map: Text) -> Pasture? { Pasture.from_map(map) }
}
