// A pasture is what the player lays out: fences and companions, and the one sheep being studied.
import ./board { Field, Square, Tile }

pub type Pasture { pub readonly field: Field, pub readonly sheep: Square }
  claim @field[@sheep] == :grass

// Whatever was on the sheep's square is taken away.
pub fn Pasture.new(take field: Field, sheep: Square) -> Pasture {
  claim result.sheep == sheep
  claim every square in 0..board.square_count {
    square == sheep or result.field[square] == (old field)[square]
  }

  field[sheep] = :grass
  Pasture { field, sheep }
}

pub fn Pasture.empty() -> Pasture { Pasture(board.empty_field(), board.center) }

// Nothing can be put where the sheep stands.
pub fn Pasture.put(edit self, square: Square, tile: Tile) {
  if square != @sheep { @field[square] = tile }
}

// The sheep only stands on grass.
pub fn Pasture.move_sheep(edit self, square: Square) {
  if @field[square] == :grass { @sheep = square }
}

// How many fences and companions there are.
pub fn Pasture.clutter(self) -> Int { @field.count(tile => tile != :grass) }

// A map has one symbol for each square, and any white space between them is ignored.
pub fn symbols_in(map: Str) -> List<Char> {
  claim result == map.chars.list().filter(symbol => not symbol.is_space())

  var symbols = List<Char>()
  for symbol in map.chars {
    if not symbol.is_space() { symbols.push(symbol) }
  }

  symbols
}

// Any symbol that isn't a fence's or a companion's marks something that's on grass.
pub spec fn shows(symbols: [Char], field: Field) -> Bool {
  symbols.size == board.square_count and every square: Square {
    (field[square] == :fence) == (symbols[square] == '#')
      and (field[square] == :companion) == (symbols[square] == 'o')
  }
}

pub spec fn marks(symbols: [Char], mark: Char, squares: [Square]) -> Bool {
  every square: Square { squares.has(square) == (symbols.get(square) == mark) }
}

pub fn field_from(symbols: [Char]) -> Field? {
  claim match result {
    some(field) => shows(symbols, field)
    none => symbols.size != board.square_count
  }

  Field.of(symbols.map(symbol => Tile.all.first_where(tile => tile.symbol == symbol) else :grass))
}

pub fn squares_marked(symbols: [Char], mark: Char) -> List<Square> {
  claim marks(symbols, mark, result)
  claim every later in 0..result.size {
    every earlier in 0..later { result[earlier] < result[later] }
  }

  board.all_squares().filter(square => symbols.get(square) == mark)
}

// Reads a map in which `S` is the sheep.
pub fn Pasture.from_map(map: Str) -> Pasture? {
  claim if result is some(it) {
    shows(symbols_in(map), it.field) and marks(symbols_in(map), 'S', [it.sheep])
  }

  symbols = symbols_in(map)
  [sheep] = squares_marked(symbols, 'S') else return none
  Pasture(try field_from(symbols), sheep)
}

pub fn Pasture.to_map(self) -> Text {
  var map = ""
  for square, tile in @field {
    map.push_char(if square == @sheep { 'S' } else { tile.symbol })
  }

  map
}

// A pasture is saved as its map.
pub Pasture is StandIn {
  fn stand_in(self) -> Text { @to_map() }

  fn from_stand_in(take map: Text) -> Pasture? { Pasture.from_map(map) }
}
