// Several sheep of one breed, in a field. Each is a companion to the others.
import ./board { Field, Square, Tile }
import ./moves
import ./parts { Rule }
import ./pasture { Pasture }
import ./solutions

pub data Move { from: Square, to: Square }

// Each sheep keeps its place in `squares` as it moves.
pub type Flock { pub readonly field: Field, pub readonly squares: List<Square> }
  // Every sheep has a square of grass to itself.
  claim every square in @squares { @field[square] == :grass }
  claim every later in 0..@squares.size {
    every earlier in 0..later { @squares[earlier] != @squares[later] }
  }

pub fn Flock.new(take field: Field, take squares: List<Square>) -> Flock? {
  claim if result is some(it) { it.field == old field and it.squares == old squares }

  // It's refused only if a sheep isn't on grass, or two share a square.
  claim if result is none {
    any at, square in old squares {
      (old field)[square] != :grass or (old squares)[..at].has(square)
    }
  }

  for at, square in squares {
    if field[square] != :grass or squares[..at].has(square) { return none }
  }

  Flock { field, squares }
}

// The field as one of the sheep sees it.
pub fn Flock.around(self, sheep: Square) -> Pasture {
  claim result.sheep == sheep
  claim every square: Square {
    square == sheep
      or result.field[square] == if @squares.has(square) { Tile.companion } else { @field[square] }
  }

  var field = @field
  for square in @squares { field[square] = :companion }
  Pasture(field, sheep)
}

pub fn Flock.allows(self, rule: Rule, move: Move) -> Bool {
  claim result == solutions.is_allowed(rule, @field, @squares, move)

  @squares.has(move.from) and moves.can_reach(rule, @around(move.from), move.to)
}

// Returns false, and moves nobody, if the rule doesn't allow the move.
pub fn Flock.make(edit self, rule: Rule, move: Move) -> Bool {
  claim result == (old self).allows(rule, move)
  claim @field == old @field and @squares.size == old @squares.size
  claim every at, square in old @squares {
    @squares[at] == if result and square == move.from { move.to } else { square }
  }

  if not @allows(rule, move) { return false }
  @squares = @squares.map(square => if square == move.from { move.to } else { square })
  true
}

// The flock once the move has been tried. Claims use this, since they can't call `make`.
pub fn Flock.after(self, rule: Rule, move: Move) -> Flock {
  var flock = self
  _ = flock.make(rule, move)
  flock
}

// The flock once each of the moves has been tried in turn.
pub spec fn Flock.after_all(self, rule: Rule, tried: [Move]) -> Flock {
  last = tried.last() else return self
  @after_all(rule, tried[..tried.size - 1]).after(rule, last)
}

pub fn Flock.count_in(self, fold: [Square]) -> Int { @squares.count(square => fold.has(square)) }

pub fn Flock.is_in(self, fold: [Square]) -> Bool { @squares.all(square => fold.has(square)) }
