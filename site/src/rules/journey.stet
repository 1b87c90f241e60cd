// A player's attempt at a homecoming puzzle. Only the moves are kept, and the flock's place is
// found by playing them, so nothing that's saved can put a sheep where its rule couldn't.
import json { Json }
import ./flock { Flock, Move }
import ./puzzle { Puzzle }
import ./solver

pub type Journey {
  pub readonly moves: List<Move> = [],
  pub readonly was_helped: Bool = false,

  // These two outlast starting over.
  pub readonly has_come_home: Bool = false,
  pub readonly has_found_shortest: Bool = false,
}

pub Journey is Json

pub fn Journey.new() -> Journey { Journey {} }

pub fn Journey.flock(self, puzzle: Puzzle) -> Flock {
  var flock = puzzle.start
  for move in @moves { _ = flock.make(puzzle.rule, move) }
  flock
}

// Returns false if the move isn't allowed, or the flock is already home.
pub fn Journey.make(edit self, puzzle: Puzzle, move: Move) -> Bool {
  spec before = (old self).flock(puzzle)
  claim result == (before.allows(puzzle.rule, move) and not before.is_in(puzzle.fold))
  claim if result { @moves == old @moves + [move] } else { identical(self, old self) }

  var flock = @flock(puzzle)
  if flock.is_in(puzzle.fold) or not flock.make(puzzle.rule, move) { return false }
  @moves.push(move)
  if flock.is_in(puzzle.fold) {
    @has_come_home = true
    if @moves.size <= puzzle.solution.size and not @was_helped { @has_found_shortest = true }
  }

  true
}

pub fn Journey.undo(edit self) { @moves.pop() }

pub fn Journey.start_over(edit self) {
  @moves.clear()
  @was_helped = false
}

// The first move of a shortest way home, or none if there's no way from here.
pub fn Journey.hint(edit self, puzzle: Puzzle) -> Move? {
  way = try solver.shortest_way(puzzle.rule, @flock(puzzle), puzzle.fold)
  @was_helped = true
  way.first()
}
