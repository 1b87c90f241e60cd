// A player's attempt at a homecoming puzzle. Only the moves are kept, and the flock's place is
// found by playing them, so nothing that's saved can put a sheep where its rule couldn't.
import json { Json }
import ./flock { Flock, Move }
import ./offers { Version }
import ./puzzle { Puzzle }
import ./solutions
import ./solver

pub type Journey {
  pub readonly moves: List<Move> = [],
  pub readonly was_helped: Bool = false,

  // These two outlast starting over.
  pub readonly has_come_home: Bool = false,
  pub readonly has_found_shortest: Bool = false,

  // How often it has changed, by which a tab can tell that its offer has ended (offers.stet).
  pub readonly revision: Size = 0,
}
  // A ribbon is never taken away, and only a move can win one.
  claim every method except [make] {
    @has_come_home == old @has_come_home and @has_found_shortest == old @has_found_shortest
  }

  // Only starting over makes up for a hint.
  claim every method except [start_over] {
    if old @was_helped { @was_helped }
  }

  // No change to the journey goes uncounted.
  claim every method {
    @revision >= old @revision and (@is_at_same_point(old self) or @revision > old @revision)
  }

pub Journey is Json

// All that starting over drops.
data Attempt { moves: List<Move> = [], was_helped: Bool = false }

// The offer to undo "Start over". It has the attempt from before, and the journey that was left.
pub type Abandoned { before: Attempt, journey: Version<Attempt> }
  claim @journey.value == Attempt {}

pub fn Abandoned.applies_to(self, journey: Journey) -> Bool { @journey == journey.version() }

pub fn Journey.new(first_revision: Size = 0) -> Journey {
  claim result.moves.is_empty() and result.revision == first_revision
  claim not (result.was_helped or result.has_come_home or result.has_found_shortest)

  Journey { revision: first_revision }
}

fn Journey.version(self) -> Version<Attempt> {
  Version { value: Attempt { moves: @moves, was_helped: @was_helped }, revision: @revision }
}

pub fn Journey.is_at_same_point(self, other: Journey) -> Bool {
  @moves == other.moves and @was_helped == other.was_helped
}

pub fn Journey.is_fresh(self) -> Bool { @moves.is_empty() and not @was_helped }

pub fn Journey.flock(self, puzzle: Puzzle) -> Flock {
  claim result == puzzle.start.after_all(puzzle.rule, @moves)

  // Whatever has been saved, no sheep is lost and no fence is moved.
  claim result.field == puzzle.start.field and result.squares.size == puzzle.start.squares.size

  var flock = puzzle.start
  for move in @moves { _ = flock.make(puzzle.rule, move) }

  flock
}

// Returns false if the move isn't allowed, or the flock is already home.
pub fn Journey.make(edit self, puzzle: Puzzle, move: Move) -> Bool {
  spec before = (old self).flock(puzzle)
  claim result == (before.allows(puzzle.rule, move) and not before.is_in(puzzle.fold))
  claim if result { @moves == old @moves + [move] } else { identical(self, old self) }
  claim if result { @flock(puzzle) == before.after(puzzle.rule, move) }
  claim @was_helped == old @was_helped

  // The ribbons are won by the move that brings the last sheep home.
  claim if result {
    is_home = before.after(puzzle.rule, move).is_in(puzzle.fold)
    is_shortest = is_home and not @was_helped and @moves.size <= puzzle.solution.size
    @has_come_home == (old @has_come_home or is_home)
      and @has_found_shortest == (old @has_found_shortest or is_shortest)
  }

  // Nobody wins the Shortest way ribbon when there's a shorter way.
  claim if @has_found_shortest and not old @has_found_shortest {
    every other: List<Move> {
      if solutions.is_solution(
        other, puzzle.rule, puzzle.start.field, puzzle.start.squares, puzzle.fold,
      ) {
        @moves.size <= other.size
      }
    }
  }

  var flock = @flock(puzzle)
  if flock.is_in(puzzle.fold) or not flock.make(puzzle.rule, move) { return false }
  @moves.push(move)
  @revision += 1
  if flock.is_in(puzzle.fold) {
    @has_come_home = true
    if @moves.size <= puzzle.solution.size and not @was_helped { @has_found_shortest = true }
  }

  true
}

pub fn Journey.undo(edit self) {
  claim @moves == (old @moves)[..max((old @moves).size - 1, 0)] and @was_helped == old @was_helped

  if @moves.pop() is not none { @revision += 1 }
}

// Returns none if there was nothing to drop.
pub fn Journey.start_over(edit self) -> ignorable Abandoned? {
  claim @moves.is_empty() and not @was_helped
  claim match result {
    some(it) => it.before.moves == old @moves
      and it.before.was_helped == old @was_helped
      and it.applies_to(self)
    none => identical(self, old self)
  }

  if @is_fresh() { return none }
  @revision += 1
  before = Attempt { moves: replace(edit @moves, []), was_helped: replace(edit @was_helped, false) }
  Abandoned { before, journey: @version() }
}

pub fn Journey.bring_back(edit self, abandoned: Abandoned) {
  claim if abandoned.applies_to(old self) {
    @moves == abandoned.before.moves and @was_helped == abandoned.before.was_helped
  }

  // No move or hint since starting over is lost, whichever tab it came from.
  claim if old @revision != abandoned.journey.revision { identical(self, old self) }

  if not abandoned.applies_to(self) { return }
  @moves = abandoned.before.moves
  @was_helped = abandoned.before.was_helped
  @revision += 1
}

// The first move of a shortest solution, or none if the flock is home or can't get there.
pub fn Journey.hint(edit self, puzzle: Puzzle) -> Move? {
  claim @moves == old @moves and @was_helped == (old @was_helped or result is not none)

  spec now = (old self).flock(puzzle)
  claim match result {
    some(hinted) => any best: List<Move> {
      best.first() == hinted
        and solutions.is_shortest(best, puzzle.rule, now.field, now.squares, puzzle.fold)
    }
    none => now.is_in(puzzle.fold)
      or not solutions.can_get_home(puzzle.rule, now.field, now.squares, puzzle.fold)
  }

  solution = try solver.shortest_solution(puzzle.rule, @flock(puzzle), puzzle.fold)
  move = try solution.first()
  @was_helped = true
  @revision += 1
  move
}
