// Invents homecoming puzzles. It scatters a field, finds everywhere that the flock can get to, and
// builds the fold round a faraway place where the sheep stand together.
import random { Rng }
import ./board { Square }
import ./flock { Flock }
import ./parts { Rule }
import ./puzzle { Puzzle }
import ./solver

const flock_size = 3

// These bound the length of the shortest solution.
pub const fewest_moves = 7
pub const most_moves = 11

// Returns none if the field that it tried makes no good puzzle.
pub fn try_puzzle(rule: Rule, edit rng: Rng) -> Puzzle? {
  start = try scatter(edit rng)
  endings = solver.explore(rule, start, _ => false).filter(visit => {
    fewest_moves <= visit.moves_taken <= most_moves
      and is_huddled(visit.squares)
      and start.count_in(visit.squares) == 0
  })

  // Of the longest journeys, the one that ends furthest up the field looks most like going home.
  ending = try endings.max_by(visit => (visit.moves_taken, -visit.squares.sum()))
  Puzzle(rule, start, ending.squares)
}

// The sheep start in the bottom three rows.
fn scatter(edit rng: Rng) -> Flock? {
  var field = board.empty_field()
  for _ in 0..7 + rng.below(6) { field[rng.below(board.square_count)] = :fence }
  for _ in 0..1 + rng.below(4) { field[rng.below(board.square_count)] = :companion }
  low_grass = board.all_squares().filter(at => board.row_of(at) >= 4 and field[at] == :grass)
  if low_grass.size < flock_size { return none }
  Flock(field, rng.sample(low_grass, flock_size))
}

fn is_huddled(squares: [Square]) -> Bool {
  squares.all(square => squares.any(other => board.distance(square, other) == 1))
}
