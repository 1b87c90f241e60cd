import random
import ./helpers { plain }

const lane = """
  S S . . . H H
  . . . . . . .
  . . . . . . .
  . . . . . . .
  . . . . . . .
  . . . . . . .
  . . . . . . .
  """

test "two hoppers get home by leapfrogging" {
  puzzle = Puzzle.from_map(plain(:straight, :hop), lane) else panic("it has a solution")
  expect puzzle.solution.map(move => (move.from, move.to))
    == [(0, 2), (1, 3), (2, 4), (3, 5), (4, 6)]
}

test "a puzzle with no solution can't be made" {
  expect Puzzle.from_map(plain(:uphill, :roam), lane) is none
  expect Puzzle.from_map(plain(:straight, :hop), lane.replace("S S .", "S S #")) is none
}

test "a solution is refused if it breaks the rule, or leaves a sheep out" {
  rule = plain(:straight, :roam)
  puzzle = Puzzle.from_map(rule, lane) else panic("it has a solution")
  (front, back) = (Move { from: 1, to: 6 }, Move { from: 0, to: 5 })
  expect brings_home([front, back], rule, puzzle.start, puzzle.fold)
  expect not brings_home([back, front], rule, puzzle.start, puzzle.fold)
  expect not brings_home([front], rule, puzzle.start, puzzle.fold)
}

test "sheep can't start on a fence, or on each other" {
  var field = board.empty_field()
  field[3] = :fence
  expect Flock(field, [1, 2]) is not none
  expect Flock(field, [1, 3]) is none
  expect Flock(field, [1, 2, 1]) is none
}

test "the solver's solution is never longer than one found by wandering" (rule: Rule, seed: u32) {
  var rng = random.new(seed)
  field = helpers.random_pasture(edit rng).field
  start = Flock(field, rng.sample(board.all_squares().filter(at => field[at] == :grass), 2))
    else panic("the sheep were put on grass")

  var flock = copy start, wandered = 0
  for _ in 0..4 {
    from = rng.choice(flock.squares) else break
    to = rng.choice(helpers.walk(rule, flock.around(from))) else continue
    expect flock.make(rule, Move { from, to })
    wandered += 1
  }

  puzzle = Puzzle(rule, start, flock.squares) else panic("the wandering is a solution")
  expect puzzle.solution.size <= wandered
}
