import random
import ./helpers { plain }

fn flock_on_grass(squares: List<Square>) -> Flock {
  Flock(board.empty_field(), squares) else panic("each has a square to itself")
}

test "the solution is as short as a plain search's, and missing just when that finds none" (
  rule: Rule,
  seed: u32,
) {
  set_time_limit(2m)
  var rng = random.new(seed)
  field = helpers.random_pasture(edit rng).field
  grass = board.all_squares().filter(at => field[at] == :grass)
  start = Flock(field, rng.sample(grass, 1 + rng.below(2))) else panic("they were put on grass")
  fold = rng.sample(grass, 1 + rng.below(6))
  expect shortest_solution(rule, start, fold)?.size == helpers.fewest_moves(rule, start, fold)
}

test "a flock that's already home needs no moves" {
  rule = plain(:straight, :one)
  expect shortest_solution(rule, flock_on_grass([9, 2]), [2, 5, 9])?.size == 0
  expect shortest_solution(rule, flock_on_grass([]), [])?.size == 0
}

test "a fold that's too small is a dead end" {
  expect shortest_solution(plain(:any_way, :roam), flock_on_grass([9, 2]), each([], [5], [5, 5]))
    is none
}
