import ./helpers { plain, turning }
import ./parts { Leg }

test "an invented puzzle is long enough, and its fold is in one piece" {
  var rng = random.new(each(0..5))
  for _ in 0..20 {
    puzzle = try_puzzle(plain(:straight, :slide), edit rng) else continue
    expect 7 <= puzzle.solution.size <= 11
    expect puzzle.start.squares.size == 3 and puzzle.start.count_in(puzzle.fold) == 0
    [a, b, c] = puzzle.fold else panic("the fold should have a square for each sheep")
    expect board.distance(a, b) + board.distance(b, c) + board.distance(a, c) == 4
    return
  }

  panic("no puzzle was found")
}

test "sheep that can hardly move get no puzzle" {
  rule = turning(:uphill, Leg { gait: :vault }, :right, Leg { gait: :hop })
  var rng = random.new(1)
  expect try_puzzle(rule, edit rng) is none
}
