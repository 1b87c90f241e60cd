import random
import ./breeds
import ./helpers { plain }

// Both sheep can be home in two moves, if the one in front goes first.
fn lane() -> Puzzle {
  map = "H......" + "H......" + ".......".repeat(3) + "S......" + "S......"
  Puzzle.from_map(plain(:uphill, :roam), map) else panic("it has a solution")
}

const front = Move { from: 35, to: 0 }
const back = Move { from: 42, to: 7 }

test "a blocked move is refused, and so is any move once the flock is home" {
  var journey = Journey()
  expect not journey.make(lane(), back)
  expect journey.make(lane(), front) and not journey.has_come_home
  expect journey.make(lane(), back) and journey.has_come_home
  expect not journey.make(lane(), Move { from: 7, to: 1 })
  expect journey.moves == [front, back]
}

test "a longer way gets home, but isn't the shortest" {
  var journey = Journey()
  for move in [front, Move { from: 42, to: 14 }, Move { from: 14, to: 7 }] {
    expect journey.make(lane(), move)
  }

  expect journey.has_come_home and not journey.has_found_shortest
}

test "the shortest way only counts on an attempt that had no hint" {
  var journey = Journey()
  expect journey.hint(lane()) == front
  for move in [front, back] { expect journey.make(lane(), move) }
  expect not journey.has_found_shortest

  journey.start_over()
  expect journey.has_come_home
  for move in [front, back] { expect journey.make(lane(), move) }
  expect journey.has_found_shortest
}

test "there's no hint from a dead end, until it's undone" {
  var journey = Journey()
  expect journey.make(lane(), Move { from: 35, to: 5 })
  expect journey.hint(lane()) is none and not journey.was_helped
  journey.undo()
  expect journey.hint(lane()) == front
}

fn moves_left(journey: Journey, puzzle: Puzzle) -> Int? {
  helpers.fewest_moves(puzzle.rule, journey.flock(puzzle), puzzle.fold)
}

test "from wherever a breed has wandered, hints lead home as soon as a plain search does" {
  set_time_limit(2m)
  puzzle = breeds.all()[each(0..12)].homecoming()
  expect moves_left(Journey(), puzzle) == puzzle.solution.size

  var rng = random.new(each(1, 2)), journey = Journey()
  for _ in 0..4 {
    flock = journey.flock(puzzle)
    from = flock.squares[rng.below(flock.squares.size)]
    to = rng.choice(helpers.walk(puzzle.rule, flock.around(from))) else continue
    expect journey.make(puzzle, Move { from, to })
  }

  expected = moves_left(journey, puzzle)
  for _ in 0..(expected else 0) {
    expect journey.make(puzzle, journey.hint(puzzle) else panic("the hints ran out"))
  }

  expect journey.has_come_home == (expected is not none) and journey.hint(puzzle) is none
}

test "asking for a hint at home gives none, and so costs nothing" {
  var journey = Journey()
  for move in [front, back] { expect journey.make(lane(), move) }
  expect journey.hint(lane()) is none and not journey.was_helped
}

type Step = move | hint | undo | start_over | bring_back

test "whatever comes between, a journey is brought back just if nothing has changed since" (
  before: List<Step>,
  between: List<Step>,
) {
  puzzle = lane()
  var journey = Journey(), others: Abandoned? = none
  for step in before { take_step(edit journey, edit others, step, puzzle) }

  left = copy journey
  abandoned = journey.start_over() else return
  var is_untouched = true
  for step in between {
    take_step(edit journey, edit others, step, puzzle)
    if journey.was_helped or not journey.moves.is_empty() { is_untouched = false }
  }

  expected = if is_untouched { left } else { copy journey }
  journey.bring_back(abandoned)
  expect (journey.moves, journey.was_helped) == (expected.moves, expected.was_helped)
}

fn take_step(edit journey: Journey, edit abandoned: Abandoned?, step: Step, puzzle: Puzzle) {
  match step {
    :move => _ = journey.make(puzzle, if journey.moves.is_empty() { front } else { back })
    :hint => _ = journey.hint(puzzle)
    :undo => journey.undo()
    :start_over => abandoned = journey.start_over()
    :bring_back => if abandoned is some(it) { journey.bring_back(it) }
  }
}
