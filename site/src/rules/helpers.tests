// A slow, plain account of how sheep move, which walks the field a square at a time. It shares
// nothing with routes.stet, so that each checks the other.
import random { Rng }
import ./board { Field, Square, Tile }
import ./flock { Flock }
import ./parts { Bend, Gait, Heading, Jump, Leg, Rule, Turn, Way }
import ./pasture { Pasture }
import ./puzzle { Puzzle }

// Steps as (across, down).
fn first_steps(heading: Heading) -> List<(Int, Int)> {
  straight: List<(Int, Int)> = [(0, -1), (1, 0), (0, 1), (-1, 0)]
  diagonal: List<(Int, Int)> = [(1, 1), (1, -1), (-1, 1), (-1, -1)]
  match heading {
    :straight => straight
    :diagonal => diagonal
    :any_way => straight + diagonal
    :uphill => [(-1, -1), (0, -1), (1, -1)]
  }
}

fn turned_steps(turn: Turn, x: Int, y: Int) -> List<(Int, Int)> {
  match turn {
    :right => [(-y, x)]
    :corner => [(-y, x), (y, -x)]
    :veer if x == 0 => [(-1, y), (1, y)]
    :veer if y == 0 => [(x, -1), (x, 1)]
    :veer => [(x, 0), (0, y)]
  }
}

fn walk_leg(leg: Leg, field: Field, from: Square, x: Int, y: Int) -> List<Square> {
  var landings = List<Square>(), last_tile = Tile.grass, is_blocked = false
  for steps in 1..7 {
    square = board.square_at(from % 7 + x * steps, from / 7 + y * steps) else break
    tile = field[square]
    may_land = match leg.gait {
      :one => steps == 1
      :two => steps == 2 and not is_blocked
      :roam | :slide => not is_blocked
      :hop => last_tile == :companion
      :vault => last_tile == :fence
    }

    if tile == :grass and may_land { landings.push(square) }

    // A hop or a vault lands one square past what blocks it, and nothing gets further.
    if is_blocked { break }
    if tile == :fence and leg.jump == :nothing { is_blocked = true }
    if tile == :companion and leg.jump != :anything { is_blocked = true }
    last_tile = tile
  }

  if leg.gait == :slide { landings.last_items(1).list() } else { landings }
}

// The squares that the sheep can reach, in order.
pub fn walk(rule: Rule, pasture: Pasture) -> List<Square> {
  var reached = List<Square>()
  for way in rule.ways() {
    for (x, y) in first_steps(way.heading) {
      for landing in walk_leg(way.leg, pasture.field, pasture.sheep, x, y) {
        if way.bend is some(bend) {
          for (next_x, next_y) in turned_steps(bend.turn, x, y) {
            reached.extend(walk_leg(bend.leg, pasture.field, landing, next_x, next_y))
          }
        } else {
          reached.push(landing)
        }
      }
    }
  }

  reached.sort()
  reached.dedup()
  reached
}

// Some of these are nearly bare, and some are crowded.
pub fn random_pasture(edit rng: Rng) -> Pasture {
  var pasture = Pasture(board.empty_field(), rng.below(49))
  for _ in 0..rng.below(50) {
    pasture.put(rng.below(49), if rng.chance(0.5) { :fence } else { :companion })
  }

  for _ in 0..rng.below(20) { pasture.put(rng.below(49), :clover) }

  pasture
}

pub fn pasture_of(map: Str) -> Pasture { Pasture.from_map(map) else panic("a bad map") }

pub fn plain(heading: Heading, gait: Gait, jump: Jump = :nothing) -> Rule {
  Rule { first: Way { heading, leg: Leg { gait, jump } } }
}

pub fn turning(heading: Heading, first: Leg, turn: Turn, second: Leg) -> Rule {
  Rule { first: Way { heading, leg: first, bend: Bend { turn, leg: second } } }
}

pub fn either(a: Rule, b: Rule) -> Rule { Rule { first: a.first, second: b.first } }

// Plays a puzzle's solution without the help of flock.stet.
pub fn expect_walks_home(puzzle: Puzzle) {
  var field = copy puzzle.start.field, sheep = copy puzzle.start.squares
  for square in sheep { field[square] = :companion }
  for move in puzzle.solution {
    expect walk(puzzle.rule, Pasture(field, move.from)).has(move.to)
    mover = sheep.find(move.from) else panic("no sheep is there")
    sheep[mover] = move.to
    field[move.from] = :grass
    field[move.to] = :companion
  }

  expect sheep.sorted() == puzzle.fold.sorted()
}

// Each arrangement of the sheep that's one move on, with its squares in order.
fn one_move_on(rule: Rule, take field: Field, sheep: [Square]) -> List<List<Square>> {
  for square in sheep { field[square] = :companion }

  var found = List<List<Square>>()
  for from in sheep {
    for to in walk(rule, Pasture(field, from)) {
      found.push((sheep.filter(square => square != from) + [to]).sorted())
    }
  }

  found
}

// How many moves it takes to get home, without the help of solver.stet. Each round takes one more
// move from everywhere that the last round got to.
pub fn fewest_moves(rule: Rule, start: Flock, fold: [Square]) -> Int? {
  var latest: List<List<Square>> = [start.squares.sorted()], known = Set.of(latest), rounds = 0
  while not latest.is_empty() {
    if latest.any(sheep => sheep.all(square => fold.has(square))) { return rounds }
    reached = Set.of(latest.flat_map(sheep => one_move_on(rule, start.field, sheep)))
    latest = reached.keys().filter(sheep => not known.has(sheep))
    for sheep in latest { known.add(sheep) }
    rounds += 1
  }

  none
}
