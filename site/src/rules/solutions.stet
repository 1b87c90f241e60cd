// What the claims mean by a homecoming's solution, which the page calls a way home. None of this
// runs. It's proved to agree with the moves that a player makes, in flock.stet, and with those that
// are searched, in solver.stet.
import ./board { Field, Square, Tile }
import ./flock { Move }
import ./parts { Rule }
import ./routes { Route }

// What the sheep on `mover` finds on a square.
pub spec fn tile_seen(field: Field, sheep: [Square], mover: Square, square: Square) -> Tile {
  if square == mover { :grass } else if sheep.has(square) { :companion } else { field[square] }
}

pub spec fn has_open_route(routes: [Route], field: Field, sheep: [Square], move: Move) -> Bool {
  any route in routes {
    route.to == move.to
      and every ban in route.bans { tile_seen(field, sheep, move.from, ban.square) != ban.tile }
  }
}

pub spec fn is_allowed(rule: Rule, field: Field, sheep: [Square], move: Move) -> Bool {
  sheep.has(move.from) and has_open_route(routes.routes_from(rule, move.from), field, sheep, move)
}

pub spec fn moved(sheep: [Square], move: Move) -> [Square] {
  sheep.map(square => if square == move.from { move.to } else { square })
}

// The sheep are interchangeable, so their order doesn't matter.
pub spec fn are_alike(sheep: [Square], others: [Square]) -> Bool {
  every square: Square { sheep.has(square) == others.has(square) }
}

pub spec fn are_home(sheep: [Square], fold: [Square]) -> Bool { sheep.all(it => fold.has(it)) }

// Whether each move is allowed in its turn, and the last leaves every sheep in the fold.
pub spec fn is_solution(
  moves: [Move],
  rule: Rule,
  field: Field,
  sheep: [Square],
  fold: [Square],
) -> Bool {
  decreases moves.size

  first = moves.first() else return are_home(sheep, fold)
  is_allowed(rule, field, sheep, first)
    and is_solution(moves[1..], rule, field, moved(sheep, first), fold)
}

pub spec fn can_get_home(rule: Rule, field: Field, sheep: [Square], fold: [Square]) -> Bool {
  any moves: List<Move> { is_solution(moves, rule, field, sheep, fold) }
}

pub spec fn is_shortest(
  moves: [Move],
  rule: Rule,
  field: Field,
  sheep: [Square],
  fold: [Square],
) -> Bool {
  is_solution(moves, rule, field, sheep, fold) and every other: List<Move> {
    if is_solution(other, rule, field, sheep, fold) { moves.size <= other.size }
  }
}

pub proof fn order_is_ignored(
  moves: [Move],
  rule: Rule,
  field: Field,
  sheep: [Square],
  others: [Square],
  fold: [Square],
) {
  require are_alike(sheep, others)
  decreases moves.size
  claim is_solution(moves, rule, field, sheep, fold)
    == is_solution(moves, rule, field, others, fold)

  if moves.first() is some(first) {
    order_is_ignored(moves[1..], rule, field, moved(sheep, first), moved(others, first), fold)
  }
}
