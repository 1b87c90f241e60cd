// Searches the places that a flock can get to, nearest first.
import ./board { Field, Square, Tile }
import ./flock { Flock, Move }
import ./parts { Rule }
import ./routes { Route }
import ./solutions {
  are_alike, are_home, has_open_route, is_allowed, is_solution, moved, order_is_ignored,
}

part proofs/solver

// The sheep are interchangeable, so `squares` is sorted. `arrival` is the position in the search of
// the visit before this one, and the move that led from there.
pub data Visit { squares: List<Square>, moves_taken: Int, arrival: (Size, Move)? }

// Lists each arrangement that the flock can reach, and stops after one that `is_goal` accepts.
pub fn explore(rule: Rule, start: Flock, is_goal: fn([Square]) -> Bool) -> List<Visit> {
  claim are_linked(result, rule, start)
  claim every at in 0..result.size - 1 { not is_goal(result[at].squares) }
  claim miss_nothing(result, is_goal(result[result.size - 1].squares), rule, start.field)

  routes_at = board.all_squares().map(from => routes.routes_from(rule, from))
  first = Visit { squares: start.squares.sorted(), moves_taken: 0, arrival: none }
  var visits: List<Visit> = [first], seen = Set.of([first.squares]), at: Size = 0
  if is_goal(first.squares) { return visits }

  prove every from: Square { routes_at[from] == routes.routes_from(rule, from) }
  while at < visits.size {
    invariant is_under_way(visits, seen, at, rule, start)
    invariant every it in visits { not is_goal(it.squares) }

    spec from = visits[at]
    Visit { squares, moves_taken, .. } = copy visits[at]
    open = open_moves(routes_at, copy start.field, squares)
    prove every move: Move {
      open.has(move) == is_allowed(rule, start.field, squares, move)
    }

    for tried, move in open {
      invariant is_under_way(visits, seen, at, rule, start) and visits.get(at) == from
      invariant every it in visits { not is_goal(it.squares) }
      invariant every done in open[..tried] { is_followed(done, from, visits) }

      next = squares.map(square => if square == move.from { move.to } else { square }).sorted()
      prove are_alike(next, moved(squares, move))
      if seen.has(next) { continue }
      seen.add(next)
      visits.push(Visit { squares: next, moves_taken: moves_taken + 1, arrival: (at, move) })
      if is_goal(next) { return visits }
    }

    at += 1
  }

  visits
}

// One field serves the whole flock, with each sheep lifted off it in turn.
fn open_moves(routes_at: [List<Route>], take field: Field, squares: [Square]) -> List<Move> {
  require routes_at.size == board.square_count
  claim every move: Move {
    result.has(move)
      == (squares.has(move.from) and has_open_route(routes_at[move.from], old field, squares, move))
  }

  for square in squares { field[square] = :companion }

  var found = List<Move>()
  for at, from in squares {
    invariant every square: Square {
      field[square] == if squares.has(square) { Tile.companion } else { (old field)[square] }
    }

    invariant every move: Move {
      found.has(move)
        == (squares[..at].has(move.from)
          and has_open_route(routes_at[move.from], old field, squares, move))
    }

    field[from] = :grass
    spec earlier = found
    for tried, route in routes_at[from] {
      invariant every move: Move {
        found.has(move)
          == (earlier.has(move)
            or (move.from == from
              and has_open_route(routes_at[from][..tried], old field, squares, move)))
      }

      if route.is_open(field) { found.push(Move { from, to: route.to }) }
    }

    field[from] = :companion
  }

  found
}

// The fewest moves that bring every sheep into the fold, or none if that can't be done.
pub fn shortest_solution(rule: Rule, start: Flock, fold: [Square]) -> List<Move>? {
  claim match result {
    some(it) => solutions.is_shortest(it, rule, start.field, start.squares, fold)
    none => not solutions.can_get_home(rule, start.field, start.squares, fold)
  }

  visits = explore(rule, start, squares => squares.all(square => fold.has(square)))
  var at = visits.size - 1
  spec last = visits[at]
  prove every other: List<Move> {
    if is_solution(other, rule, start.field, start.squares, fold) {
      are_home(last.squares, fold) and last.moves_taken <= other.size
    }
  } by {
    order_is_ignored(other, rule, start.field, start.squares, visits[0].squares, fold)
    no_solution_is_missed(other, visits[0], visits, rule, start.field, fold)
  }

  if not visits[at].squares.all(square => fold.has(square)) { return none }

  var backward = List<Move>()
  while visits[at].arrival is some((earlier, move)) {
    invariant 0 <= at < visits.size and backward.size + visits[at].moves_taken == last.moves_taken
    invariant is_solution(backward.reversed(), rule, start.field, visits[at].squares, fold)

    spec rest = backward.reversed()
    spec landed = moved(visits[earlier].squares, move)
    proof order_is_ignored(rest, rule, start.field, visits[at].squares, landed, fold)
    backward.push(move)
    prove backward.reversed()[0] == move and backward.reversed()[1..] == rest
    at = earlier
  }

  proof order_is_ignored(
    backward.reversed(),
    rule,
    start.field,
    visits[at].squares,
    start.squares,
    fold,
  )
  backward.reversed()
}
