// Searches the places that a flock can get to, nearest first. It only proposes moves: puzzle.stet
// checks a solution before it's used.
import ./board { Field, Square }
import ./flock { Flock, Move }
import ./parts { Rule }
import ./routes { Route }

// The sheep are interchangeable, so `squares` is sorted. `arrival` is the position in the search of
// the visit before this one, and the move that led from there.
pub data Visit { squares: List<Square>, moves_taken: Int, arrival: (Size, Move)? }

// Lists each arrangement that the flock can reach, and stops after one that `is_goal` accepts.
pub fn explore(rule: Rule, start: Flock, is_goal: fn([Square]) -> Bool) -> List<Visit> {
  routes_at = board.all_squares().map(from => routes.routes_from(rule, from))
  first = Visit { squares: start.squares.sorted(), moves_taken: 0, arrival: none }
  var visits: List<Visit> = [first], seen = Set.of([first.squares]), at: Size = 0
  if is_goal(first.squares) { return visits }

  while at < visits.size {
    Visit { squares, moves_taken, .. } = copy visits[at]
    for move in open_moves(routes_at, copy start.field, squares) {
      next = squares.map(square => if square == move.from { move.to } else { square }).sorted()
      if seen.has(next) { continue }
      seen.add(next)
      visits.push(Visit { squares: next, moves_taken: moves_taken + 1, arrival: (at, move) })
      if is_goal(next) { return visits }
    }

    at += 1
  }

  visits
}

// No route crosses the square that it starts from, so one field serves the whole flock.
fn open_moves(routes_at: [List<Route>], take field: Field, squares: [Square]) -> List<Move> {
  for square in squares { field[square] = :companion }

  var found = List<Move>()
  for from in squares {
    for route in routes_at[from] {
      if route.is_open(field) { found.push(Move { from, to: route.to }) }
    }
  }

  found
}

// The fewest moves that bring every sheep into the fold, or none if that can't be done.
pub fn shortest_way(rule: Rule, start: Flock, fold: [Square]) -> List<Move>? {
  visits = explore(rule, start, squares => squares.all(square => fold.has(square)))
  var at = visits.size - 1
  if not visits[at].squares.all(square => fold.has(square)) { return none }

  var way = List<Move>()
  while visits[at].arrival is some((earlier, move)) {
    way.push(move)
    at = earlier
  }

  way.reversed()
}
