// Searches the places that a flock can get to, nearest first. It only proposes moves: puzzle.stet
// checks a solution before it's used.
import ./board { Field, Square, Tile }
import ./flock { Flock, Move }
import ./parts { Rule }
import ./routes { Route }
import ./ways { are_alike, are_home, has_open_route, is_allowed, is_way_home, moved }

// The sheep are interchangeable, so `squares` is sorted. `arrival` is the position in the search of
// the visit before this one, and the move that led from there.
pub data Visit { squares: List<Square>, moves_taken: Int, arrival: (Size, Move)? }

// The first visit is the start, and each other is one allowed move on from an earlier one.
spec fn are_linked(visits: [Visit], rule: Rule, start: Flock) -> Bool {
  every at, visit in visits {
    match visit.arrival {
      none => visit.moves_taken == 0 and are_alike(visit.squares, start.squares)
      some((earlier, move)) => earlier < at
        and visit.moves_taken == visits[earlier].moves_taken + 1
        and is_allowed(rule, start.field, visits[earlier].squares, move)
        and are_alike(visit.squares, moved(visits[earlier].squares, move))
    }
  }
}

spec fn are_nearest_first(visits: [Visit]) -> Bool {
  every later in 0..visits.size {
    every earlier in 0..later { visits[earlier].moves_taken <= visits[later].moves_taken }
  }
}

// Whether the place that this move leads to is listed, at most one move further on.
spec fn is_followed(move: Move, from: Visit, visits: [Visit]) -> Bool {
  any it in visits {
    are_alike(it.squares, moved(from.squares, move)) and it.moves_taken <= from.moves_taken + 1
  }
}

spec fn is_explored(visit: Visit, visits: [Visit], rule: Rule, field: Field) -> Bool {
  every move: Move {
    if is_allowed(rule, field, visit.squares, move) { is_followed(move, visit, visits) }
  }
}

// Lists each arrangement that the flock can reach, and stops after one that `is_goal` accepts.
pub fn explore(rule: Rule, start: Flock, is_goal: fn([Square]) -> Bool) -> List<Visit> {
  claim result.size > 0 and result[0].arrival is none and are_linked(result, rule, start)
  claim every at in 0..result.size - 1 { not is_goal(result[at].squares) }

  // Nothing is missed that's nearer than the goal.
  claim every visit in result {
    last = result[result.size - 1]
    if not is_goal(last.squares) or visit.moves_taken + 1 < last.moves_taken {
      is_explored(visit, result, rule, start.field)
    }
  }

  routes_at = board.all_squares().map(from => routes.routes_from(rule, from))
  first = Visit { squares: start.squares.sorted(), moves_taken: 0, arrival: none }
  var visits: List<Visit> = [first], seen = Set.of([first.squares]), at: Size = 0
  if is_goal(first.squares) { return visits }

  prove every from: Square { routes_at[from] == routes.routes_from(rule, from) }
  while at < visits.size {
    invariant visits.size > 0 and visits[0].arrival is none and at <= visits.size
    invariant are_linked(visits, rule, start) and are_nearest_first(visits)
    invariant every it in visits { not is_goal(it.squares) }
    invariant every it in seen {
      any visit in visits { visit.squares == it }
    }

    invariant if at < visits.size {
      every it in visits { it.moves_taken <= visits[at].moves_taken + 1 }
    }

    invariant every done in 0..at { is_explored(visits[done], visits, rule, start.field) }

    spec from = visits[at]
    Visit { squares, moves_taken, .. } = copy visits[at]
    open = open_moves(routes_at, copy start.field, squares)
    prove every move: Move {
      open.has(move) == is_allowed(rule, start.field, squares, move)
    }

    for tried, move in open {
      invariant at < visits.size and visits[0].arrival is none and visits[at] == from
      invariant are_linked(visits, rule, start) and are_nearest_first(visits)
      invariant every it in visits { not is_goal(it.squares) }
      invariant every it in seen {
        any visit in visits { visit.squares == it }
      }

      invariant every it in visits { it.moves_taken <= moves_taken + 1 }
      invariant every done in 0..at { is_explored(visits[done], visits, rule, start.field) }
      invariant every done in open[..tried] { is_followed(done, from, visits) }

      next = squares.map(square => if square == move.from { move.to } else { square }).sorted()
      prove are_alike(next, moved(squares, move))
      if seen.has(next) { continue }
      seen.add(next)
      visits.push(Visit { squares: next, moves_taken: moves_taken + 1, arrival: (at, move) })
      if is_goal(next) { return visits }
    }

    at += 1
  }

  visits
}

// One field serves the whole flock, with each sheep lifted off it in turn.
fn open_moves(routes_at: [List<Route>], take field: Field, squares: [Square]) -> List<Move> {
  require routes_at.size == board.square_count
  claim every move: Move {
    result.has(move)
      == (squares.has(move.from) and has_open_route(routes_at[move.from], old field, squares, move))
  }

  for square in squares { field[square] = :companion }

  var found = List<Move>()
  for at, from in squares {
    invariant every square: Square {
      field[square] == if squares.has(square) { Tile.companion } else { (old field)[square] }
    }

    invariant every move: Move {
      found.has(move)
        == (squares[..at].has(move.from)
          and has_open_route(routes_at[move.from], old field, squares, move))
    }

    field[from] = :grass
    spec earlier = found
    prove every square: Square {
      field[square] == ways.tile_seen(old field, squares, from, square)
    }

    for tried, route in routes_at[from] {
      invariant every move: Move {
        found.has(move)
          == (earlier.has(move)
            or (move.from == from
              and has_open_route(routes_at[from][..tried], old field, squares, move)))
      }

      if route.is_open(field) { found.push(Move { from, to: route.to }) }
    }

    field[from] = :companion
  }

  found
}

// The fewest moves that bring every sheep into the fold, or none if that can't be done.
pub fn shortest_way(rule: Rule, start: Flock, fold: [Square]) -> List<Move>? {
  claim match result {
    some(it) => ways.is_shortest(it, rule, start.field, start.squares, fold)
    none => not ways.can_get_home(rule, start.field, start.squares, fold)
  }

  visits = explore(rule, start, squares => squares.all(square => fold.has(square)))
  var at = visits.size - 1
  spec last = visits[at]
  prove every other: List<Move> {
    if is_way_home(other, rule, start.field, start.squares, fold) {
      are_home(last.squares, fold) and last.moves_taken <= other.size
    }
  } by {
    ways.order_is_ignored(other, rule, start.field, start.squares, visits[0].squares, fold)
    no_way_is_missed(other, visits[0], visits, rule, start.field, fold)
  }

  if not visits[at].squares.all(square => fold.has(square)) { return none }

  var way = List<Move>()
  while visits[at].arrival is some((earlier, move)) {
    invariant 0 <= at < visits.size and way.size + visits[at].moves_taken == last.moves_taken
    invariant is_way_home(way.reversed(), rule, start.field, visits[at].squares, fold)

    proof ways.order_is_ignored(
      way.reversed(),
      rule,
      start.field,
      visits[at].squares,
      moved(visits[earlier].squares, move),
      fold,
    )
    spec rest = way.reversed()
    way.push(move)
    prove way.reversed()[0] == move and way.reversed()[1..] == rest
    at = earlier
  }

  proof ways.order_is_ignored(
    way.reversed(),
    rule,
    start.field,
    visits[at].squares,
    start.squares,
    fold,
  )
  way.reversed()
}

// A way home from any visit can be followed from one visit to the next, so it's no shorter than the
// way to the last.
proof fn no_way_is_missed(
  way: [Move],
  from: Visit,
  visits: [Visit],
  rule: Rule,
  field: Field,
  fold: [Square],
) {
  require visits.has(from) and is_way_home(way, rule, field, from.squares, fold)
  require every at in 0..visits.size - 1 { not are_home(visits[at].squares, fold) }
  require every visit in visits {
    last = visits[visits.size - 1]
    if not are_home(last.squares, fold) or visit.moves_taken + 1 < last.moves_taken {
      is_explored(visit, visits, rule, field)
    }
  }

  decreases way.size
  claim are_home(visits[visits.size - 1].squares, fold)
  claim visits[visits.size - 1].moves_taken <= from.moves_taken + way.size

  first = way.first() else return
  if visits.first_where(
    it => are_alike(it.squares, moved(from.squares, first))
      and it.moves_taken <= from.moves_taken + 1
  ) is some(next) {
    ways.order_is_ignored(way[1..], rule, field, moved(from.squares, first), next.squares, fold)
    no_way_is_missed(way[1..], next, visits, rule, field, fold)
  }
}
