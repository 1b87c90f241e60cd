// Why the search finds a shortest solution.
part of solver

// The first visit is the start, and each other is one allowed move on from an earlier one.
spec fn are_linked(visits: [Visit], rule: Rule, start: Flock) -> Bool {
  visits.size > 0 and visits[0].arrival is none and every at, visit in visits {
    match visit.arrival {
      none => visit.moves_taken == 0 and are_alike(visit.squares, start.squares)
      some((earlier, move)) => earlier < at
        and visit.moves_taken == visits[earlier].moves_taken + 1
        and is_allowed(rule, start.field, visits[earlier].squares, move)
        and are_alike(visit.squares, moved(visits[earlier].squares, move))
    }
  }
}

spec fn are_nearest_first(visits: [Visit]) -> Bool {
  every later in 0..visits.size {
    every earlier in 0..later { visits[earlier].moves_taken <= visits[later].moves_taken }
  }
}

// Whether the place that this move leads to is listed, at most one move further on.
spec fn is_followed(move: Move, from: Visit, visits: [Visit]) -> Bool {
  any it in visits {
    are_alike(it.squares, moved(from.squares, move)) and it.moves_taken <= from.moves_taken + 1
  }
}

spec fn is_explored(visit: Visit, visits: [Visit], rule: Rule, field: Field) -> Bool {
  every move: Move {
    if is_allowed(rule, field, visit.squares, move) { is_followed(move, visit, visits) }
  }
}

// The visits before `at` have been explored, and none of the rest is more than a move beyond it.
spec fn is_under_way(
  visits: [Visit],
  seen: Set<List<Square>>,
  at: Size,
  rule: Rule,
  start: Flock,
) -> Bool {
  at <= visits.size
    and are_linked(visits, rule, start)
    and are_nearest_first(visits)
    and (every it in seen {
      any visit in visits { visit.squares == it }
    })
    and (every done in 0..at { is_explored(visits[done], visits, rule, start.field) })
    and (at == visits.size or every it in visits { it.moves_taken <= visits[at].moves_taken + 1 })
}

// A search that ends at its goal needn't have explored the visits that are nearly as far away.
spec fn miss_nothing(visits: [Visit], ends_at_goal: Bool, rule: Rule, field: Field) -> Bool {
  every visit in visits {
    if not ends_at_goal or visit.moves_taken + 1 < visits[visits.size - 1].moves_taken {
      is_explored(visit, visits, rule, field)
    }
  }
}

// A solution from any visit can be followed from one visit to the next, so it takes no fewer moves
// than the last visit did.
proof fn no_solution_is_missed(
  moves: [Move],
  from: Visit,
  visits: [Visit],
  rule: Rule,
  field: Field,
  fold: [Square],
) {
  require visits.has(from) and is_solution(moves, rule, field, from.squares, fold)
  require every at in 0..visits.size - 1 { not are_home(visits[at].squares, fold) }
  require miss_nothing(visits, are_home(visits[visits.size - 1].squares, fold), rule, field)
  decreases moves.size
  claim are_home(visits[visits.size - 1].squares, fold)
  claim visits[visits.size - 1].moves_taken <= from.moves_taken + moves.size

  first = moves.first() else return
  landed = moved(from.squares, first)
  near = visits.filter(it => it.moves_taken <= from.moves_taken + 1)
  if near.first_where(it => are_alike(it.squares, landed)) is some(next) {
    order_is_ignored(moves[1..], rule, field, landed, next.squares, fold)
    no_solution_is_missed(moves[1..], next, visits, rule, field, fold)
  }
}
