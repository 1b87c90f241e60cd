// Where a sheep can get to in one move, and the counts that the player is told.
import ./board { Direction, Field, Square }
import ./parts { Bend, Rule, Way }
import ./pasture { Pasture }
import ./reach
import ./routes { Route, leads_to }

part proofs/moves

pub fn can_reach(rule: Rule, pasture: Pasture, to: Square) -> Bool {
  claim result == reach.reaches(rule, pasture.field, pasture.sheep, to)

  // A sheep never lands on a fence or a companion, and staying put isn't a move.
  claim if result { pasture.field[to] == :grass and to != pasture.sheep }

  proof never_comes_back(rule, pasture.field, pasture.sheep)
  leads_to(routes.routes_from(rule, pasture.sheep), pasture.field, to)
}

// One open route to each square that can be reached.
pub fn moves(rule: Rule, pasture: Pasture) -> List<Route> {
  claim every route in result { route.is_open(pasture.field) }
  claim every to: Square {
    result.any(route => route.to == to) == can_reach(rule, pasture, to)
  }

  claim every later in 0..result.size {
    every earlier in 0..later { result[earlier].to != result[later].to }
  }

  possible = routes.routes_from(rule, pasture.sheep)
  var found = List<Route>()
  for at, route in possible {
    invariant every to: Square {
      found.any(other => other.to == to) == leads_to(possible[..at], pasture.field, to)
    }

    if route.is_open(pasture.field) and found.all(other => other.to != route.to) {
      found.push(route)
    }
  }

  found
}

// Each square that can be reached counts once, however many routes lead there.
pub fn count(rule: Rule, pasture: Pasture) -> Int {
  claim result == reach.total(rule, pasture)

  possible = routes.routes_from(rule, pasture.sheep)
  proof count_same(
    board.all_squares(),
    to => leads_to(possible, pasture.field, to),
    to => reach.allows(rule, pasture, to),
  )
  board.all_squares().count(to => leads_to(possible, pasture.field, to))
}

// How many of the squares that can be reached have clover.
pub fn count_clover(rule: Rule, pasture: Pasture) -> Int {
  claim result == reach.with_clover(rule, pasture)
  claim 0 <= result <= reach.total(rule, pasture)

  if not pasture.has_clover() { return 0 }
  possible = routes.routes_from(rule, pasture.sheep)
  proof count_same(
    board.all_squares(),
    to => pasture.clover[to] and leads_to(possible, pasture.field, to),
    to => pasture.clover[to] and reach.allows(rule, pasture, to),
  )
  board.all_squares().count(to => pasture.clover[to] and leads_to(possible, pasture.field, to))
}

// Planting clover on grass, or pulling it up, never changes where a sheep can go.
pub proof fn clover_is_grass(rule: Rule, one: Pasture, other: Pasture, to: Square) {
  require one.sheep == other.sheep
  require every square: Square {
    one.cover(square) == other.cover(square)
      or (one.cover(square) is :grass | :clover and other.cover(square) is :grass | :clover)
  }

  claim can_reach(rule, one, to) == can_reach(rule, other, to)
}
