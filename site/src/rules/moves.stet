// Where a sheep can get to in one move, and the count that the player is told.
import ./board { Square }
import ./parts { Rule }
import ./pasture { Pasture }
import ./reach
import ./routes { Route, leads_to }

pub fn can_reach(rule: Rule, pasture: Pasture, to: Square) -> Bool {
  claim result == reach.reaches(rule, pasture.field, pasture.sheep, to)

  // A sheep never lands on a fence or a companion.
  claim if result { pasture.field[to] == :grass }

  leads_to(routes.routes_from(rule, pasture.sheep), pasture.field, to)
}

// One open route to each square that can be reached.
pub fn moves(rule: Rule, pasture: Pasture) -> List<Route> {
  claim every route in result { route.is_open(pasture.field) }
  claim every to: Square {
    result.any(route => route.to == to) == can_reach(rule, pasture, to)
  }

  claim every later in 0..result.size {
    every earlier in 0..later { result[earlier].to != result[later].to }
  }

  possible = routes.routes_from(rule, pasture.sheep)
  var found = List<Route>()
  for at, route in possible {
    invariant every to: Square {
      found.any(other => other.to == to) == leads_to(possible[..at], pasture.field, to)
    }

    if route.is_open(pasture.field) and found.all(other => other.to != route.to) {
      found.push(route)
    }
  }

  found
}

// Each square that can be reached counts once, however many routes lead there.
pub fn count(rule: Rule, pasture: Pasture) -> Int {
  claim result == board.all_squares().count(to => can_reach(rule, pasture, to))

  possible = routes.routes_from(rule, pasture.sheep)
  board.all_squares().count(to => leads_to(possible, pasture.field, to))
}
