// Spells a rule out as the routes that it allows. A route doesn't depend on the pasture: it lists
// what would block it. So the same routes give the moves in one pasture, and let two rules be
// compared in all pastures at once.
import ./board { Direction, Field, Square, Tile }
import ./parts { Bend, Jump, Leg, Rule, Way }
import ./reach

// This square mustn't hold this tile.
pub data Ban { square: Square, tile: Tile }

pub fn obeys(field: Field, bans: [Ban]) -> Bool { bans.all(ban => field[ban.square] != ban.tile) }

// The bans that leave a square just one tile to hold.
pub fn only(square: Square, tile: Tile) -> List<Ban> {
  claim every field: Field { obeys(field, result) == (field[square] == tile) }

  match tile {
    :grass => [Ban { square, tile: :fence }, Ban { square, tile: :companion }]
    :fence => [Ban { square, tile: :grass }, Ban { square, tile: :companion }]
    :companion => [Ban { square, tile: :grass }, Ban { square, tile: :fence }]
  }
}

// `corner` is where the sheep turns, if it does.
pub type Route {
  pub readonly corner: Square?,
  pub readonly to: Square,
  pub readonly bans: List<Ban>,
}
  // No route ends on a fence or a companion.
  claim @bans.has(Ban { square: @to, tile: :fence })
  claim @bans.has(Ban { square: @to, tile: :companion })

pub fn Route.is_open(self, field: Field) -> Bool { obeys(field, @bans) }

pub fn leads_to(routes: [Route], field: Field, to: Square) -> Bool {
  routes.any(route => route.to == to and route.is_open(field))
}

pub fn routes_from(rule: Rule, from: Square) -> List<Route> {
  claim every field: Field {
    every to: Square {
      leads_to(result, field, to) == reach.reaches(rule, field, from, to)
    }
  }

  rule.ways().flat_map(way => heading_routes(way, from))
}

fn heading_routes(way: Way, from: Square) -> List<Route> {
  claim every field: Field {
    every to: Square {
      leads_to(result, field, to) == reach.sets_off(way, field, from, to)
    }
  }

  way.heading.directions().flat_map(direction => way_routes(way, from, direction))
}

fn way_routes(way: Way, from: Square, direction: Direction) -> List<Route> {
  claim every field: Field {
    every to: Square {
      leads_to(result, field, to) == reach.goes(way, field, from, direction, to)
    }
  }

  first_legs = leg_routes(way.leg, board.line_from(from, direction))
  bend = way.bend else return first_legs
  first_legs.flat_map(first => turned(first, bend, direction))
}

// The routes that turn at the end of `first`, which came in this direction.
fn turned(first: Route, bend: Bend, direction: Direction) -> List<Route> {
  claim every field: Field {
    every to: Square {
      leads_to(result, field, to)
        == (first.is_open(field) and reach.turns(bend, field, first.to, direction, to))
    }
  }

  bend.turn.eighths().flat_map(eighths => continued(first, bend.leg, direction.turned(eighths)))
}

// The routes that go on from the end of `first` by one more leg.
fn continued(first: Route, leg: Leg, direction: Direction) -> List<Route> {
  claim every field: Field {
    every to: Square {
      leads_to(result, field, to)
        == (first.is_open(field)
          and reach.lands(leg, field, board.line_from(first.to, direction), to))
    }
  }

  leg_routes(leg, board.line_from(first.to, direction)).map(second => {
    Route { corner: first.to, to: second.to, bans: first.bans + second.bans }
  })
}

fn leg_routes(leg: Leg, line: [Square]) -> List<Route> {
  claim every field: Field {
    every to: Square {
      leads_to(result, field, to) == reach.lands(leg, field, line, to)
    }
  }

  var routes = List<Route>()
  for at, to in line {
    invariant every field: Field {
      every square: Square {
        leads_to(routes, field, square) == any done in 0..at {
          line[done] == square and reach.lands_at(leg, field, line, done)
        }
      }
    }

    spec earlier = routes
    options = approaches(leg, line[..at], line[at + 1..])
    for tried, bans in options {
      invariant every field: Field {
        every square: Square {
          leads_to(routes, field, square)
            == (leads_to(earlier, field, square)
              or (square == to
                and field[to] == :grass
                and options[..tried].any(it => obeys(field, it))))
        }
      }

      routes.push(Route { corner: none, to, bans: bans + only(to, :grass) })
    }
  }

  routes
}

// Each set of bans under which a leg lands between the squares `before` and those `beyond`.
fn approaches(leg: Leg, before: [Square], beyond: [Square]) -> List<List<Ban>> {
  claim every field: Field {
    result.any(bans => obeys(field, bans)) == reach.stops(leg, field, before, beyond)
  }

  run_up = passing(leg.jump, before)
  match leg.gait {
    :one if before.size == 0 => [run_up]
    :two if before.size == 1 => [run_up]
    :roam => [run_up]
    :slide => dead_ends(leg.jump, beyond).map(bans => run_up + bans)
    :hop if before.size > 0 => [springing(leg.jump, before, :companion)]
    :vault if before.size > 0 => [springing(leg.jump, before, :fence)]
    else => []
  }
}

fn passing(jump: Jump, squares: [Square]) -> List<Ban> {
  claim every field: Field { obeys(field, result) == reach.passes(jump, field, squares) }

  obstacles = Tile.all.filter(tile => not parts.clears(jump, tile))
  squares.flat_map(square => obstacles.map(tile => Ban { square, tile }))
}

// The sheep passes all but the last of the squares, and that one holds what it springs over.
fn springing(jump: Jump, squares: [Square], hurdle: Tile) -> List<Ban> {
  require squares.size > 0

  last = squares.size - 1
  passing(jump, squares[..last]) + only(squares[last], hurdle)
}

// Each set of bans under which a sliding sheep can get to no more grass.
fn dead_ends(jump: Jump, beyond: [Square]) -> List<List<Ban>> {
  claim every field: Field {
    result.any(bans => obeys(field, bans)) == reach.is_blocked(jump, field, beyond)
  }

  match jump {
    :nothing => [no_grass(beyond.first_items(1))]
    :anything => [no_grass(beyond)]
    :fences => {
      var ends: List<List<Ban>> = [no_grass(beyond)]
      for at, square in beyond {
        invariant every field: Field {
          if ends.any(bans => obeys(field, bans)) {
            reach.is_blocked(jump, field, beyond)
          } else {
            not obeys(field, no_grass(beyond))
              and (not reach.is_blocked(jump, field, beyond)
                or beyond[..at].all(it => field[it] == :fence))
          }
        }

        ends.push(no_grass(beyond[..at]) + only(square, :companion))
      }

      ends
    }
  }
}

fn no_grass(squares: [Square]) -> List<Ban> { squares.map(square => Ban { square, tile: :grass }) }
