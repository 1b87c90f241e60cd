// Judges a theory by what it does, and not by how it's worded.
import ./board { Square }
import ./parts { Rule }
import ./pasture { Pasture }
import ./reach { allows }
import ./routes { Route, leads_to }
import ./search

// A pasture in which one rule lets the sheep reach `square`, and another doesn't.
pub data Dispute { pasture: Pasture, square: Square }

pub type Verdict = accepted | rejected(Dispute)

pub fn judge(theory: Rule, truth: Rule) -> Verdict {
  claim terminates

  // A theory is rejected only with a pasture where it gives different moves.
  claim if result is :rejected(it) {
    allows(theory, it.pasture, it.square) != allows(truth, it.pasture, it.square)
  }

  // It shows a square, so it has no need of clover.
  claim if result is :rejected(it) { not it.pasture.has_clover() }

  // An accepted theory will never mislead the player, in any pasture.
  claim if result is :accepted { reach.move_alike(theory, truth) }

  // The easiest pasture to understand has the sheep in the middle, and little else.
  starts = board.all_squares().sorted_by(square => board.distance(square, board.center))
  prove every square: Square { starts.has(square) }
  for at, sheep in starts {
    invariant every pasture: Pasture {
      every to: Square {
        if starts[..at].has(pasture.sheep) {
          allows(theory, pasture, to) == allows(truth, pasture, to)
        }
      }
    }

    disputes = extra_moves(theory, truth, sheep) + extra_moves(truth, theory, sheep)
    if disputes.min_by(it => it.pasture.clutter()) is some(simplest) { return :rejected(simplest) }
  }

  :accepted
}

// Pastures with the sheep on this square, in which `rule` allows a move that `other` doesn't.
fn extra_moves(rule: Rule, other: Rule, sheep: Square) -> List<Dispute> {
  claim every it in result {
    allows(rule, it.pasture, it.square) and not allows(other, it.pasture, it.square)
  }

  claim every it in result { not it.pasture.has_clover() }

  claim if result.is_empty() {
    every pasture: Pasture {
      every to: Square {
        if pasture.sheep == sheep and allows(rule, pasture, to) { allows(other, pasture, to) }
      }
    }
  }

  others = routes.routes_from(other, sheep)
  own = routes.routes_from(rule, sheep)
  var disputes = List<Dispute>()
  for at, route in own {
    invariant if disputes.is_empty() {
      every pasture: Pasture {
        every done in own[..at] {
          if pasture.sheep == sheep and done.is_open(pasture.field) {
            leads_to(others, pasture.field, done.to)
          }
        }
      }
    }

    if pasture_for(route, others, sheep) is some(pasture) {
      disputes.push(Dispute { pasture, square: route.to })
    }
  }

  disputes
}

// A pasture in which the route is open, and none of the others leads to the same square.
fn pasture_for(route: Route, others: [Route], sheep: Square) -> Pasture? {
  claim if result is some(it) {
    it.sheep == sheep and route.is_open(it.field) and not leads_to(others, it.field, route.to)
  }

  claim if result is some(it) { not it.has_clover() }

  claim if result is none {
    every it: Pasture {
      if it.sheep == sheep and route.is_open(it.field) { leads_to(others, it.field, route.to) }
    }
  }

  to_block = others.filter(other => other.to == route.to)
  Pasture(try search.field_blocking(to_block, route.bans + routes.only(sheep, :grass)), sheep)
}
