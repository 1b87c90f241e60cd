// Finds a field in which one route is open and some others are all blocked. There are 3^49 fields,
// but the search only looks at squares that a route cares about, and it's proved to miss none.
import ./board { Field, Square, Tile }
import ./routes { Ban, Route, obeys }

// The field that obeys the bans with the most grass, if any field obeys them.
fn plainest_field(bans: [Ban]) -> Field? {
  claim if result is some(field) { obeys(field, bans) }
  claim if result is none {
    every field: Field { not obeys(field, bans) }
  }

  var field = board.empty_field()
  for ban in bans {
    invariant every other in bans { other.tile == :grass or field[other.square] != other.tile }

    if ban.tile == :grass { field[ban.square] = try obstacle_for(ban.square, bans) }
  }

  field
}

fn obstacle_for(square: Square, bans: [Ban]) -> Tile? {
  if not bans.has(Ban { square, tile: :fence }) { return :fence }
  if not bans.has(Ban { square, tile: :companion }) { return :companion }
  none
}

// Returns a field that obeys the bans and blocks every one of these routes, if any field does.
pub fn field_blocking(to_block: [Route], bans: [Ban]) -> Field? {
  decreases freedom(bans, board.square_count)
  claim terminates
  claim if result is some(field) {
    obeys(field, bans) and to_block.all(it => not it.is_open(field))
  }

  claim if result is none {
    every field: Field {
      not obeys(field, bans) or to_block.any(it => it.is_open(field))
    }
  }

  field = try plainest_field(bans)

  // Any open route would do, but the one with the fewest weak points makes the search shortest.
  open = to_block.filter(route => route.is_open(field))
  route = open.min_by(it => it.bans.count(ban => not bans.has(ban))) else return field

  // To block a route is to break one of its bans, so each is tried in turn.
  for at, broken in route.bans {
    invariant every other: Field {
      not obeys(other, bans)
        or obeys(other, route.bans[..at])
        or to_block.any(it => it.is_open(other))
    }

    if bans.has(broken) { continue }
    forced = routes.only(broken.square, broken.tile)

    // That bans the tile which is there now, so the search can't go on for ever.
    spec added = Ban { square: broken.square, tile: field[broken.square] }
    proof bans_narrow(bans, forced, added, board.square_count)
    if field_blocking(to_block, bans + forced) is some(found) { return found }
  }

  none
}

// How many tiles the bans leave to choose from, over the first squares of the board.
spec fn freedom(bans: [Ban], squares: Int) -> Int {
  require 0 <= squares <= board.square_count
  claim result >= 0

  if squares == 0 { return 0 }
  freedom(bans, squares - 1)
    + Tile.all.count(tile => not bans.has(Ban { square: squares - 1, tile }))
}

proof fn bans_narrow(bans: [Ban], more: [Ban], added: Ban, squares: Int) {
  require 0 <= squares <= board.square_count and more.has(added) and not bans.has(added)
  claim freedom(bans + more, squares) <= freedom(bans, squares)
  claim if added.square < squares { freedom(bans + more, squares) < freedom(bans, squares) }

  if squares > 0 { bans_narrow(bans, more, added, squares - 1) }
}
