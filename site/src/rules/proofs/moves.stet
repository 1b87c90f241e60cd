// Why no move ends where it began, and how the two numbers follow from the squares.
part of moves

spec fn sign(n: Int) -> Int {
  if n < 0 { -1 } else if n > 0 { 1 } else { 0 }
}

proof fn lies_ahead(from: Square, direction: Direction) {
  claim every square in board.line_from(from, direction) {
    sign(board.column_of(square) - board.column_of(from)) == direction.across
      and sign(board.row_of(square) - board.row_of(from)) == direction.down
  } by {
    cases direction
  }
}

proof fn turn_leads_away(
  bend: Bend,
  field: Field,
  from: Square,
  direction: Direction,
  corner: Square,
) {
  require board.line_from(from, direction).has(corner)
  claim not reach.turns(bend, field, corner, direction, from)

  lies_ahead(from, direction)
}

pub proof fn never_comes_back(rule: Rule, field: Field, from: Square) {
  claim not reach.reaches(rule, field, from, from)

  prove every direction: Direction {
    every corner in board.line_from(from, direction) {
      every bend: Bend { not reach.turns(bend, field, corner, direction, from) }
    }
  } by {
    turn_leads_away(bend, field, from, direction, corner)
  }
}

pub proof fn same_moves_count_alike(
  one: Rule,
  pasture: Pasture,
  other: Rule,
  its_pasture: Pasture,
) {
  require every to: Square {
    reach.allows(one, pasture, to) == reach.allows(other, its_pasture, to)
  }

  claim reach.total(one, pasture) == reach.total(other, its_pasture)
  claim if pasture == its_pasture {
    reach.with_clover(one, pasture) == reach.with_clover(other, pasture)
  }
}
