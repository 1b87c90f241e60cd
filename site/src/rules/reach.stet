// What the claims mean by "can reach", in the README's words. None of this runs. The routes are
// proved to agree with it, in routes.stet.
import ./board { Direction, Field, Square }
import ./parts { Bend, Jump, Leg, Rule, Way }
import ./pasture { Pasture }

pub spec fn passes(jump: Jump, field: Field, squares: [Square]) -> Bool {
  every square in squares { parts.clears(jump, field[square]) }
}

// Whether there's no grass among these squares that the sheep could go on to.
pub spec fn is_blocked(jump: Jump, field: Field, beyond: [Square]) -> Bool {
  every at, square in beyond {
    field[square] != :grass or not passes(jump, field, beyond[..at])
  }
}

// Whether a leg may end on the grass between the squares `before` and those `beyond`.
pub spec fn stops(leg: Leg, field: Field, before: [Square], beyond: [Square]) -> Bool {
  last = before.size - 1
  match leg.gait {
    :one => before.size == 0
    :two => before.size == 1 and passes(leg.jump, field, before)
    :roam => passes(leg.jump, field, before)
    :slide => passes(leg.jump, field, before) and is_blocked(leg.jump, field, beyond)
    :hop =>
      last >= 0 and passes(leg.jump, field, before[..last]) and field[before[last]] == :companion
    :vault =>
      last >= 0 and passes(leg.jump, field, before[..last]) and field[before[last]] == :fence
  }
}

// `line` has the squares ahead of the sheep, nearest first.
pub spec fn lands_at(leg: Leg, field: Field, line: [Square], at: Int) -> Bool {
  0 <= at < line.size
    and field[line[at]] == :grass
    and stops(leg, field, line[..at], line[at + 1..])
}

pub spec fn lands(leg: Leg, field: Field, line: [Square], to: Square) -> Bool {
  any at in 0..line.size { line[at] == to and lands_at(leg, field, line, at) }
}

pub spec fn turns(
  bend: Bend,
  field: Field,
  corner: Square,
  direction: Direction,
  to: Square,
) -> Bool {
  any eighths in bend.turn.eighths() {
    lands(bend.leg, field, board.line_from(corner, direction.turned(eighths)), to)
  }
}

pub spec fn goes(way: Way, field: Field, from: Square, direction: Direction, to: Square) -> Bool {
  line = board.line_from(from, direction)
  bend = way.bend else return lands(way.leg, field, line, to)
  any corner: Square {
    lands(way.leg, field, line, corner) and turns(bend, field, corner, direction, to)
  }
}

pub spec fn sets_off(way: Way, field: Field, from: Square, to: Square) -> Bool {
  any direction in way.heading.directions() { goes(way, field, from, direction, to) }
}

pub spec fn reaches(rule: Rule, field: Field, from: Square, to: Square) -> Bool {
  any way in rule.ways() { sets_off(way, field, from, to) }
}

pub spec fn allows(rule: Rule, pasture: Pasture, to: Square) -> Bool {
  opaque
  reaches(rule, pasture.field, pasture.sheep, to)
}

// The two numbers of a count.
pub spec fn total(rule: Rule, pasture: Pasture) -> Int {
  opaque
  board.all_squares().count(to => allows(rule, pasture, to))
}

pub spec fn with_clover(rule: Rule, pasture: Pasture) -> Int {
  opaque
  board.all_squares().count(to => pasture.clover[to] and allows(rule, pasture, to))
}

// Whether two rules give the same moves in every pasture.
pub spec fn move_alike(one: Rule, other: Rule) -> Bool {
  opaque
  every pasture: Pasture {
    every to: Square { allows(one, pasture, to) == allows(other, pasture, to) }
  }
}
