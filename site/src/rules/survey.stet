// Finds where one way of moving leads without spelling out its routes, which is quick enough to try
// every way on every note.
import ./board { Direction, Field, Square }
import ./parts { Bend, Leg, Way }
import ./pasture { Pasture }
import ./reach
import ./squares { Squares }

const lines = board.all_squares().map(from => Direction.all.map(it => board.line_from(from, it)))

fn line_from(from: Square, direction: Direction) -> [Square] {
  claim result == board.line_from(from, direction)

  lines[from][Int(direction)]
}

pub fn reached(way: Way, pasture: Pasture) -> Squares {
  claim every to: Square {
    result.has(to) == reach.sets_off(way, pasture.field, pasture.sheep, to)
  }

  var found = Squares()
  for direction in way.heading.directions() {
    found = found.union(going(way, pasture.field, pasture.sheep, direction))
  }

  found
}

fn going(way: Way, field: Field, from: Square, direction: Direction) -> Squares {
  claim every to: Square {
    result.has(to) == reach.goes(way, field, from, direction, to)
  }

  line = line_from(from, direction)
  corners = landings(way.leg, field, line)
  bend = way.bend else return corners
  var found = Squares()
  for at, corner in line {
    invariant every to: Square {
      found.has(to)
        == line[..at].any(it => corners.has(it) and reach.turns(bend, field, it, direction, to))
    }

    if corners.has(corner) { found = found.union(turning(bend, field, corner, direction)) }
  }

  found
}

fn turning(bend: Bend, field: Field, corner: Square, direction: Direction) -> Squares {
  claim every to: Square {
    result.has(to) == reach.turns(bend, field, corner, direction, to)
  }

  var found = Squares()
  for eighths in bend.turn.eighths() {
    found = found.union(landings(bend.leg, field, line_from(corner, direction.turned(eighths))))
  }

  found
}

fn landings(leg: Leg, field: Field, line: [Square]) -> Squares {
  claim every to: Square { result.has(to) == reach.lands(leg, field, line, to) }

  // The sheep can pass this many squares before one blocks it.
  clear = line.find_where(square => not parts.clears(leg.jump, field[square])) else line.size

  var found = Squares()
  for at, square in line {
    invariant every to: Square {
      found.has(to)
        == any done in 0..at { line[done] == to and reach.lands_at(leg, field, line, done) }
    }

    if field[square] == :grass and stops(leg, field, line, at, clear) { found.add(square) }
  }

  found
}

fn stops(leg: Leg, field: Field, line: [Square], at: Size, clear: Size) -> Bool {
  proved require at < line.size and clear <= line.size and field[line[at]] == :grass
  proved require reach.passes(leg.jump, field, line[..clear])
  proved require clear == line.size or not parts.clears(leg.jump, field[line[clear]])
  claim result == reach.stops(leg, field, line[..at], line[at + 1..])

  match leg.gait {
    :one => at == 0
    :two => at == 1 and at < clear
    :roam => at < clear
    :slide => at < clear and line[at + 1..clear].all(square => field[square] != :grass)
    :hop => 0 < at <= clear + 1 and field[line[at - 1]] == :companion
    :vault => 0 < at <= clear + 1 and field[line[at - 1]] == :fence
  }
}
