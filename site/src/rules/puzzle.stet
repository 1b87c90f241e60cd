// A homecoming puzzle: a flock to bring into its fold. No puzzle can exist without a solution.
import ./board { Square }
import ./flock { Flock, Move }
import ./parts { Rule }
import ./pasture
import ./solutions { is_solution }
import ./solver

pub type Puzzle {
  pub readonly rule: Rule,
  pub readonly start: Flock,
  pub readonly fold: List<Square>,
  pub readonly solution: List<Move>,
}
  claim brings_home(@solution, @rule, @start, @fold)
  claim solutions.is_shortest(@solution, @rule, @start.field, @start.squares, @fold)

// Plays the moves in turn, just as a player's are played.
fn brings_home(solution: [Move], rule: Rule, take flock: Flock, fold: [Square]) -> Bool {
  claim result == is_solution(solution, rule, (old flock).field, (old flock).squares, fold)

  for at, move in solution {
    invariant is_solution(solution, rule, flock.field, (old flock).squares, fold)
      == is_solution(solution[at..], rule, flock.field, flock.squares, fold)

    if not flock.make(rule, move) { return false }
  }

  flock.is_in(fold)
}

// Returns none if the flock can't get home.
pub fn Puzzle.new(rule: Rule, take start: Flock, take fold: List<Square>) -> Puzzle? {
  claim if result is some(it) {
    it.rule == rule and it.start == old start and it.fold == old fold
  }

  claim if result is none {
    not solutions.can_get_home(rule, (old start).field, (old start).squares, old fold)
  }

  solution = try solver.shortest_solution(rule, start, fold)
  if not brings_home(solution, rule, start, fold) { return none }
  Puzzle { rule, start, fold, solution }
}

// On a map, each `S` is a sheep, and each `H` is a square of the fold.
pub spec fn lays_out(symbols: [Char], start: Flock, fold: [Square]) -> Bool {
  pasture.shows(symbols, start.field)
    and pasture.marks(symbols, 'S', start.squares)
    and pasture.marks(symbols, 'H', fold)
}

pub fn Puzzle.from_map(rule: Rule, map: Str) -> Puzzle? {
  claim if result is some(it) {
    it.rule == rule and lays_out(pasture.symbols_in(map), it.start, it.fold)
  }

  // A map is refused only if it's the wrong size, or its flock can't get home.
  claim if result is none and pasture.field_from(pasture.symbols_in(map)) is some(field) {
    sheep = pasture.squares_marked(pasture.symbols_in(map), 'S')
    fold = pasture.squares_marked(pasture.symbols_in(map), 'H')
    not solutions.can_get_home(rule, field, sheep, fold)
  }

  symbols = pasture.symbols_in(map)
  start = try Flock(try pasture.field_from(symbols), pasture.squares_marked(symbols, 'S'))
  Puzzle(rule, start, pasture.squares_marked(symbols, 'H'))
}

// A map can't show a sheep that starts in the fold, so this is for puzzles in which none does.
pub fn Puzzle.to_map(self) -> Text {
  var symbols = @start.field.map(tile => tile.symbol)
  for square in @fold { symbols[square] = 'H' }
  for square in @start.squares { symbols[square] = 'S' }
  symbols.map(symbol => "{symbol}").join("")
}
