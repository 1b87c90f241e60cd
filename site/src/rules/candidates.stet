// Every way of moving that a region offers, with the squares that it reaches in each note. The Moor
// has five million rules, but they're all made of some 3,000 ways, so each way is tried just once.
import ./board
import ./breed { Region }
import ./parts { Bend, Gait, Heading, Jump, Leg, Rule, Turn, Way }
import ./specimen { Entry }
import ./squares { Squares }
import ./survey

// A step of one square passes over nothing, so it's only listed once.
fn legs() -> List<Leg> {
  Jump.all
    .flat_map(jump => Gait.all.map(gait => Leg { gait, jump }))
    .filter(leg => leg.gait != :one or leg.jump == :nothing)
}

// The first rival that's found is the one that's used, so the order matters. Ways that keep to one
// line come first, for their plain pastures. Of those that turn, the ones that need the most pieces
// come first, since a pasture that tries one of them tries many others too.
fn ways_in(region: Region) -> List<Way> {
  all_legs = legs()
  bends = all_legs.flat_map(leg => Turn.all.map(turn => Bend { turn, leg }))
  plain = all_legs.flat_map(leg => Heading.all.map(heading => Way { heading, leg }))
  turning = all_legs.flat_map(leg => {
    bends.flat_map(bend => Heading.all.map(heading => Way { heading, leg, bend }))
  })

  (plain + turning.reversed()).filter(way => region.has_parts_for(Rule { first: way }))
}

// A note, with its clover as a set.
type Trial { entry: Entry, clover: Squares }

fn Trial.new(entry: Entry) -> Trial {
  var clover = Squares()
  for square in board.all_squares() {
    if entry.note.pasture.clover[square] { clover.add(square) }
  }

  Trial { entry, clover }
}

// Whether a sheep that reached just these squares would have given this note.
fn Trial.is_passed_by(self, reached: Squares) -> Bool {
  told = @entry.told
  reached.size() == told.count
    and reached.common(@clover).size() == told.with_clover
    and told.rulings.all(((square, can_reach)) => reached.has(square) == can_reach)
}

// A second way can only add squares, so it can't make up for a first that reaches too many.
fn Trial.is_overshot_by(self, reached: Squares) -> Bool {
  reached.size() > @entry.told.count or reached.common(@clover).size() > @entry.told.with_clover
}

// `reached` has a set for each trial.
pub type Candidate { pub readonly way: Way, reached: List<Squares> }

fn candidate(way: Way, trials: [Trial]) -> Candidate? {
  var reached = List<Squares>()
  for trial in trials {
    squares = survey.reached(way, trial.entry.note.pasture)
    if trial.is_overshot_by(squares) { return none }
    reached.push(squares)
  }

  Candidate { way, reached }
}

// The ways that could be part of a rule that fits the notebook.
pub type Shortlist { trials: List<Trial>, pub readonly candidates: List<Candidate> }

pub fn Shortlist.new(region: Region, entries: [Entry]) -> Shortlist {
  // Most ways overshoot a low count, so those trials come first.
  trials = entries.sorted_by(entry => entry.told.count).map(entry => Trial(entry))
  Shortlist { candidates: ways_in(region).filter_map(way => candidate(way, trials)), trials }
}

// The rule that has these two ways, or this one way if they're the same.
pub fn Shortlist.rule(self, first: Size, second: Size) -> Rule {
  Rule {
    first: @candidates[first].way,
    second: if second == first { none } else { @candidates[second].way },
  }
}

// Whether that rule fits every note.
pub fn Shortlist.fits(self, first: Size, second: Size) -> Bool {
  (one, other) = (@candidates[first].reached, @candidates[second].reached)

  // Few rules hit a high count exactly, so this begins with those.
  for at, trial in reverse @trials {
    if not trial.is_passed_by(one[at].union(other[at])) { return false }
  }

  true
}
