// Every way of moving that a region offers, with the squares that it reaches in each note. The Moor
// has five million rules, but they're all made of some 3,000 ways, so each way is tried just once.
import ./board { Direction, Field, Square }
import ./breed { Region }
import ./parts { Bend, Gait, Heading, Jump, Leg, Rule, Turn, Way }
import ./pasture { Pasture }
import ./reach
import ./specimen { Entry }
import ./squares { Squares }
import ./survey

part proofs/candidates

pub spec fn fits_notebook(rule: Rule, entries: [Entry]) -> Bool {
  every entry in entries { entry.admits(rule) }
}

// A step of one square passes over nothing, so it's only listed once.
fn legs() -> List<Leg> {
  claim every leg: Leg { result.has(tidy_leg(leg)) }

  Jump.all
    .flat_map(jump => Gait.all.map(gait => Leg { gait, jump }))
    .filter(leg => leg.gait != :one or leg.jump == :nothing)
}

fn ways_with(bend: Bend?) -> List<Way> {
  claim every heading: Heading {
    every leg: Leg { result.has(Way { heading, leg: tidy_leg(leg), bend }) }
  }

  legs().flat_map(leg => Heading.all.map(heading => Way { heading, leg, bend }))
}

// The first rival that's found is the one that's used, so the order matters. Ways that keep to one
// line come first, for their plain pastures. Those that turn are reversed, to begin with the vaults
// and hops, since a pasture that tries one of those tries many others too.
fn ways_in(region: Region) -> List<Way> {
  claim every way in result { region.has_parts_for(Rule { first: way }) }
  claim every way: Way {
    if region.has_parts_for(Rule { first: way }) { result.has(tidy(way)) }
  }

  plain = ways_with(none)
  bends = legs().flat_map(leg => Turn.all.map(turn => Bend { turn, leg }))
  turning = bends.flat_map(bend => ways_with(bend))
  prove every bend: Bend { bends.has(Bend { turn: bend.turn, leg: tidy_leg(bend.leg) }) } by {
    prove legs().has(tidy_leg(bend.leg)) and Turn.all.has(bend.turn)
  }

  prove every way: Way { (plain + turning.reversed()).has(tidy(way)) } by {
    prove ways_with(tidy(way).bend).has(tidy(way))
    if tidy(way).bend is some(bend) { prove turning.has(tidy(way)) }
  }

  (plain + turning.reversed()).filter(way => region.has_parts_for(Rule { first: way }))
}

// A note, with its clover as a set.
type Trial { entry: Entry, clover: Squares }
  claim every square: Square { @clover.has(square) == @entry.note.pasture.clover[square] }

fn Trial.new(entry: Entry) -> Trial {
  claim result.entry == entry

  var clover = Squares()
  for square in board.all_squares() {
    if entry.note.pasture.clover[square] { clover.add(square) }
  }

  Trial { entry, clover }
}

// Whether a sheep that reached just these squares would have given this note.
fn Trial.is_passed_by(self, reached: Squares) -> Bool {
  told = @entry.told
  reached.size() == told.count
    and reached.common(@clover).size() == told.with_clover
    and told.rulings.all(((square, can_reach)) => reached.has(square) == can_reach)
}

// A second way can only add squares, so it can't make up for a first that reaches too many.
fn Trial.is_overshot_by(self, reached: Squares) -> Bool {
  reached.size() > @entry.told.count or reached.common(@clover).size() > @entry.told.with_clover
}

// `reached` has a set for each trial.
pub type Candidate { pub readonly way: Way, reached: List<Squares> }

fn candidate(way: Way, trials: [Trial]) -> Candidate? {
  claim match result {
    some(it) => it.way == way and it.is_surveyed(trials)
    none => every rule: Rule { not (all_admit(trials, rule) and includes(rule, way)) }
  }

  var reached = List<Squares>()
  for trial in trials {
    squares = survey.reached(way, trial.entry.note.pasture)
    proof overshooting_rules_out(trial, way, squares)
    if trial.is_overshot_by(squares) { return none }
    reached.push(squares)
  }

  Candidate { way, reached }
}

// The ways that could be part of a rule that fits the notebook.
pub type Shortlist { trials: List<Trial>, pub readonly candidates: List<Candidate> }
  claim every it in @candidates { it.is_surveyed(@trials) }

pub spec fn Shortlist.admits(self, rule: Rule) -> Bool { all_admit(@trials, rule) }

pub fn Shortlist.new(region: Region, entries: [Entry]) -> Shortlist {
  claim every rule: Rule { result.admits(rule) == fits_notebook(rule, entries) }
  claim every it in result.candidates { region.has_parts_for(Rule { first: it.way }) }

  // No way of a rule that fits is left out.
  claim every rule: Rule {
    if region.has_parts_for(rule) and result.admits(rule) { result.has_ways_of(rule) }
  }

  // Most ways overshoot a low count, so those trials come first.
  trials = entries.sorted_by(entry => entry.told.count).map(entry => Trial(entry))
  ways = ways_in(region)
  var candidates = List<Candidate>()
  for at, way in ways {
    invariant every rule: Rule {
      every done in ways[..at] {
        if all_admit(trials, rule) and includes(rule, done) { candidates.any(it => it.way == done) }
      }
    }

    if candidate(way, trials) is some(it) { candidates.push(it) }
  }

  prove every rule: Rule {
    includes(rule, tidy(rule.first)) and includes(rule, tidy(last_way(rule)))
  } by {
    includes_its_ways(rule)
  }

  Shortlist { trials, candidates }
}

pub spec fn Shortlist.has_ways_of(self, rule: Rule) -> Bool {
  @candidates.any(it => it.way == tidy(rule.first))
    and @candidates.any(it => it.way == tidy(last_way(rule)))
}

// The rule that has these two ways, or this one way if they're the same.
pub fn rule_of(first: Way, second: Way) -> Rule {
  Rule { first, second: if second == first { none } else { second } }
}

// Whether the rule of these two candidates fits every note.
pub fn Shortlist.fits(self, first: Size, second: Size) -> Bool {
  require first < @candidates.size and second < @candidates.size
  spec rule = rule_of(@candidates[first].way, @candidates[second].way)
  claim result == @admits(rule)

  (one, other) = (@candidates[first], @candidates[second])

  // Few rules hit a high count exactly, so this begins with those.
  for at, trial in reverse @trials {
    reached = one.reached[at].union(other.reached[at])
    proof passes_if_admitted(trial, rule, reached)
    if not trial.is_passed_by(reached) { return false }
  }

  true
}
