// Why the shortlist leaves out no rule that fits.
part of candidates

// A step of one square passes over nothing, so its jump makes no difference.
spec fn tidy_leg(leg: Leg) -> Leg {
  if leg.gait == :one { Leg {} } else { leg }
}

spec fn tidy(way: Way) -> Way {
  Way {
    heading: way.heading,
    leg: tidy_leg(way.leg),
    bend: way.bend.map(it => Bend { turn: it.turn, leg: tidy_leg(it.leg) }),
  }
}

proof fn tidy_leg_is_alike(leg: Leg, field: Field) {
  claim every from: Square {
    every direction: Direction {
      every to: Square {
        reach.lands(tidy_leg(leg), field, board.line_from(from, direction), to)
          == reach.lands(leg, field, board.line_from(from, direction), to)
      }
    }
  }
}

proof fn tidy_is_alike(way: Way, field: Field, from: Square, to: Square) {
  claim reach.sets_off(tidy(way), field, from, to) == reach.sets_off(way, field, from, to)

  tidy_leg_is_alike(way.leg, field)
  if way.bend is some(bend) { tidy_leg_is_alike(bend.leg, field) }
}

spec fn last_way(rule: Rule) -> Way { rule.second else rule.first }

// Whether the rule allows every move that the way does.
spec fn includes(rule: Rule, way: Way) -> Bool {
  every pasture: Pasture {
    every to: Square {
      if reach.sets_off(way, pasture.field, pasture.sheep, to) { reach.allows(rule, pasture, to) }
    }
  }
}

proof fn includes_its_ways(rule: Rule) {
  claim includes(rule, tidy(rule.first)) and includes(rule, tidy(last_way(rule)))

  prove every pasture: Pasture {
    every to: Square {
      reach.allows(rule, pasture, to)
        == (reach.sets_off(tidy(rule.first), pasture.field, pasture.sheep, to)
          or reach.sets_off(tidy(last_way(rule)), pasture.field, pasture.sheep, to))
    }
  } by {
    reaches_by_tidy_ways(rule, pasture, to)
  }
}

proof fn reaches_by_tidy_ways(rule: Rule, pasture: Pasture, to: Square) {
  claim reach.allows(rule, pasture, to)
    == (reach.sets_off(tidy(rule.first), pasture.field, pasture.sheep, to)
      or reach.sets_off(tidy(last_way(rule)), pasture.field, pasture.sheep, to))

  tidy_is_alike(rule.first, pasture.field, pasture.sheep, to)
}

spec fn all_admit(trials: [Trial], rule: Rule) -> Bool {
  every trial in trials { trial.entry.admits(rule) }
}

spec fn is_reach_of(reached: Squares, way: Way, trial: Trial) -> Bool {
  pasture = trial.entry.note.pasture
  every to: Square {
    reached.has(to) == reach.sets_off(way, pasture.field, pasture.sheep, to)
  }
}

spec fn Candidate.is_surveyed(self, trials: [Trial]) -> Bool {
  @reached.size == trials.size
    and every at, trial in trials { is_reach_of(@reached[at], @way, trial) }
}

proof fn passes_if_admitted(trial: Trial, rule: Rule, reached: Squares) {
  require every to: Square {
    reached.has(to) == reach.allows(rule, trial.entry.note.pasture, to)
  }

  claim trial.is_passed_by(reached) == trial.entry.admits(rule)

  (pasture, all) = (trial.entry.note.pasture, board.all_squares())
  count_same(all, to => reached.has(to), to => reach.allows(rule, pasture, to))
}

proof fn count_at_most(squares: [Square], some_of: fn(Square) -> Bool, all_of: fn(Square) -> Bool) {
  require every square in squares { not some_of(square) or all_of(square) }
  claim squares.count(some_of) <= squares.count(all_of)
}

proof fn some_of_the_moves(trial: Trial, rule: Rule, reached: Squares) {
  require every to: Square {
    if reached.has(to) { reach.allows(rule, trial.entry.note.pasture, to) }
  }

  claim reached.size() <= reach.total(rule, trial.entry.note.pasture)
  claim reached.common(trial.clover).size() <= reach.with_clover(rule, trial.entry.note.pasture)

  (pasture, all) = (trial.entry.note.pasture, board.all_squares())
  common = reached.common(trial.clover)
  count_at_most(
    all,
    to => common.has(to),
    to => pasture.clover[to] and reach.allows(rule, pasture, to),
  )
}

proof fn overshooting_rules_out(trial: Trial, way: Way, reached: Squares) {
  require is_reach_of(reached, way, trial)
  claim every rule: Rule {
    if includes(rule, way) and trial.entry.admits(rule) { not trial.is_overshot_by(reached) }
  } by {
    some_of_the_moves(trial, rule, reached)
  }
}

// Whether the rule of these two candidates gives the same moves as this one, with no more ways.
pub spec fn Shortlist.spells(self, rule: Rule, first: Int, second: Int) -> Bool {
  0 <= second <= first < @candidates.size
    and (rule.second is not none or second == first)
    and reach.move_alike(rule, rule_of(@candidates[first].way, @candidates[second].way))
}

pub proof fn is_spelled(shortlist: Shortlist, rule: Rule) {
  require shortlist.has_ways_of(rule)
  claim any first in 0..shortlist.candidates.size {
    any second in 0..=first { shortlist.spells(rule, first, second) }
  }

  one = shortlist.candidates.find_where(it => it.way == tidy(rule.first)) else return
  other = shortlist.candidates.find_where(it => it.way == tidy(last_way(rule))) else return
  (first, second) =
    (shortlist.candidates[max(one, other)].way, shortlist.candidates[min(one, other)].way)
  prove every pasture: Pasture {
    every to: Square {
      reach.allows(rule, pasture, to) == reach.allows(rule_of(first, second), pasture, to)
    }
  } by {
    reaches_by_tidy_ways(rule, pasture, to)
  }

  prove shortlist.spells(rule, max(one, other), min(one, other))
}

pub proof fn admits_alike(shortlist: Shortlist, one: Rule, other: Rule) {
  require reach.move_alike(one, other) and shortlist.admits(one)
  claim shortlist.admits(other)
}
