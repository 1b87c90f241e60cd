// Why a search of the shortlist misses no rival.
part of rivals

// These two candidates make no rival.
spec fn is_settled(
  shortlist: Shortlist,
  region: Region,
  theory: Rule,
  first: Int,
  second: Int,
) -> Bool {
  require 0 <= second <= first < shortlist.candidates.size

  rule = rule_of(shortlist.candidates[first].way, shortlist.candidates[second].way)
  (second != first and not region.has_second_way())
    or not shortlist.admits(rule)
    or move_alike(theory, rule)
}

proof fn none_is_missed(shortlist: Shortlist, region: Region, theory: Rule, rule: Rule) {
  require every first in 0..shortlist.candidates.size {
    every second in 0..=first { is_settled(shortlist, region, theory, first, second) }
  }

  claim if region.has_parts_for(rule) and shortlist.admits(rule) and shortlist.has_ways_of(rule) {
    move_alike(theory, rule)
  }

  if not (region.has_parts_for(rule) and shortlist.admits(rule) and shortlist.has_ways_of(rule)) {
    return
  }

  candidates.is_spelled(shortlist, rule)
  prove every first in 0..shortlist.candidates.size {
    every second in 0..=first {
      if shortlist.spells(rule, first, second) { move_alike(theory, rule) }
    }
  } by {
    candidates.admits_alike(
      shortlist,
      rule,
      rule_of(shortlist.candidates[first].way, shortlist.candidates[second].way),
    )
    prove is_settled(shortlist, region, theory, first, second)
  }
}

proof fn counts_one_patch(rule: Rule, pasture: Pasture, patch: Square) {
  require every square: Square { pasture.clover[square] == (square == patch) }
  claim (with_clover(rule, pasture) > 0) == reach.allows(rule, pasture, patch)

  prove board.all_squares()[patch] == patch
}
