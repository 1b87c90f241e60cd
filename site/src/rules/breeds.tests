import random
import ./helpers
import ./judge
import ./moves
import ./pasture { Pasture }

test "each breed can be matched with its region's parts, and has an id of its own" {
  for breed in all() {
    expect breed.region.has_parts_for(breed.rule)
    expect find(breed.id) == breed
  }
}

test "no two breeds move alike" {
  for at, breed in all() {
    for other in all()[..at] { expect judge.judge(breed.rule, other.rule) != :accepted }
  }
}

test "the counts in a bare pasture are the ones worked out by hand" {
  expect all().map(breed => moves.count(breed.rule, Pasture.empty()))
    == [12, 4, 0, 9, 8, 12, 8, 8, 4, 4, 8, 3]
}

test "each breed's solution also gets home by the plain walk" {
  puzzles = all().map(breed => breed.homecoming())
  expect puzzles.map(it => it.solution.size) == [6, 6, 6, 8, 8, 8, 9, 8, 9, 9, 9, 10]
  for puzzle in puzzles { helpers.expect_walks_home(puzzle) }
}

test "a plain walk bears out the rejection of any theory, for every breed" (theory: Rule) {
  for breed in all() {
    :rejected(it) = judge.judge(theory, breed.rule) else continue
    expect helpers.walk(theory, it.pasture).has(it.square)
      != helpers.walk(breed.rule, it.pasture).has(it.square)
  }
}

// Swaps a step of one square for a slide, or the other way round, in the first way's last leg.
fn with_step_and_slide_swapped(take rule: Rule) -> Rule {
  edit leg = if edit rule.first.bend is some(bend) { bend.leg } else { rule.first.leg }
  leg.gait = if leg.gait == :one { :slide } else { :one }
  rule
}

// This is why there's clover.
test "five breeds have a wrong theory that gives the same totals" (seed: u32) {
  var rng = random.new(seed)
  pasture = helpers.random_pasture(edit rng)
  for id in ["butterfoot", "crookback", "chequerback", "stilehopper", "gryphon"] {
    truth = find(id)?.rule else panic("it's in the guide")
    theory = with_step_and_slide_swapped(truth)
    expect moves.count(theory, pasture) == moves.count(truth, pasture)
    expect judge.judge(theory, truth) != :accepted
  }
}
